// Describes a histogram of intervals as bell curves over an even background of stray notes, and
// fits that by expectation-maximization. Every distance here is in cents.
import math { tau }
import ./histogram { Histogram }
import ./libm { Libm }

// Without a floor, a bell could shrink onto one repeated value, and look infinitely likely. This
// one also smooths over the 10-cent steps in which many pitch trackers answer.
pub const min_spread = 5.0

// Beyond this many spreads, a bell is under a fifty-millionth of its height, so fitting skips it.
const reach_in_spreads = 6.0

// A round that explains the intervals better by less than this many bits ends a fit.
const settled_bits = 0.01

// A bell has to account for more than two intervals, since any one or two would fit a bell.
const min_count = 2.0

const octave = 1200.0

// The background is even over the range of this share of the intervals, leaving out the widest. If
// one octave error could stretch that, it would be so thin that ordinary scatter looked crowded.
const trusted_share = 0.9

// A normal curve. `share` is the fraction of all intervals that it accounts for. A gap has no sign,
// so the part of the curve that's below unison is folded back above it. Otherwise, scattered
// singing would seem to end in a cliff at unison, and that would be taken for a cluster.
pub data Bell { center: F64, spread: F64, share: F64 }

// The background has the share that the bells leave. It's even from unison up to `range`, and goes
// on for `overhang` more, to the widest interval, at `thinning` times that density. The overhang
// comes out of its share too. If that were free, it could explain a row of habits as well as bells.
pub data Mixture { bells: List<Bell>, range: F64, overhang: F64 = 0.0, thinning: F64 = 1.0 }

// `bits` is minus the log2 of the likelihood of the intervals, so a better fit has fewer.
pub data Fit { mixture: Mixture, bits: F64 }

// The fraction of all intervals, per cent, that this bell expects at each point.
pub fn Bell.densities(self, points: [F64]) -> List<F64> {
  var densities = @unfolded_densities(points)
  for at, density in @mirrored().unfolded_densities(points) { densities[at] += density }
  densities
}

pub fn summed_densities(bells: [Bell], points: [F64]) -> List<F64> {
  var sums = List.filled(points.size, 0.0)
  for bell in bells {
    for at, density in bell.densities(points) { sums[at] += density }
  }

  sums
}

fn Bell.mirrored(self) -> Bell { Bell { ..self, center: -@center } }

fn Bell.unfolded_densities(self, points: [F64]) -> List<F64> {
  peak = @share / (@spread * tau.sqrt())
  exponents = points.map(cents => -0.5 * ((cents - @center) / @spread).powi(2))
  Libm.exp(exponents).map(height => peak * height)
}

// The chance that one of this bell's own intervals is above each point, before it's folded.
pub fn Bell.chances_above(self, points: [F64]) -> List<F64> {
  width = @spread * F64(2.0).sqrt()
  Libm.erfc(points.map(cents => (cents - @center) / width)).map(tails => tails / 2.0)
}

pub fn Mixture.background_only(histogram: Histogram) -> Mixture {
  widest = histogram.cents.last() else 0.0
  widest_trusted = histogram.quantile(trusted_share) else 0.0
  range = max(octave, min(widest, widest_trusted / trusted_share))
  even = Mixture { bells: [], range, overhang: max(widest - range, 0.0) }
  Mixture { ..even, thinning: even.thinning_for(histogram.cents, histogram.counts) }
}

// The fraction of all intervals, per cent, that the background expects within its range.
fn Mixture.background_level(self) -> F64 {
  (1.0 - @bells.sum(bell => bell.share)) / (@range + @thinning * @overhang)
}

pub fn Mixture.background_densities(self, points: [F64]) -> List<F64> {
  level = @background_level()
  points.map(cents => if cents <= @range { level } else { @thinning * level })
}

// The thinning that best fits this many strays at each point, and one more that could be anywhere.
fn Mixture.thinning_for(self, points: [F64], strays: [F64]) -> F64 {
  if @overhang == 0.0 { return 1.0 }

  within = points.partition_point(cents => cents <= @range)
  one_more = 1.0 / (@range + @overhang)
  near = strays[..within].sum() / @range + one_more
  far = strays[within..].sum() / @overhang + one_more
  min(far / near, 1.0)
}

// The fraction of all intervals that the mixture expects above each point.
pub fn Mixture.shares_above(self, points: [F64]) -> List<F64> {
  level = @background_level()
  gaps = points.map(cents => max(cents, 0.0))
  var shares = gaps.map(cents => {
    overhang_above = (@range + @overhang - cents).clamp(0.0, @overhang)
    level * (max(@range - cents, 0.0) + @thinning * overhang_above)
  })

  for bell in @bells {
    for side in [bell, bell.mirrored()] {
      for at, chance in side.chances_above(gaps) { shares[at] += bell.share * chance }
    }
  }

  shares
}

// Improves a first guess until it settles, or for at most `max_rounds`.
pub fn fit(histogram: Histogram, take guess: Mixture, max_rounds: Int) -> Fit {
  var (best, next) = improve(histogram, guess)
  for _ in 0..max_rounds {
    (tried, following) = improve(histogram, next)
    is_settled = (best.bits - tried.bits).abs() < settled_bits
    best = tried
    next = following
    if is_settled { break }
  }

  best
}

// One bell's densities in the bins that it reaches, which start at `first_bin`. `folded` has what
// comes from below unison, and stops sooner.
type Footprint { first_bin: Size, direct: List<F64>, folded: List<F64> }

fn footprint_of(bell: Bell, histogram: Histogram) -> Footprint {
  reach = reach_in_spreads * bell.spread
  (first_bin, end) = histogram.bins_near(bell.center, reach)
  (_, folded_end) = histogram.bins_near(-bell.center, reach)
  direct = bell.unfolded_densities(histogram.cents[first_bin..end])
  if folded_end <= first_bin { return Footprint { first_bin, direct, folded: [] } }

  folded = bell.mirrored().unfolded_densities(histogram.cents[first_bin..folded_end])
  Footprint { first_bin, direct, folded }
}

// One round of expectation-maximization. Returns how well `mixture` fits, and the next one to try.
fn improve(histogram: Histogram, take mixture: Mixture) -> (Fit, Mixture) {
  footprints = mixture.bells.map(bell => footprint_of(bell, histogram))
  background = mixture.background_densities(histogram.cents)
  var totals = copy background
  for footprint in footprints {
    for at, density in footprint.direct { totals[footprint.first_bin + at] += density }
    for at, density in footprint.folded { totals[footprint.first_bin + at] += density }
  }

  var bits = 0.0
  for bin, log in Libm.log2(totals) { bits -= histogram.counts[bin] * log }

  bells = footprints.filter_map(footprint => refitted_bell(histogram, footprint, totals))
  strays = List.filled_by(totals.size, bin => histogram.counts[bin] * background[bin] / totals[bin])
  next = Mixture { ..mixture, bells, thinning: mixture.thinning_for(histogram.cents, strays) }
  (Fit { mixture, bits }, next)
}

// The bell that best fits a footprint's part of each bin, or none if that's too little.
fn refitted_bell(histogram: Histogram, footprint: Footprint, totals: [F64]) -> Bell? {
  var count = 0.0, sum = 0.0, sum_of_squares = 0.0
  for at, direct in footprint.direct {
    bin = footprint.first_bin + at
    folded = if at < footprint.folded.size { footprint.folded[at] } else { 0.0 }
    weight = histogram.counts[bin] / totals[bin]
    count += weight * (direct + folded)
    sum += weight * (direct - folded) * histogram.cents[bin]
    sum_of_squares += weight * (direct + folded) * histogram.cents[bin].powi(2)
  }

  if count < min_count { return none }

  center = sum / count
  variance = sum_of_squares / count - center.powi(2)
  spread = max(variance, min_spread.powi(2)).sqrt()

  // The background keeps the share of one more interval, so that no size is ever impossible.
  Bell { center, spread, share: count / (histogram.total + 1.0) }
}
