// Decides where the valleys are, and so which bells make one peak.
//
// A valley has to be in the fitted curve, and in the singing too. Bells can only draw a flat top as
// a row of bumps, so the curve has dips where nothing was sung any less often. Such bells explain
// the intervals no better than one hump does.
import ./histogram { Histogram }
import ./humps { heights_of, hump_of }
import ./libm { Libm }
import ./mixture { Bell, Mixture, summed_densities }
import ./peak { Peak }

// Two bells are apart if the curve between them dips below this fraction of the lower end. For two
// bells of the same size, that takes a distance of about 2.7 spreads.
const valley_depth = 0.8

// Bells never dip this low just to draw a flat top. A shallower valley has to be in the singing
// too.
const sure_valley_depth = 0.15

// A flat top seldom takes more peaks than this. One that does is joined a few at a time.
const max_joined_at_once = 5

// The curve is sampled this many cents apart, which is too close to step over any valley.
const valley_step = 2.0

// Hardly any of a bell's intervals are further out than this.
const reach_in_spreads = 4.0

// A fit follows the intervals' luck too, so a hump pays for each step, and the bells for each bell.
// The hump also has to win by a margin, which keeps a short recording's habits apart. These were
// all chosen by trying them on made-up singing, with valleys and without.
const bits_per_step = 1.0
const bits_per_bell = 5.0
const stepped_margin_bits = 9.0
const leveled_margin_bits = 0.5

// From the tallest down, each bell joins the nearest peak that no valley in their curve parts it
// from.
pub fn part_by_curve(bells: [Bell]) -> List<Peak> {
  heights = summed_densities(bells, bells.map(bell => bell.center))
  tallest_first = List.filled_by(bells.size, at => at).sorted_by(at => -heights[at])
  var peaks = List<Peak>()
  for at in tallest_first {
    bell = bells[at]

    // The way to any other peak would cross one of these two.
    numbers = List.filled_by(peaks.size, number => number)
    below = numbers.filter(it => peaks[it].summit() <= bell.center).max_by(it => peaks[it].summit())
    above = numbers.filter(it => peaks[it].summit() > bell.center).min_by(it => peaks[it].summit())
    neighbors = [below, above].filter_map(number => number)
    reachable = neighbors.filter(it => dip(bells, bell.center, peaks[it].summit()) >= valley_depth)
    nearest = reachable.min_by(it => (peaks[it].summit() - bell.center).abs())
    match nearest {
      some(number) => peaks[number].bells.push(bell)
      none => peaks.push(Peak { bells: [bell] })
    }
  }

  peaks
}

// The lowest point of the bells' curve between two sizes, as a fraction of its lower end.
fn dip(bells: [Bell], from: F64, to: F64) -> F64 {
  steps = ((to - from).abs() / valley_step + 1.0).floor().to_int() else panic("centers are finite")
  points = List.filled_by(steps + 1, step => from + (to - from) * F64(step) / F64(steps))
  curve = summed_densities(bells, points)
  (curve.min() else panic("it has two ends")) / min(curve[0], curve[steps])
}

// Finds each row of neighbors whose valleys are in the fitted curve, but not in the singing. `join`
// is given the row, tallest first, and returns what takes its place. That may join more in turn.
pub fn join_by_singing(
  histogram: Histogram,
  fitted: Mixture,
  take ascending: List<Peak>,
  join: fn([Peak]) -> Peak?,
) -> List<Peak> {
  var at = 0
  while at < ascending.size {
    row = first_hump(histogram, fitted, ascending[at..]) else {
      at += 1
      continue
    }

    ascending.remove_range(at, at + row.size)
    if join(row) is some(peak) { ascending.insert(at, peak) }
  }

  ascending
}

// The longest row that starts with the first of these peaks and is really one hump, tallest first.
fn first_hump(histogram: Histogram, fitted: Mixture, peaks: [Peak]) -> List<Peak>? {
  var longest = 1
  while longest < min(peaks.size, max_joined_at_once)
      and dip(fitted.bells, peaks[longest - 1].summit(), peaks[longest].summit())
        >= sure_valley_depth {
    longest += 1
  }

  for size in reverse 2..longest + 1 {
    if are_one_hump(histogram, fitted, peaks[..size].flat_map(peak => peak.bells)) {
      return peaks[..size].sorted_by(peak => -peak.height_in(fitted))
    }
  }

  none
}

// True if one hump could stand in for these bells of the mixture, with its top at any of their own.
fn are_one_hump(histogram: Histogram, fitted: Mixture, bells: [Bell]) -> Bool {
  stretch = Stretch.around(histogram, fitted, bells)
  bells_bits = stretch.bits_with(stretch.own)
  bells_price = bits_per_bell * F64(bells.size)
  bells.any(bell => {
    rise = stretch.cents.partition_point(cents => cents < bell.center)
    stretch.leveled_bits(rise) + leveled_margin_bits < bells_bits
      or stretch.stepped_bits(rise, histogram) + stepped_margin_bits < bells_bits + bells_price
  })
}

// Each whole cent that some bells reach, with the number of intervals there, the density that the
// bells give it, and the density that the rest of the mixture does.
type Stretch { cents: List<F64>, counts: List<F64>, own: List<F64>, rest: List<F64> }

fn Stretch.around(histogram: Histogram, fitted: Mixture, bells: [Bell]) -> Stretch {
  ends = bells
    .flat_map(bell => [-1.0, 1.0].map(side => bell.center + side * reach_in_spreads * bell.spread))
    .map(cents => max(cents, 0.0).round().to_int() else panic("bells are finite"))
    .sorted()
  wholes = List.filled_by(ends[ends.size - 1] - ends[0] + 1, at => ends[0] + at)
  cents = wholes.map(whole => F64(whole))

  var rest = fitted.background_densities(cents)
  others = fitted.bells.filter(bell => not bells.has(bell))
  for at, density in summed_densities(others, cents) { rest[at] += density }

  counts = wholes.map(whole => histogram.count_at(whole))
  Stretch { cents, counts, own: summed_densities(bells, cents), rest }
}

// How well the intervals are explained with this curve in place of the bells. Fewer is better.
fn Stretch.bits_with(self, curve: [F64]) -> F64 {
  var bits = 0.0
  for at, log in Libm.log2(List.filled_by(curve.size, at => curve[at] + @rest[at])) {
    bits -= @counts[at] * log
  }

  bits
}

// The bells' own curve, with its valleys leveled, suits a hump that slopes smoothly.
fn Stretch.leveled_bits(self, rise: Size) -> F64 { @bits_with(heights_of(hump_of(@own, rise))) }

// Steps that follow the bells' part of each count suit a hump with sharp edges. This includes their
// price. They're cut off at the bells' height, or they'd gain by being narrower than a bell may be.
fn Stretch.stepped_bits(self, rise: Size, histogram: Histogram) -> F64 {
  own_counts = List.filled_by(@counts.size, at => @counts[at] * @own[at] / (@own[at] + @rest[at]))
  steps = hump_of(own_counts, rise)
  tallest = @own.max() else panic("a bell has some width")
  curve = heights_of(steps).map(count => min(count / (histogram.total + 1.0), tallest))
  @bits_with(curve) + bits_per_step * F64(steps.count(step => step.sum >= 0.5))
}
