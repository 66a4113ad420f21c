// Decides which peak of the fitted mixture each interval belongs to, if any.
//
// A cluster is a peak, and not a bell. Singing is seldom exactly bell-shaped, so with enough
// evidence one lopsided or long-tailed habit is fitted by several bells, which make one peak.
import ./histogram { Histogram }
import ./mixture { Bell, Mixture, summed_densities }
import ./pitch { Millicents }
import ./selection
import ./valleys

// Two bells are apart if the curve between them dips below this fraction of the lower end. For two
// bells of the same size, that takes a distance of about 2.7 spreads.
const valley_depth = 0.8

// Bells never dip this low just to draw a flat top. A shallower valley has to be in the singing
// too.
const sure_valley_depth = 0.15

// A flat top seldom takes more peaks than this. One that does is joined a few at a time.
const max_joined_at_once = 5

// The curve is sampled this many cents apart, which is too close to step over any valley.
const valley_step = 2.0

// A peak's middle has to be this many times as crowded as the scatter on each side of it.
const min_prominence = 2.0

// An interval is an outlier if a peak's own intervals are that far out less often than this.
const outlier_chance = 0.001

// For each size, returns the number of its peak, counting from the lowest, or none for a stray.
// A peak whose spread is above `max_spread` cents is only scatter, so its intervals are strays.
pub fn label(sizes: [Millicents], max_spread: F64) -> List<Size?> {
  claim result.size == sizes.size

  histogram = Histogram.of(sizes)
  fitted = selection.best_mixture(histogram)
  peaks = without_false_valleys(histogram, fitted, peaks_of(fitted, max_spread), max_spread)
  labels = without_edges(histogram, label_points(fitted, peaks, histogram.cents))
  sizes.map(size => labels[histogram.bin_of(size) else panic("every size has a bin")])
}

// Scatter that ends abruptly is fitted by a wide bell, with a narrow one to fill out its edge. That
// looks like a peak in the fit, but the intervals are no more crowded there than just beside it.
// `labels` has one for each bin.
fn without_edges(histogram: Histogram, take labels: List<Size?>) -> List<Size?> {
  // An edge's intervals become scatter, which can show that its neighbor is an edge too.
  loop {
    numbers = Set.of(labels.filter_map(it => it)).keys()
    edge = numbers.first_where(number => not stands_out(histogram, labels, number)) else break
    labels = labels.map(it => if it == edge { none } else { it })
  }

  labels
}

fn stands_out(histogram: Histogram, labels: [Size?], number: Size) -> Bool {
  cents = histogram.cents
  counts = histogram.counts
  own = List.filled_by(labels.size, bin => bin).filter(bin => labels[bin] == number)
  total = own.sum(bin => counts[bin])
  center = own.sum(bin => counts[bin] * cents[bin]) / total
  variance = own.sum(bin => counts[bin] * (cents[bin] - center).powi(2)) / total
  spread = max(variance.sqrt(), mixture.min_spread)

  // Each of these is a number of intervals per spread. Other peaks' intervals aren't scatter.
  var middle = 0.0, below = 0.0, above = 0.0
  for bin, count in counts {
    if labels[bin] is some(other) and other != number { continue }
    distance = (cents[bin] - center) / spread
    if distance.abs() <= 1.5 { middle += count / 3.0 }
    if -8.0 <= distance < -2.0 { below += count / 6.0 }
    if 2.0 < distance <= 8.0 { above += count / 6.0 }
  }

  middle >= min_prominence * max(below, above)
}

// Its tallest bell comes first.
type Peak { bells: List<Bell> }

// The peaks of the fitted curve that are within `max_spread`, from the lowest up.
fn peaks_of(fitted: Mixture, max_spread: F64) -> List<Peak> {
  narrow_bells = fitted.bells.filter(bell => bell.spread <= max_spread)
  join_into_peaks(narrow_bells)
    .filter(peak => peak.spread() <= max_spread)
    .sorted_by(peak => peak.center())
}

fn label_points(fitted: Mixture, peaks: [Peak], points: [F64]) -> List<Size?> {
  scatter = fitted.bells.filter(bell => not peaks.any(peak => peak.bells.has(bell)))

  // A peak has to explain a point better than the scatter and the background do together.
  var to_beat = fitted.background_densities(points)
  for at, density in summed_densities(scatter, points) { to_beat[at] += density }
  var labels = List<Size?>.filled(points.size, none)
  for number, peak in peaks {
    chances = peak.chances_further_out(points)
    for at, density in summed_densities(peak.bells, points) {
      if density > to_beat[at] and chances[at] >= outlier_chance {
        to_beat[at] = density
        labels[at] = number
      }
    }
  }

  labels
}

// Joins each row of neighbors whose valleys are in the fitted curve, but not in the singing.
fn without_false_valleys(
  histogram: Histogram,
  fitted: Mixture,
  take peaks: List<Peak>,
  max_spread: F64,
) -> List<Peak> {
  var at = 0
  while at < peaks.size {
    row = first_hump(histogram, fitted, peaks[at..]) else {
      at += 1
      continue
    }

    peaks.remove_range(at, at + row.size)
    if joined(fitted, row, max_spread) is some(peak) { peaks.insert(at, peak) }
  }

  peaks
}

// The longest row that starts with the first of these peaks and is really one hump, tallest first.
fn first_hump(histogram: Histogram, fitted: Mixture, peaks: [Peak]) -> List<Peak>? {
  var longest = 1
  while longest < min(peaks.size, max_joined_at_once)
      and dip(fitted.bells, peaks[longest - 1].summit(), peaks[longest].summit())
        >= sure_valley_depth {
    longest += 1
  }

  for size in reverse 2..longest + 1 {
    if valleys.are_one_hump(histogram, fitted, peaks[..size].flat_map(peak => peak.bells)) {
      return peaks[..size].sorted_by(peak => -peak.height_in(fitted))
    }
  }

  none
}

// A hump that's too wide is scatter, apart from any peak that stands well above the rest of it.
fn joined(fitted: Mixture, tallest_first: [Peak], max_spread: F64) -> Peak? {
  whole = Peak { bells: tallest_first.flat_map(peak => peak.bells) }
  if whole.spread() <= max_spread { return whole }

  others = tallest_first[1..]
  usual_height = others.sum(peak => peak.height_in(fitted)) / F64(others.size)
  if tallest_first[0].height_in(fitted) < min_prominence * usual_height { return none }
  tallest_first[0]
}

// From the tallest down, each bell joins the nearest peak that no valley parts it from.
fn join_into_peaks(bells: [Bell]) -> List<Peak> {
  heights = summed_densities(bells, bells.map(bell => bell.center))
  tallest_first = List.filled_by(bells.size, at => at).sorted_by(at => -heights[at])
  var peaks = List<Peak>()
  for at in tallest_first {
    bell = bells[at]

    // The way to any other peak would cross one of these two.
    numbers = List.filled_by(peaks.size, number => number)
    below = numbers.filter(it => peaks[it].summit() <= bell.center).max_by(it => peaks[it].summit())
    above = numbers.filter(it => peaks[it].summit() > bell.center).min_by(it => peaks[it].summit())
    neighbors = [below, above].filter_map(number => number)
    reachable = neighbors.filter(it => dip(bells, bell.center, peaks[it].summit()) >= valley_depth)
    nearest = reachable.min_by(it => (peaks[it].summit() - bell.center).abs())
    match nearest {
      some(number) => peaks[number].bells.push(bell)
      none => peaks.push(Peak { bells: [bell] })
    }
  }

  peaks
}

// The lowest point of the bells' curve between two sizes, as a fraction of its lower end.
fn dip(bells: [Bell], from: F64, to: F64) -> F64 {
  steps = ((to - from).abs() / valley_step + 1.0).floor().to_int() else panic("centers are finite")
  points = List.filled_by(steps + 1, step => from + (to - from) * F64(step) / F64(steps))
  curve = summed_densities(bells, points)
  (curve.min() else panic("it has two ends")) / min(curve[0], curve[steps])
}

fn Peak.summit(self) -> F64 { @bells[0].center }

fn Peak.height_in(self, fitted: Mixture) -> F64 { summed_densities(fitted.bells, [@summit()])[0] }

// A lone bell's weight is exactly 1, so rounding can't push its spread over the director's limit.
fn Peak.weight_of(self, bell: Bell) -> F64 { bell.share / @bells.sum(it => it.share) }

fn Peak.center(self) -> F64 { @bells.sum(bell => @weight_of(bell) * bell.center) }

fn Peak.spread(self) -> F64 {
  center = @center()
  variance =
    @bells.sum(bell => @weight_of(bell) * (bell.spread.powi(2) + (bell.center - center).powi(2)))
  variance.sqrt()
}

// The chance that one of the peak's own intervals is further out than each point, on either side.
fn Peak.chances_further_out(self, points: [F64]) -> List<F64> {
  var above = List.filled(points.size, 0.0)
  for bell in @bells {
    weight = @weight_of(bell)
    for at, chance in bell.chances_above(points) { above[at] += weight * chance }
  }

  above.map(chance => 2.0 * min(chance, 1.0 - chance))
}
