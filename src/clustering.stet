// Decides which cluster each interval belongs to, if any. `label` has the steps, and the functions
// that take them follow in the same order.
import ./histogram { Histogram }
import ./mixture { Mixture, summed_densities }
import ./peak { Peak }
import ./pitch { Millicents }
import ./selection
import ./valleys

// On a hump that's too wide, a peak has to be this many times as tall as the others' average.
const min_height_over_hump = 2.0

// An interval is an outlier if a peak's own intervals are that far out less often than this.
const outlier_chance = 0.001

// A cluster's middle has to be this many times as crowded as the scatter on each side of it.
const min_crowding = 2.0

// The middle reaches this many spreads each way, and so has about seven in eight of a bell.
const middle_spreads = 1.5

// A side starts where a bell has only about one interval in 40 left, so that the cluster's own tail
// counts for little. It's twice as wide as the middle, since scatter is thin and uneven.
const side_start_spreads = 2.0
const side_end_spreads = 8.0

// For each size, returns the number of its cluster, counting from the lowest, or none for a stray.
// Anything whose spread is above `max_spread` cents is only scatter, so its intervals are strays.
pub fn label(sizes: [Millicents], max_spread: F64) -> List<Size?> {
  claim result.size == sizes.size

  histogram = Histogram.of(sizes)
  fitted = selection.best_mixture(histogram)
  drawn_peaks = peaks_in_curve(fitted, max_spread)
  sung_peaks = valleys.join_by_singing(histogram, fitted, drawn_peaks, row => {
    without_scatter(row, fitted, max_spread)
  })

  likeliest_peaks = label_points(fitted, sung_peaks, histogram.cents)
  clusters = without_edges(histogram, likeliest_peaks)
  sizes.map(size => clusters[histogram.bin_of(size) else panic("every size has a bin")])
}

// The peaks of the fitted curve, from the lowest up. A bell that's scatter by itself is left out
// first, or it would fill in the valleys between the others.
fn peaks_in_curve(fitted: Mixture, max_spread: F64) -> List<Peak> {
  narrow_bells = fitted.bells.filter(bell => {
    without_scatter([Peak { bells: [bell] }], fitted, max_spread) is not none
  })

  valleys.part_by_curve(narrow_bells)
    .filter_map(peak => without_scatter([peak], fitted, max_spread))
    .sorted_by(peak => peak.center())
}

// Applies `max_spread` to one peak, or to several with no valley between them. If they're within it
// they become one. Otherwise they're scatter, apart from any that stands well above the rest.
fn without_scatter(tallest_first: [Peak], fitted: Mixture, max_spread: F64) -> Peak? {
  whole = Peak { bells: tallest_first.flat_map(peak => peak.bells) }
  if whole.spread() <= max_spread { return whole }

  others = tallest_first[1..]
  if others.is_empty() { return none }

  usual_height = others.sum(peak => peak.height_in(fitted)) / F64(others.size)
  if tallest_first[0].height_in(fitted) < min_height_over_hump * usual_height { return none }
  tallest_first[0]
}

// The number of the peak that best explains each point, or none for a stray.
fn label_points(fitted: Mixture, peaks: [Peak], points: [F64]) -> List<Size?> {
  scatter = fitted.bells.filter(bell => not peaks.any(peak => peak.bells.has(bell)))

  // A peak has to explain a point better than the scatter and the background do together.
  var to_beat = fitted.background_densities(points)
  for at, density in summed_densities(scatter, points) { to_beat[at] += density }
  var labels = List<Size?>.filled(points.size, none)
  for number, peak in peaks {
    chances = peak.chances_further_out(points)
    for at, density in summed_densities(peak.bells, points) {
      if density > to_beat[at] and chances[at] >= outlier_chance {
        to_beat[at] = density
        labels[at] = number
      }
    }
  }

  labels
}

// Scatter that ends abruptly is fitted by a wide bell, with a narrow one to fill out its edge. That
// looks like a peak in the fit, but the intervals are no more crowded there than just beside it.
// `labels` has one for each bin.
fn without_edges(histogram: Histogram, take labels: List<Size?>) -> List<Size?> {
  // An edge's intervals become scatter, which can show that its neighbor is an edge too.
  loop {
    numbers = Set.of(labels.filter_map(it => it)).keys()
    edge = numbers.first_where(number => not stands_out(histogram, labels, number)) else break
    labels = labels.map(it => if it == edge { none } else { it })
  }

  labels
}

fn stands_out(histogram: Histogram, labels: [Size?], number: Size) -> Bool {
  cents = histogram.cents
  counts = histogram.counts
  own = List.filled_by(labels.size, bin => bin).filter(bin => labels[bin] == number)
  total = own.sum(bin => counts[bin])
  center = own.sum(bin => counts[bin] * cents[bin]) / total
  variance = own.sum(bin => counts[bin] * (cents[bin] - center).powi(2)) / total
  spread = max(variance.sqrt(), mixture.min_spread)

  // Each of these is a number of intervals per spread. Other peaks' intervals aren't scatter.
  var middle = 0.0, below = 0.0, above = 0.0
  side_width = side_end_spreads - side_start_spreads
  for bin, count in counts {
    if labels[bin] is some(other) and other != number { continue }
    distance = (cents[bin] - center) / spread
    if distance.abs() <= middle_spreads { middle += count / (2.0 * middle_spreads) }
    if -side_end_spreads <= distance < -side_start_spreads { below += count / side_width }
    if side_start_spreads < distance <= side_end_spreads { above += count / side_width }
  }

  middle >= min_crowding * max(below, above)
}
