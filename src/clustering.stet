// Decides which peak of the fitted mixture each interval belongs to, if any.
import ./histogram { Histogram }
import ./mixture { Bell, Mixture, summed_densities }
import ./peak { Peak }
import ./pitch { Millicents }
import ./selection
import ./valleys

// A peak's middle has to be this many times as crowded as the scatter on each side of it.
const min_prominence = 2.0

// An interval is an outlier if a peak's own intervals are that far out less often than this.
const outlier_chance = 0.001

// For each size, returns the number of its peak, counting from the lowest, or none for a stray.
// A peak whose spread is above `max_spread` cents is only scatter, so its intervals are strays.
pub fn label(sizes: [Millicents], max_spread: F64) -> List<Size?> {
  claim result.size == sizes.size

  histogram = Histogram.of(sizes)
  fitted = selection.best_mixture(histogram)
  peaks = valleys.join_by_singing(histogram, fitted, peaks_of(fitted, max_spread), row => {
    joined(fitted, row, max_spread)
  })

  labels = without_edges(histogram, label_points(fitted, peaks, histogram.cents))
  sizes.map(size => labels[histogram.bin_of(size) else panic("every size has a bin")])
}

// Scatter that ends abruptly is fitted by a wide bell, with a narrow one to fill out its edge. That
// looks like a peak in the fit, but the intervals are no more crowded there than just beside it.
// `labels` has one for each bin.
fn without_edges(histogram: Histogram, take labels: List<Size?>) -> List<Size?> {
  // An edge's intervals become scatter, which can show that its neighbor is an edge too.
  loop {
    numbers = Set.of(labels.filter_map(it => it)).keys()
    edge = numbers.first_where(number => not stands_out(histogram, labels, number)) else break
    labels = labels.map(it => if it == edge { none } else { it })
  }

  labels
}

fn stands_out(histogram: Histogram, labels: [Size?], number: Size) -> Bool {
  cents = histogram.cents
  counts = histogram.counts
  own = List.filled_by(labels.size, bin => bin).filter(bin => labels[bin] == number)
  total = own.sum(bin => counts[bin])
  center = own.sum(bin => counts[bin] * cents[bin]) / total
  variance = own.sum(bin => counts[bin] * (cents[bin] - center).powi(2)) / total
  spread = max(variance.sqrt(), mixture.min_spread)

  // Each of these is a number of intervals per spread. Other peaks' intervals aren't scatter.
  var middle = 0.0, below = 0.0, above = 0.0
  for bin, count in counts {
    if labels[bin] is some(other) and other != number { continue }
    distance = (cents[bin] - center) / spread
    if distance.abs() <= 1.5 { middle += count / 3.0 }
    if -8.0 <= distance < -2.0 { below += count / 6.0 }
    if 2.0 < distance <= 8.0 { above += count / 6.0 }
  }

  middle >= min_prominence * max(below, above)
}

// The peaks of the fitted curve that are within `max_spread`, from the lowest up.
fn peaks_of(fitted: Mixture, max_spread: F64) -> List<Peak> {
  narrow_bells = fitted.bells.filter(bell => bell.spread <= max_spread)
  valleys.part_by_curve(narrow_bells)
    .filter(peak => peak.spread() <= max_spread)
    .sorted_by(peak => peak.center())
}

fn label_points(fitted: Mixture, peaks: [Peak], points: [F64]) -> List<Size?> {
  scatter = fitted.bells.filter(bell => not peaks.any(peak => peak.bells.has(bell)))

  // A peak has to explain a point better than the scatter and the background do together.
  var to_beat = fitted.background_densities(points)
  for at, density in summed_densities(scatter, points) { to_beat[at] += density }
  var labels = List<Size?>.filled(points.size, none)
  for number, peak in peaks {
    chances = peak.chances_further_out(points)
    for at, density in summed_densities(peak.bells, points) {
      if density > to_beat[at] and chances[at] >= outlier_chance {
        to_beat[at] = density
        labels[at] = number
      }
    }
  }

  labels
}

// A hump that's too wide is scatter, apart from any peak that stands well above the rest of it.
fn joined(fitted: Mixture, tallest_first: [Peak], max_spread: F64) -> Peak? {
  whole = Peak { bells: tallest_first.flat_map(peak => peak.bells) }
  if whole.spread() <= max_spread { return whole }

  others = tallest_first[1..]
  usual_height = others.sum(peak => peak.height_in(fitted)) / F64(others.size)
  if tallest_first[0].height_in(fitted) < min_prominence * usual_height { return none }
  tallest_first[0]
}
