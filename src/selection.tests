import ./synthetic { Source, equal_step, source }

// True if there's just one bell for each source, and it's near the true center.
fn recovers(seed: Int, sources: [Source], strays: Size = 0) -> Bool {
  bells = best_mixture(Histogram.of(synthetic.sizes(seed, sources, strays))).bells
  bells.size == sources.size
    and sources.all(from => bells.any(bell => (bell.center - from.center).abs() < from.spread))
}

test "no intervals, or evenly scattered ones, support no bell" {
  expect recovers(each(0..5), [], strays: each(0, 1, 2, 40, 300))
}

test "one neutral third isn't split into a minor and a major third" {
  expect recovers(each(0..5), [source(350.0, 25.0, 150)])
}

test "a minor and a major third aren't merged into a neutral one" {
  expect recovers(each(0..5), [source(316.0, 15.0, 80), source(386.0, 15.0, 80)], strays: 10)
}

test "precise singers' pure and Pythagorean thirds are told apart" {
  expect recovers(each(0..5), [source(386.0, 5.0, 80), source(408.0, 5.0, 80)])
}

test "a dozen intervals can show two bells" {
  expect recovers(each(0..5), [source(350.0, 12.0, 8), source(700.0, 8.0, 4)])
}

test "a scale of seven equal steps has seven bells" {
  steps = List.filled_by(7, step => source(equal_step * F64(step + 1), 20.0, 30))
  expect recovers(each(0..3), steps, strays: 10)
}

test "the order of the intervals doesn't matter" {
  sizes = synthetic.sizes(1, [source(350.0, 20.0, 40), source(700.0, 10.0, 20)], strays: 5)
  expect best_mixture(Histogram.of(sizes)) == best_mixture(Histogram.of(sizes.reversed()))
}

test "any intervals give a mixture that makes sense" (sizes: List<(u32, u8)>) {
  set_time_limit(120s)
  repeated = sizes.flat_map(((size, times)) => List.filled(Int(times % 8), Int(size)))
  histogram = Histogram.of(repeated)
  found = best_mixture(histogram)
  expect found.background_densities(histogram.cents).all(density => density > 0.0)
  for bell in found.bells {
    expect bell.center.is_finite() and bell.spread >= 5.0 and bell.share > 0.0
  }
}
