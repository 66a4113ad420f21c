test "intervals within a cent share a bin, which is at their average" {
  histogram = Histogram.of([702_250, 350_000, 701_750, 702_000, 204_250])
  expect histogram.cents == [204.25, 350.0, 702.0]
  expect histogram.counts == [1.0, 1.0, 3.0] and histogram.total == 5.0
  expect histogram.bin_of(701_750) == 2 and histogram.bin_of(500_000) is none
  expect histogram.bins_near(300.0, 50.0) == (1, 2)
  expect histogram.bins_near(500.0, 50.0) == (2, 2)
}

test "every interval is counted, in a bin that's within a cent of it" (sizes: List<u32>) {
  histogram = Histogram.of(sizes.map(size => Int(size)))
  expect histogram.counts.sum() == F64(sizes.size) and histogram.cents.is_sorted()
  for size in sizes {
    bin = histogram.bin_of(size) else panic("it has a bin")
    expect (histogram.cents[bin] - F64(size) / 1000.0).abs() < 1.0
  }
}

test "a quantile counts intervals, and not bins" {
  histogram = Histogram.of([700_000, 200_000, 200_000, 200_000])
  expect histogram.quantile(0.75) == 200.0 and histogram.quantile(0.8) == 700.0
  expect Histogram.of([]).quantile(0.5) is none
}
