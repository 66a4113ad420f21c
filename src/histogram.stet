// Counts intervals in bins one cent wide, so that fitting takes no longer for a larger archive.
// The bins only serve to find clusters. What's reported comes from the intervals themselves.
import ./pitch { Millicents }

// Only bins that hold something are kept, from the lowest up. `cents` has the average of each.
pub type Histogram {
  pub readonly cents: List<F64>,
  pub readonly counts: List<F64>,
  pub readonly total: F64,
  bins_by_cent: Map<Int, Size>,
}

pub fn Histogram.of(sizes: [Millicents]) -> Histogram {
  var cents = List<F64>(), counts = List<F64>(), bins_by_cent = Map<Int, Size>()
  ascending = sizes.sorted()
  for bin in ascending.chunks_by(pitch.nearest_cent) {
    bins_by_cent[pitch.nearest_cent(bin[0])] = cents.size
    cents.push(bin.sum(pitch.in_cents) / F64(bin.size))
    counts.push(F64(bin.size))
  }

  Histogram { cents, counts, total: F64(sizes.size), bins_by_cent }
}

pub fn Histogram.bin_of(self, size: Millicents) -> Size? {
  @bins_by_cent.get(pitch.nearest_cent(size))
}

// How many intervals are nearest to this whole number of cents.
pub fn Histogram.count_at(self, cent: Int) -> F64 {
  if @bins_by_cent.get(cent) is some(bin) { @counts[bin] } else { 0.0 }
}

// The size that this share of the intervals are at or below, or none if there are no intervals.
pub fn Histogram.quantile(self, share: F64) -> F64? {
  var so_far = 0.0
  for bin, count in @counts {
    so_far += count
    if so_far >= share * @total { return @cents[bin] }
  }

  none
}

// Returns the first bin that's within `reach` cents of `center`, and the one after the last.
pub fn Histogram.bins_near(self, center: F64, reach: F64) -> (Size, Size) {
  (
    @cents.partition_point(cents => cents < center - reach),
    @cents.partition_point(cents => cents <= center + reach),
  )
}
