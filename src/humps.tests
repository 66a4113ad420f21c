test "a hump levels each dip, and keeps the total" {
  values = [1.0, 3.0, 1.0, 5.0, 2.0, 4.0, 0.0]
  expect heights_of(hump_of(values, 3)) == [1.0, 2.0, 2.0, 5.0, 3.0, 3.0, 0.0]
}

test "any values give a hump that rises and then falls" (counts: List<u8>, at: u8) {
  values = counts.map(count => F64(count))
  rise = Int(at) % (values.size + 1)
  heights = heights_of(hump_of(values, rise))
  expect heights.size == values.size and (heights.sum() - values.sum()).abs() < 1e-6
  for next in 1..heights.size {
    if next < rise { expect heights[next - 1] <= heights[next] }
    if next > rise { expect heights[next - 1] >= heights[next] }
  }
}
