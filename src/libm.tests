// These tests call the real C library, in its sandbox.

test "each function gives its known values, in order" {
  expect Libm.log2([1.0, 8.0, 0.5]) == [0.0, 3.0, -1.0]
  expect Libm.exp([0.0, -1000.0]) == [1.0, 0.0]
  expect Libm.erfc([0.0, 100.0, -100.0]) == [1.0, 0.0, 2.0]
}

test "an empty list has no answers" {
  expect Libm.log2([]).is_empty() and Libm.exp([]).is_empty() and Libm.erfc([]).is_empty()
}

test "they agree with Stet's own functions on a long list" {
  values = List.filled_by(5000, i => F64(i + 1) / 1000.0)
  logs = Libm.log2(values)
  powers = Libm.exp(values)
  tails = Libm.erfc(values)
  for i, value in values {
    expect logs[i].is_near(value.log2(), 1e-12)
    expect powers[i].is_near(value.exp(), 1e-12)
    expect tails[i].is_near(value.erfc(), 1e-12)
  }
}
