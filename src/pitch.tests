test "an octave is 1,200 cents, and a pure fifth is 701.955" {
  expect pitches_of([1.0, 2.0, 3.0, 0.5]) == [0, 1_200_000, 1_901_955, -1_200_000]
}

test "the lowest and highest frequencies have a pitch" {
  expect pitches_of([5e-324, F64.max_value()]) == [-1_288_800_000, 1_228_800_000]
}

expect in_cents(701_955) == 701.955
expect [-501, -500, 499, 500].map(nearest_cent) == [-1, 0, 0, 1]

test "transposing by an octave doubles or halves a frequency" {
  expect transposed(220.0, 1200).is_near(440.0, 1e-9) and transposed(220.0, 0) == 220.0
  expect transposed(220.0, -1200).is_near(110.0, 1e-9)
}
