test "an octave is 1,200 cents, and a pure fifth is 701.955" {
  expect pitches_of([64.0, 128.0, 192.0, 32.0]) == [7_200_000, 8_400_000, 9_101_955, 6_000_000]
}

test "the lowest and highest frequencies have a pitch" {
  expect pitches_of([20.0, 5000.0]) == [5_186_314, 14_745_255]
}

expect in_cents(701_955) == 701.955
expect [-501, -500, 499, 500].map(nearest_cent) == [-1, 0, 0, 1]

test "transposing by an octave doubles or halves a frequency" {
  expect transposed(220.0, 1200).is_near(440.0, 1e-9) and transposed(220.0, 0) == 220.0
  expect transposed(220.0, -1200).is_near(110.0, 1e-9)
}
