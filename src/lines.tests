test "the chance agrees with a printed table of Student's t, and doesn't fall short of it" {
  (t, freedom) = each((4.3178, 12), (-4.1405, 14), (3.6460, 30), (3.3735, 120))
  expect 0.000999 < chance_beyond(t, freedom) < 0.00103
}
