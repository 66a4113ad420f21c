test "two voices can show a drift, and one can't" {
  expect shared_drift([-20, none, -14], -10) == -14
  expect shared_drift([-20, none, none], -10) is none
}
