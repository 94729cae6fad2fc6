fn allows(limit: Limit, kind: LimitKind, tested: Amount?, value: Amount?) -> Bool {
  Tolerance { feature: "mass", limit, kind }.allows(tested, value)
}

test "an absolute limit holds to the last digit, in both directions" {
  expect allows(5, :absolute, 100, each(95, 100, 105))
  expect not allows(5, :absolute, 100, each(94.999999, 105.000001))
  expect allows(0.1, :absolute, 0.7, 0.8)  // In floats, this difference is over 0.1.
}

test "a percentage is of the tested model's value" {
  expect allows(10, :percent, 100, each(90, 110))
  expect not allows(10, :percent, 90, 100)
  expect allows(10, :percent, -20, -22) and not allows(10, :percent, -20, -22.000001)
  expect not allows(999_999_999, :percent, 0, 0.000001)
}

test "a percentage isn't rounded" {
  expect not allows(33.333333, :percent, 3, 4) and allows(33.333334, :percent, 3, 4)
  expect allows(200, :percent, -999_999_999.999999, 999_999_999.999999)
  expect not allows(199.999999, :percent, -999_999_999.999999, 999_999_999.999999)
}

test "a value that the tested model lacks isn't tolerable" {
  expect not allows(5, each(LimitKind.all), none, 0)
  expect allows(0, each(LimitKind.all), none, none)
}
