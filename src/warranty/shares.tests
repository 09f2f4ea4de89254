fn split(cost: Cost, numerator: Int, denominator: Int) -> (Money, Money) {
  portions = Share { numerator, denominator }.split(cost)
  (portions.supplier, portions.carmaker)
}

test "the supplier's portion is rounded to the nearest cent" {
  expect split(100, 1, 3) == (33.33, 66.67)
  expect split(100, 2, 3) == (66.67, 33.33)
}

test "the supplier pays an exact half cent" {
  expect split(0.01, 1, 2) == (0.01, 0)
  expect split(0.03, 1, 2) == (0.02, 0.01)
}

test "a party with no share pays nothing" {
  expect split(19.99, 0, 7) == (0, 19.99)
  expect split(19.99, 7, 7) == (19.99, 0)
}

test "the largest cost is split exactly" {
  expect split(92_233_720_368_547_758.07, 6, 7)
    == (79_057_474_601_612_364.06, 13_176_245_766_935_394.01)
}
