test "the factors are those of a membrane maker's table" {
  (celsius, published) = each((10.0, 1.711), (15.0, 1.422), (20.0, 1.189), (29.0, 0.889))
  expect factor(celsius) is some(found) and found.is_near(published, 0.0005)
}

expect factor(25.0) == 1.0

test "each tenth of a degree has its own row, and warmer water needs a smaller factor" {
  for row in 0..=450 { expect nearest_row(F64(row) / 10.0) == row }
  for row in 1..=450 { expect 0.0 < factors[row] < factors[row - 1] }
}

test nearest_row {
  -0.0   => 0
  0.04   => 0
  19.94  => 199
  19.96  => 200
  20.25  => 203
  44.96  => 450
  -0.001 => none
  45.001 => none
  1e300  => none
}

test "a broken thermometer has no factor" {
  expect factor(each(F64.nan(), F64.infinity(), -F64.infinity())) is none
}

test "a temperature halfway between two tenths gets the warmer one's factor" {
  for row in 0..450 { expect factor((F64(row) + 0.5) / 10.0) == factors[row + 1] }
}
