const summer = Profile([1530, 1520, 1490, 1480, 1480, 1470])

test "the speed changes evenly between knots" {
  expect summer.speed_at(0.0) == 1530.0
  expect summer.speed_at(25.0) == 1512.5
  expect summer.speed_at(40.0) == 1490.0
  expect summer.speed_at(90.0) == 1475.0
}

test "the speed stays the same beyond the first and last knots" {
  expect summer.speed_at(-1.0) == 1530.0
  expect summer.speed_at(100.0) == 1470.0
  expect summer.speed_at(400.0) == 1470.0
}

test "the mean speed is that of a sample from every meter" (profile: Profile) {
  var total = 0.0
  for meter in 0..100 { total += profile.speed_at(F64(meter) + 0.5) }
  expect profile.mean_speed().is_near(total / 100.0, 1e-6)
}

expect summer.shifted(20) == Profile([1550, 1540, 1510, 1500, 1500, 1490])
expect summer.shifted(-20) == Profile([1510, 1500, 1470, 1460, 1460, 1450])
expect summer.shifted(21) is none and summer.shifted(-21) is none
