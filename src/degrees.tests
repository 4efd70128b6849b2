// The margin, the angle and the two limits.
fn shown(angle: Angle, lower: Angle, upper: Angle) -> Text {
  row = round_overrun(max(lower - angle, angle - upper), angle, Range { lower, upper })
  "{row.margin} {row.angle} {row.lower} {row.upper}"
}

test "an angle goes to the nearest tenth, a half away from zero, and a margin goes up" {
  expect shown(92_500, -75_000, 90_000) == "2.5 92.5 -75.0 90.0"
  expect shown(92_549, -75_000, 90_000) == "2.6 92.5 -75.0 90.0"
  expect shown(92_450, -75_000, 90_000) == "2.5 92.5 -75.0 90.0"
  expect shown(-77_549, -75_000, 90_000) == "2.6 -77.5 -75.0 90.0"
  expect shown(-77_450, -75_000, 90_000) == "2.5 -77.5 -75.0 90.0"
}

test "limits are rounded inwards, whatever their signs" {
  expect shown(95_000, -74_960, 89_960) == "5.1 95.0 -74.9 89.9"
  expect shown(0, 1_001, 2_099) == "1.1 0.0 1.1 2.0"
  expect shown(0, -2_099, -1_001) == "1.1 0.0 -2.0 -1.1"
}

test "the slightest violation still looks like one" {
  expect shown(each(90_001, 90_049), -75_000, 90_000) == "0.1 90.1 -75.0 90.0"
  expect shown(each(-75_001, -75_049), -75_000, 90_000) == "0.1 -75.1 -75.0 90.0"
  expect shown(89_970, -75_000, 89_960) == "0.1 90.0 -75.0 89.9"
}

test "there's no -0.0" {
  expect shown(-40, 500, 900) == "0.6 0.0 0.5 0.9"
  expect shown(-500, -99, 99) == "0.5 -0.5 0.0 0.0"
}

test "a range with no whole tenth is empty, and the angle is past the limit that it broke most" {
  expect shown(30, 10, 20) == "0.1 0.1 0.1 0.0"
  expect shown(5, 10, 20) == "0.1 0.0 0.1 0.0"
  expect shown(10, 1_000, 0) == "1.0 0.0 1.0 0.0"
  expect shown(990, 1_000, 0) == "1.0 1.0 1.0 0.0"
}

test "the widest violations don't overflow" {
  most = 1_000_000_000
  expect shown(most, -most, -most) == "2000000.0 1000000.0 -1000000.0 -1000000.0"
  expect shown(-most, most, most) == "2000000.0 -1000000.0 1000000.0 1000000.0"
}
