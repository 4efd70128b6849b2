fn point(at: Angle, lower: Angle, upper: Angle) -> Breakpoint { Breakpoint { at, lower, upper } }

fn limits_at(points: [Breakpoint], driving: Angle) -> (Int, Int) {
  expect find_flaw(points) is none
  range = range_at(points, driving)
  (range.lower, range.upper)
}

test "a flaw names its breakpoint" {
  expect find_flaw([]) == :empty
  expect find_flaw([point(0, 5, 5)]) is none
  expect find_flaw([point(0, 0, 1), point(1, 6, 5)]) == :lower_above_upper(1)
  expect find_flaw([point(0, 0, 1), point(0, 0, 1)]) == :not_increasing(1)
  expect find_flaw([point(0, 0, 1), point(9, 0, 1), point(8, 0, 1)]) == :not_increasing(2)
}

test "limits follow the table, and hold beyond its ends" {
  wrist = [point(-90, -60, 60), point(0, -120, 120), point(90, -30, 90)]
  expect limits_at(wrist, -500) == (-60, 60)
  expect limits_at(wrist, -90) == (-60, 60)
  expect limits_at(wrist, -45) == (-90, 90)
  expect limits_at(wrist, 0) == (-120, 120)
  expect limits_at(wrist, 30) == (-90, 110)
  expect limits_at(wrist, 90) == (-30, 90)
  expect limits_at(wrist, 500) == (-30, 90)
  expect limits_at([point(7, 1, 2)], each(6, 7, 8)) == (1, 2)
}

test "rounding goes inwards, whatever the signs and slopes" {
  expect limits_at([point(0, 10, 20), point(3, 11, 21)], each(1, 2)) == (11, 20)
  expect limits_at([point(0, 11, 21), point(3, 10, 20)], each(1, 2)) == (11, 20)
  expect limits_at([point(0, -20, -10), point(3, -21, -11)], each(1, 2)) == (-20, -11)
  expect limits_at([point(0, -21, -11), point(3, -20, -10)], each(1, 2)) == (-20, -11)
}

test "a range with no whole angle in it is empty" {
  expect limits_at([point(0, 0, 0), point(2, 1, 1)], 1) == (1, 0)
}

test "the widest table doesn't overflow" {
  most = 1_000_000_000
  expect limits_at([point(-most, -most, -most), point(most, most, most)], most - 1)
    == (most - 1, most - 1)
}
