// One table of breakpoints, and the range that it gives a joint at each angle of its driver.
must only panic explicitly

import json { Json }

// That's some 2,700 turns each way, and keeps the product of two spans in an Int.
const max_angle = 1_000_000_000

// In millidegrees.
pub type Angle = Int where -max_angle <= it <= max_angle

// The joint's limits when its driver is `at` this angle.
pub data Breakpoint is Json { at: Angle, lower: Angle, upper: Angle }

// Both ends are allowed. It's empty if `lower` is above `upper`, which rounding can bring about.
pub data Range { lower: Angle, upper: Angle }

pub spec fn Range.has(self, angle: Int) -> Bool { @lower <= angle <= @upper }

pub const unlimited = Range { lower: -max_angle, upper: max_angle }

pub fn Range.within(self, other: Range) -> Range {
  Range { lower: max(@lower, other.lower), upper: min(@upper, other.upper) }
}

pub spec fn is_sound(points: [Breakpoint]) -> Bool {
  points.size > 0
    and every point in points { point.lower <= point.upper }
    and every i in 1..points.size { points[i - 1].at < points[i].at }
}

// A number is the position of the breakpoint that's at fault.
pub type Flaw = empty | not_increasing(Int) | lower_above_upper(Int)

pub fn find_flaw(points: [Breakpoint]) -> Flaw? {
  claim (result is none) == is_sound(points)

  if points.is_empty() { return :empty }
  for i, point in points {
    if point.lower > point.upper { return :lower_above_upper(i) }
    if i > 0 and points[i - 1].at >= point.at { return :not_increasing(i) }
  }

  none
}

// Whether `angle` is on or between the straight lines that join two breakpoints' limits. Each side
// is multiplied by the distance between the breakpoints, so nothing is rounded.
spec fn is_between_lines(left: Breakpoint, right: Breakpoint, driving: Int, angle: Int) -> Bool {
  left.lower * (right.at - driving) + right.lower * (driving - left.at)
    <= angle * (right.at - left.at)
    <= left.upper * (right.at - driving) + right.upper * (driving - left.at)
}

// What a table means, in exact arithmetic. Beyond its ends, the nearest breakpoint's limits hold.
pub spec fn allows(points: [Breakpoint], driving: Int, angle: Int) -> Bool {
  every i, point in points {
    is_held = (i == 0 and driving <= point.at) or (i == points.size - 1 and driving > point.at)
    if is_held {
      point.lower <= angle <= point.upper
    } else if i > 0 and points[i - 1].at < driving <= point.at {
      is_between_lines(points[i - 1], point, driving, angle)
    } else {
      true
    }
  }
}

spec fn is_between(value: Int, a: Int, b: Int) -> Bool { min(a, b) <= value <= max(a, b) }

pub fn range_at(points: [Breakpoint], driving: Angle) -> Range {
  proved require is_sound(points)

  // At a breakpoint the limits are exactly the table's.
  claim every point in points {
    if point.at == driving { result.lower == point.lower and result.upper == point.upper }
  }

  // Between breakpoints each limit lies between its neighbours' values.
  claim every i in 1..points.size {
    if points[i - 1].at <= driving <= points[i].at {
      is_between(result.lower, points[i - 1].lower, points[i].lower)
        and is_between(result.upper, points[i - 1].upper, points[i].upper)
    }
  }

  // Rounding never lets in an angle that the exact limits keep out, nor loses one that they allow.
  claim every angle: Int { result.has(angle) == allows(points, driving, angle) }

  next = points.find_where(point => point.at >= driving) else return points[points.size - 1].range()
  if next == 0 { return points[0].range() }

  // No other pair of breakpoints encloses the driving angle.
  prove every i in 1..points.size {
    if points[i - 1].at < driving <= points[i].at { i == next }
  }

  interpolate(points[next - 1], points[next], driving)
}

fn Breakpoint.range(self) -> Range { Range { lower: @lower, upper: @upper } }

// The lower limit is rounded up and the upper limit down.
fn interpolate(left: Breakpoint, right: Breakpoint, driving: Angle) -> Range {
  proved require left.at < driving <= right.at
  claim if driving == right.at { result.lower == right.lower and result.upper == right.upper }
  claim is_between(result.lower, left.lower, right.lower)
  claim is_between(result.upper, left.upper, right.upper)
  claim every angle: Int {
    result.has(angle) == is_between_lines(left, right, driving, angle)
  }

  (span, along) = (right.at - left.at, driving - left.at)
  Range {
    lower: left.lower + ((right.lower - left.lower) * along).ceil_div(span),
    upper: left.upper + ((right.upper - left.upper) * along).floor_div(span),
  }
}
