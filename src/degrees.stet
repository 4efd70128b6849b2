// A violation's numbers in degrees with one decimal place, as a teach pendant shows them.
must only panic explicitly

import ./limits { Angle, Range }

pub type Degrees = Decimal(1)

const tenth: Degrees = 0.1

pub data Overrun { margin: Degrees, angle: Degrees, lower: Degrees, upper: Degrees }

spec fn exactly(shown: Degrees) -> Int { shown.units * 100 }

// A half goes away from zero.
spec fn is_nearest(shown: Degrees, millidegrees: Int) -> Bool {
  error = exactly(shown) - millidegrees
  if millidegrees >= 0 { -50 < error <= 50 } else { -50 <= error < 50 }
}

// Rounding everything to the nearest tenth could widen the range, put the angle inside it, or
// understate the margin.
pub fn round_overrun(margin: Int, angle: Angle, allowed: Range) -> Overrun {
  require margin > 0 and margin == max(allowed.lower - angle, angle - allowed.upper)

  // Each limit is rounded inwards.
  claim 0 <= exactly(result.lower) - allowed.lower < 100
  claim 0 <= allowed.upper - exactly(result.upper) < 100

  // The margin is rounded up.
  claim 0 <= exactly(result.margin) - margin < 100

  // The angle is rounded to the nearest tenth, unless that would hide the violation.
  claim every nearest: Degrees {
    if is_nearest(nearest, angle) {
      if angle - allowed.upper == margin {
        result.angle.units == max(nearest.units, result.upper.units + 1)
      } else {
        result.angle.units == min(nearest.units, result.lower.units - 1)
      }
    }
  }

  // An engineer who teaches an angle that the sheet allows is within the joint's real range.
  claim every taught: Degrees {
    (result.lower <= taught <= result.upper) == allowed.has(exactly(taught))
  }

  // Nobody can take the violation for a joint that's within its limits, or be misled by a tenth.
  claim result.margin > 0 and not (result.lower <= result.angle <= result.upper)
  claim -100 < exactly(result.angle) - angle < 100

  // Backing off by the margin that's shown clears the limit.
  claim angle - exactly(result.margin) <= allowed.upper
  claim angle + exactly(result.margin) >= allowed.lower

  (lower, upper) = (to_degrees(allowed.lower, :ceiling), to_degrees(allowed.upper, :floor))
  nearest = to_degrees(angle, :half_up)
  is_above = angle - allowed.upper == margin
  Overrun {
    margin: to_degrees(margin, :ceiling),
    angle: if is_above { max(nearest, upper + tenth) } else { min(nearest, lower - tenth) },
    lower,
    upper,
  }
}

fn to_degrees(millidegrees: Int, rounding: Round) -> Degrees {
  Degrees.from_ratio(millidegrees, 1000, rounding) else panic("there are fewer tenths than that")
}
