// A robot arm's joints and tables, and the check of a pose against them.
must only panic explicitly

import json { Json }
import sql { Row }
import ./limits { Angle, Breakpoint, Range }
import ./names { Name }

// The limits of `joint` at chosen angles of `driver`.
pub data Table is Json { joint: Name, driver: Name, breakpoints: List<Breakpoint> }

// An angle for each joint, by its name.
pub type Angles = Map<Text, Angle>

// Only `Arm.new` makes one, so no pose is checked against a table that should have been refused,
// and no joint is checked twice.
pub type Arm { pub readonly joints: List<Name>, pub readonly tables: List<Table> }
  claim has_no_repeats(@joints)
  claim every table in @tables { table.suits(@joints) }

spec fn Table.suits(self, joints: [Name]) -> Bool {
  joints.has(@joint) and joints.has(@driver) and @joint != @driver and limits.is_sound(@breakpoints)
}

spec fn has_no_repeats(joints: [Name]) -> Bool {
  every i, joint in joints { not joints[..i].has(joint) }
}

// A number is a position among the joints or the tables.
pub type ModelFlaw =
  | repeated_joint(Int)
  | unknown_joint(Int)
  | unknown_driver(Int)
  | drives_itself(Int)
  | breakpoints(Int, limits.Flaw)

pub fn Arm.new(take joints: List<Name>, take tables: List<Table>) -> Arm {
  claim succeeds
    == (has_no_repeats(old joints) and every table in old tables { table.suits(old joints) })
  claim if succeeds { result.joints == old joints and result.tables == old tables }

  for i, joint in joints {
    if joints[..i].has(joint) { fail ModelFlaw.repeated_joint(i) }
  }

  for i, table in tables {
    if not joints.has(table.joint) { fail ModelFlaw.unknown_joint(i) }
    if not joints.has(table.driver) { fail ModelFlaw.unknown_driver(i) }
    if table.joint == table.driver { fail ModelFlaw.drives_itself(i) }
    if limits.find_flaw(table.breakpoints) is some(flaw) { fail ModelFlaw.breakpoints(i, flaw) }
  }

  Arm { joints, tables }
}

// A joint that's outside its range. `margin` is how far it went past the limit.
pub data Violation is Json, Row { joint: Text, angle: Int, lower: Int, upper: Int, margin: Int }

pub type PoseFlaw = missing_joint(Text) | unknown_joint(Text)

spec fn Arm.is_given_by(self, angles: Angles) -> Bool {
  every joint in @joints { angles.has(joint) }
}

// Whether every table for `joint` allows it this angle, while the other joints are at `angles`.
spec fn Arm.allows(self, angles: Angles, joint: Str, angle: Int) -> Bool {
  every table in @tables {
    if table.joint == joint and angles.get(table.driver) is some(driving) {
      limits.allows(table.breakpoints, driving, angle)
    }
  }
}

// Whether every table allows its joint's angle, at the angle that the same pose gives its driver.
pub spec fn Arm.is_within_limits(self, angles: Angles) -> Bool {
  every table in @tables {
    angles.get(table.driver) is some(driving)
      and angles.get(table.joint) is some(angle)
      and limits.allows(table.breakpoints, driving, angle)
  }
}

// What the check of one pose found. Its margin is that of its worst violation, or 0.
pub type Verdict {
  pub readonly flagged: Bool,
  pub readonly margin: Int,
  pub readonly violations: List<Violation>,
}
  claim @flagged == not @violations.is_empty()
  claim every found in @violations { 0 < found.margin <= @margin }
  claim if @flagged { @violations.any(found => found.margin == @margin) } else { @margin == 0 }

pub fn Arm.judge(self, angles: Angles) -> Verdict {
  claim succeeds
    == (@is_given_by(angles) and every name, _ in angles { @joints.any(j => j == name) })
  claim if succeeds { result.violations == @check(angles) }
  claim if succeeds { result.flagged == not @is_within_limits(angles) }

  // Staff review by margin, so it must never make a pose look milder than it is. If a joint is
  // allowed any angle, it's allowed one that's within the margin of the angle that it has.
  claim if succeeds {
    every joint in @joints {
      every other: Angle {
        nearer = max(angles[joint] - result.margin, min(other, angles[joint] + result.margin))
        if @allows(angles, joint, other) { @allows(angles, joint, nearer) }
      }
    }
  }

  violations = @check(angles)
  margin = violations.map(found => found.margin).max() else 0
  Verdict { flagged: not violations.is_empty(), margin, violations }
}

// Returns a violation for each joint that's outside its range, in the order of the arm's joints.
pub fn Arm.check(self, angles: Angles) -> List<Violation> {
  // A pose is refused only if it leaves out a joint, or has one that the arm doesn't.
  claim succeeds
    == (@is_given_by(angles) and every name, _ in angles { @joints.any(j => j == name) })

  // A joint is reported exactly when one of its tables doesn't allow its angle.
  claim if succeeds {
    every joint in @joints {
      if angles.get(joint) is some(angle) {
        result.any(found => found.joint == joint) == not @allows(angles, joint, angle)
      }
    }
  }

  claim if succeeds {
    every found in result { found.is_true_of(self, angles) }
  }

  // The reports name the arm's joints in its own order, leaving out those that are in range.
  claim if succeeds {
    result.map(found => found.joint)
      == @joints.filter(joint => not @allows(angles, joint, angles[joint]))
  }

  // No joint is reported twice.
  claim if succeeds {
    every j in 0..result.size {
      every i in 0..j { result[i].joint != result[j].joint }
    }
  }

  // No pose that breaks a table goes unflagged, and no other pose is flagged.
  claim if succeeds { result.is_empty() == @is_within_limits(angles) }

  for joint in @joints {
    if not angles.has(joint) { fail PoseFlaw.missing_joint(joint) }
  }

  for name, _ in angles {
    if not @joints.any(joint => joint == name) { fail PoseFlaw.unknown_joint(name) }
  }

  var violations = List<Violation>()
  for at, joint in @joints {
    // Only earlier joints have been reported, so this one is new and belongs last.
    invariant every found in violations { @joints[..at].any(done => done == found.joint) }

    if @violation_of(joint, angles) is some(found) { violations.push(found) }
  }

  violations
}

// It has the pose's own angle, the range of angles that were allowed, and the distance past that.
spec fn Violation.is_true_of(self, arm: Arm, angles: Angles) -> Bool {
  angles.get(@joint) is some(angle)
    and angle == @angle
    and @margin > 0
    and @margin == max(@lower - @angle, @angle - @upper)
    and every other: Angle {
      (@lower <= other <= @upper) == arm.allows(angles, @joint, other)
    }
}

fn Arm.violation_of(self, joint: Str, angles: Angles) -> Violation? {
  proved require @is_given_by(angles) and angles.has(joint)
  claim (result is none) == @allows(angles, joint, angles[joint])
  claim if result is some(found) { found.joint == joint and found.is_true_of(self, angles) }

  (angle, range) = (angles[joint], @range_of(joint, angles))
  margin = max(range.lower - angle, angle - range.upper)
  if margin <= 0 { return none }
  Violation { joint, angle, lower: range.lower, upper: range.upper, margin }
}

// The range that all of the joint's tables leave it.
fn Arm.range_of(self, joint: Str, angles: Angles) -> Range {
  proved require @is_given_by(angles)
  claim every angle: Angle { result.has(angle) == @allows(angles, joint, angle) }

  var range = limits.unlimited
  for table in @tables {
    if table.joint == joint {
      range = range.within(limits.range_at(table.breakpoints, angles[table.driver]))
    }
  }

  range
}
