fn table_of(joint: Name, driver: Name, points: [(Angle, Angle, Angle)]) -> Table {
  breakpoints = points.map(((at, lower, upper)) => Breakpoint { at, lower, upper })
  Table { joint, driver, breakpoints }
}

fn arm_with(take tables: List<Table>) -> Arm { Arm(["shoulder", "elbow", "wrist"], tables) }

fn pose(shoulder: Angle, elbow: Angle, wrist: Angle) -> Angles {
  Map.of_pairs([("wrist", wrist), ("elbow", elbow), ("shoulder", shoulder)])
}

fn wrist_by_elbow() -> Table { table_of("wrist", "elbow", [(0, -120, 120), (90, -30, 60)]) }

test "a model's flaw says where it is" {
  good = wrist_by_elbow()
  expect Arm(["a", "b", "a"], []) fails :repeated_joint(2)
  expect arm_with([good, table_of("hand", "elbow", [(0, 0, 0)])]) fails :unknown_joint(1)
  expect arm_with([good, table_of("wrist", "hand", [(0, 0, 0)])]) fails :unknown_driver(1)
  expect arm_with([table_of("wrist", "wrist", [(0, 0, 0)])]) fails :drives_itself(0)
  expect arm_with([good, table_of("wrist", "elbow", [])]) fails :breakpoints(1, :empty)
}

test "a joint may touch its limit, but not pass it" {
  arm = arm_with([wrist_by_elbow()])
  expect arm.check(pose(999, 45, each(-75, 90))) == []
  expect arm.check(pose(0, 45, 91))
    == [Violation { joint: "wrist", angle: 91, lower: -75, upper: 90, margin: 1 }]
  expect arm.check(pose(0, 45, -80))
    == [Violation { joint: "wrist", angle: -80, lower: -75, upper: 90, margin: 5 }]
}

test "a joint with two tables has to be within both, and is reported once" {
  arm = arm_with([wrist_by_elbow(), table_of("wrist", "shoulder", [(0, -10, 200)])])
  expect arm.check(pose(0, 90, -50))
    == [Violation { joint: "wrist", angle: -50, lower: -10, upper: 60, margin: 40 }]
}

test "two joints may drive each other, each by the angle that the pose gives" {
  arm = arm_with([wrist_by_elbow(), table_of("elbow", "wrist", [(0, 0, 100), (100, 0, 50)])])
  expect arm.check(pose(0, 90, 100)).map(found => (found.joint, found.margin))
    == [("elbow", 40), ("wrist", 40)]
}

test "reports follow the arm's joints, and not their names, tables or margins" {
  fixed = [("elbow", "wrist"), ("wrist", "shoulder"), ("shoulder", "elbow")]
  arm = arm_with(fixed.map(((joint, driver)) => table_of(joint, driver, [(0, 0, 0)])))
  expect arm.check(pose(2, 3, 1)).map(found => copy found.joint) == ["shoulder", "elbow", "wrist"]
}

test "tables that leave no angle flag every pose, by the limit that it's furthest past" {
  arm = arm_with([wrist_by_elbow(), table_of("wrist", "shoulder", [(0, 70, 80)])])
  expect arm.check(pose(0, 90, 63))
    == [Violation { joint: "wrist", angle: 63, lower: 70, upper: 60, margin: 7 }]
}

test "a verdict's margin is the worst violation's, wherever that comes" {
  arm = arm_with([wrist_by_elbow(), table_of("elbow", "shoulder", [(0, 0, 90)])])
  for (angles, count, margin) in [
    (pose(0, 90, 60), 0, 0),
    (pose(0, 90, 61), 1, 1),
    (pose(0, 97, 62), 2, 7),
    (pose(0, 92, 67), 2, 7),
    (pose(0, 97, 67), 2, 7),
  ] {
    verdict = arm.judge(angles)
    expect (verdict.flagged, verdict.violations.size, verdict.margin) == (count > 0, count, margin)
  }
}

test "a pose has exactly the arm's joints" {
  arm = arm_with([wrist_by_elbow()])
  var angles = pose(0, 0, 0)
  angles["hand"] = 0
  expect arm.check(angles) fails :unknown_joint("hand")
  _ = angles.swap_remove("shoulder")
  expect arm.check(angles) fails :missing_joint("shoulder")
}
