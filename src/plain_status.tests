// A slow, obvious model of points, decisions and statuses. It shares no code with the server.

pub data Teaching {
  id: Text,
  cell_id: Text,
  model_id: Text,
  label: Text?,
  at: Moment,
  angles: (Int, Int),
}

pub data Decision { id: Text, pose: Teaching, joint: Text, action: Text, by: Text, reason: Text }

// One integrator's, in the order that they were answered.
pub data History { poses: List<Teaching> = [], decisions: List<Decision> = [] }

pub data Standing { status: Text, waived_by: Text? = none, waiver_reason: Text? = none }

fn is_same_point(a: Teaching, b: Teaching) -> Bool {
  if a.label is none { return a.id == b.id }
  a.cell_id == b.cell_id and a.model_id == b.model_id and a.label == b.label
}

pub fn History.is_superseded(self, pose: Teaching) -> Bool {
  now = Clock.now()
  @poses.any(other => is_same_point(other, pose) and pose.at < other.at <= now)
}

// The newest comes first.
pub fn History.covering(self, pose: Teaching) -> List<Decision> {
  @decisions
    .filter(made => is_same_point(made.pose, pose) and made.pose.angles == pose.angles)
    .reversed()
}

pub fn History.standing(self, pose: Teaching, joint: Str) -> Standing {
  if @is_superseded(pose) { return Standing { status: "superseded" } }
  covering = @covering(pose)
  if covering.first_where(made => made.joint == joint) is some(newest)
      and newest.action == "waive" {
    return Standing { status: "waived", waived_by: newest.by, waiver_reason: newest.reason }
  }

  Standing { status: "open" }
}

pub fn History.allows(self, action: Str, pose: Teaching, joint: Str) -> Bool {
  @standing(pose, joint).status == if action == "waive" { "open" } else { "waived" }
}
