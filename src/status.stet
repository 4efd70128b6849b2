// Which poses are superseded, and which violations are still open. Both are worked out as they're
// read, so they cover every stored pose, and a time in the future counts as soon as it comes.
import json { Json }
import sql { Row }
import server/row_ids { Id }
import ./access { Cells, Colleague, Models, Poses }
import ./arm { Violation }

pub data Teaching is Row {
  id: Id<Poses>,
  model_id: Id<Models>,
  cell_id: Id<Cells>,
  label: Text?,
  recorded_at: Moment,
  flagged: Bool,
  margin: Int,
  superseded: Bool,
}

// The integrator's poses. One is superseded if its point's next teaching isn't in the future.
//
// Only pose_by_point has this order, so each pose takes one step in that index. Given an `exists`
// or a `max`, Postgres may choose to read through a point's teachings for each one of them.
pub fn teachings(colleague: Colleague) -> sql.Rows<Teaching> {
  """
    select pose.id, pose.model_id, pose.cell_id, pose.label, pose.recorded_at, pose.flagged,
      pose.margin,
      pose.label is not null and (
        select later.label = pose.label and later.recorded_at <= now()
        from {colleague.poses()} later
        where later.cell_id = pose.cell_id and later.model_id = pose.model_id
          and later.label is not null
          and (later.label, later.recorded_at) > (pose.label, pose.recorded_at)
        order by later.label, later.recorded_at limit 1) is true as superseded
    from {colleague.poses()}
    """
}

pub type Status = open | superseded
pub Status is Json
pub Status is Row

pub data TrackedViolation is Row {
  pose_id: Id<Poses>,
  model_id: Id<Models>,
  cell_id: Id<Cells>,
  label: Text?,
  recorded_at: Moment,
  superseded: Bool,
  violation: Violation,
  status: Status,
}

// The integrator's violations, each with its status and some of its pose's columns.
pub fn violations(colleague: Colleague) -> sql.Rows<TrackedViolation> {
  """
    select found.pose_id, pose.model_id, pose.cell_id, pose.label, pose.recorded_at, pose.superseded,
      found.joint, found.angle, found.lower, found.upper, found.margin,
      case when pose.superseded then 'superseded' else 'open' end as status
    from {colleague.violations()} found join {teachings(colleague)} pose on pose.id = found.pose_id
    """
}
