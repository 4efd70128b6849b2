// Which poses are superseded, and which violations are still open. Both are worked out as they're
// read, so they cover every stored pose, and a time in the future counts as soon as it comes.
import csv { Csv }
import format { Flat }
import json { Json }
import sql { Row }
import server/row_ids { Id }
import ./access { Cells, Colleague, Models, Poses }
import ./arm { Violation }

pub data Teaching is Row {
  id: Id<Poses>,
  model_id: Id<Models>,
  cell_id: Id<Cells>,
  label: Text?,
  recorded_at: Moment,
  flagged: Bool,
  margin: Int,
  superseded: Bool,
  subject: Subject,
}

// A decision covers all the poses that have the same subject. Decisions are stored with it, so the
// way that it's worked out can't change.
pub data Subject is Row { point: Text, angles_hash: [u8; 32] }

// The integrator's poses. One is superseded if its point's last teaching is later. If that's in the
// future, it depends on whether the pose's next teaching is too.
//
// Only pose_by_point has the subquery's order, so it takes one step in that index. Given an
// `exists` or a `max`, Postgres may choose to read through a point's teachings for each one of
// them.
pub fn teachings(colleague: Colleague) -> sql.Rows<Teaching> {
  """
    select pose.id, pose.model_id, pose.cell_id, pose.label, pose.recorded_at, pose.flagged,
      pose.margin,
      case
        when pose.label is null or pose.recorded_at = point.last_taught_at then false
        when point.last_taught_at <= now() then true
        else (
          select later.recorded_at <= now() from {colleague.poses()} later
          where later.cell_id = pose.cell_id and later.model_id = pose.model_id
            and later.label is not null
            and (later.label, later.recorded_at) > (pose.label, pose.recorded_at)
          order by later.label, later.recorded_at limit 1)
      end as superseded,
      coalesce(pose.cell_id || '/' || pose.model_id || '/' || pose.label, pose.id::text) as point,
      sha256(convert_to(pose.angles::text, 'UTF8')) as angles_hash
    from {colleague.poses()}
    left join {colleague.points()} on point.cell_id = pose.cell_id
      and point.model_id = pose.model_id and point.label = pose.label
    """
}

pub type Status = open | waived | superseded
pub Status is Json
pub Status is Row

// The last two are only there while the violation is waived.
pub data Standing is Json, Row, Csv { status: Status, waived_by: Text?, waiver_reason: Text? }

// A violation as its own pose shows it.
pub data ViolationWithStatus is Json, Row { found: Flat<Violation>, standing: Flat<Standing> }

// The columns that `violations` offers to other statements. No reply has this shape.
pub data ViolationColumns is Row {
  pose_id: Id<Poses>,
  model_id: Id<Models>,
  cell_id: Id<Cells>,
  label: Text?,
  recorded_at: Moment,
  superseded: Bool,
  violation: ViolationWithStatus,
}

// The integrator's violations, each with its status and some of its pose's columns.
//
// These are subqueries and not joins, so Postgres only runs them for the rows that a search tests
// or shows. The `exists` saves hashing a pose's angles if its point has no decisions, as most
// haven't. Each `(select …)` is worked out once for the pose, and not for each decision that's
// looked at.
pub fn violations(colleague: Colleague) -> sql.Rows<ViolationColumns> {
  """
    select pose_id, model_id, cell_id, label, recorded_at, superseded,
      joint, angle, lower, upper, margin,
      case when superseded then 'superseded' when waiver is not null then 'waived' else 'open' end
        as status,
      case when not superseded then waiver[1] end as waived_by,
      case when not superseded then waiver[2] end as waiver_reason
    from (
      select found.pose_id, pose.model_id, pose.cell_id, pose.label, pose.recorded_at, pose.superseded,
        found.joint, found.angle, found.lower, found.upper, found.margin,
        case when exists (select 1 from {colleague.decisions()} where decision.point = pose.point) then (
          select case when decision.action = 'waive' then array[decision.made_by, decision.reason] end
          from {colleague.decisions()}
          where decision.point = (select pose.point)
            and decision.angles_hash = (select pose.angles_hash) and decision.joint = found.joint
          order by decision.number desc limit 1) end as waiver
      from {colleague.violations()} found join {teachings(colleague)} pose on pose.id = found.pose_id
    ) decided
    """
}
