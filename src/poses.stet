// Controllers submit taught poses. Each is checked once, and stored with its violations.
import error
import format
import json { Json }
import sql { Row }
import server/db { Tx }
import server/http { Created, SignedIn }
import server/row
import server/row_ids { Id }
import server/verbs { Verbs }
import ./access { Cells, Colleague, Controller, Models, Poses }
import ./arm { Angles, PoseFlaw, Verdict, Violation }
import ./models
import ./names { Name }
import ./refusals { invalid }
import ./retries { Attempt }
import ./status { ViolationWithStatus }

pub fn add_routes(edit router: http.Router<Text>) {
  router.with(http.Options { caller_kinds: ["device"] }, group => {
    // The library would compare a retry's bytes, so retries.stet takes the idempotency key instead.
    group.change("POST /poses", submit, key: :ignored)
  })

  router.query("GET /integrators/:integrator/poses/:id", show_pose)
}

// ## Submitting a pose

// An offset can put a time outside these years, and RFC 3339 couldn't then show it in UTC.
pub type RecordedAt = Moment
  where -62_135_596_800_000 <= it.ms() < 253_402_300_800_000, "must be in the years 1 to 9999"

pub data NewPose is Json {
  model_id: Id<Models>,
  angles: Angles,
  label: Name?,
  recorded_at: RecordedAt?,
}

data Receipt is Json { id: Id<Poses>, flagged: Bool, margin: Int, violations: List<Violation> }

// The violations are part of the pose, so they need no ids of their own.
Receipt is row_ids.Searchable { skip violations }

data NewViolation is Row { pose_id: Id<Poses>, violation: Violation }

fn submit(
  caller: SignedIn<Text>,
  edit tx: Tx,
  new: NewPose,
  request: http.Request,
) -> Created<Receipt> {
  // What's stored is the pose that was sent, with the verdict of its own model on its own angles.
  claim before store(_, _, pose, verdict, _) {
    identical(pose, new) and any models.find_arm(_, _, id) returned found {
      id == new.model_id and found is some(model) and identical(verdict, model.judge(new.angles))
    }
  }

  // It's stored once, and the controller is told just what was stored.
  claim store.calls.size <= 1
  claim if succeeds {
    any store(_, _, _, verdict, _) returned id {
      result.value.id == id
        and result.value.flagged == verdict.flagged
        and result.value.margin == verdict.margin
        and result.value.violations == verdict.violations
    }
  }

  controller = access.admit_controller(caller, edit tx)
  model = models.find_arm(edit tx, controller.models(), new.model_id) else fail no_such_model()
  verdict = model.judge(new.angles) catch flaw { fail refusal(flaw) }
  id = store(controller, edit tx, new, verdict, retries.attempt_of(request, caller, new))
  Created(Receipt {
    id,
    flagged: verdict.flagged,
    margin: verdict.margin,
    violations: verdict.violations,
  })
}

// Returns the pose's id, which is that of its first try if this is a retry.
fn store(
  controller: Controller,
  edit tx: Tx,
  new: NewPose,
  verdict: Verdict,
  attempt: Attempt?,
) -> Id<Poses> {
  retries.insert_once(controller, edit tx, attempt, (same_tx, hash) => {
    insert(controller, edit same_tx, new, verdict, hash)
  })
}

// Returns none if the cell already has a pose with this hash.
fn insert(
  controller: Controller,
  edit tx: Tx,
  new: NewPose,
  verdict: Verdict,
  request_hash: retries.Hash?,
) -> Id<Poses>? {
  added = tx.execute_one<Id<Poses>>("""
    insert into {controller.poses()}
      (cell_id, model_id, label, recorded_at, angles, flagged, margin, request_hash)
    values (
      {controller.cell_id}, {new.model_id}, {new.label}, coalesce({new.recorded_at}, now()),
      {json.AsText(new.angles)}, {verdict.flagged}, {verdict.margin}, {request_hash})
    on conflict (integrator, cell_id, request_hash) where request_hash is not null do nothing
    returning id
    """) catch error.Error { status: 409, .. } {
    // The model's foreign key refused it, so the model has been deleted since it was read.
    fail no_such_model()
  }

  id = try added
  rows = verdict.violations.map(violation => NewViolation { pose_id: id, violation })
  _ = tx.insert_all(controller.violations(), rows)
  id
}

fn no_such_model() -> error.Error { invalid("model_id", "isn't one of the integrator's models") }

fn refusal(flaw: PoseFlaw) -> error.Error {
  match flaw {
    :missing_joint(name) => invalid("angles.{name}", "is needed")
    :unknown_joint(name) => invalid("angles.{name}", "isn't one of the model's joints")
  }
}

// ## Showing a pose

// A pose as staff see it, which is read from `with_names`.
pub data Pose is Json, Row {
  id: Id<Poses>,
  model_id: Id<Models>,
  model: Text?,
  cell_id: Id<Cells>,
  cell: Text?,
  customer: Text?,
  label: Text?,
  recorded_at: Moment,
  flagged: Bool,
  margin: Int,
  superseded: Bool,
}

// The names are always there. They're only optional because a left join may read them.
pub data WithNames<T> { row: T, model: Text?, cell: Text?, customer: Text? }
pub WithNames<T: Row> is Row

// Every pose has a model and a cell, so either join gives the same rows. Only the plans differ.
pub type Join = inner | left

// Gives each pose or violation the names of its model, its cell and its customer.
pub fn with_names<T: Row + sql.Named>(
  colleague: Colleague,
  rows: sql.Rows<T>,
  by: Join,
) -> sql.Rows<WithNames<T>> {
  join: sql.Fragment<Join> = match by {
    :inner => "join"
    :left => "left join"
  }

  """
    select taught.*, model.name as model, cell.name as cell, cell.customer
    from {rows} taught
    {join} {colleague.models()} on model.id = taught.model_id
    {join} {colleague.cells()} on cell.id = taught.cell_id
    """
}

data PoseInFull is Json {
  pose: format.Flat<Pose>,
  angles: Angles,
  violations: List<ViolationWithStatus>,
}

fn show_pose(colleague: Colleague, edit tx: Tx, id: Id<Poses>) -> PoseInFull {
  pose =
    error.found(tx.find<Pose>(with_names(colleague, status.teachings(colleague), by: :inner), id))
  angles = tx.one<json.AsText<Angles>>("select angles from {colleague.poses()} where id = {id}")
  violations = tx.all<ViolationWithStatus>("""
    select * from {status.violations(colleague)} found
    where pose_id = {id} order by margin desc, joint
    """)
  PoseInFull { pose: format.Flat(pose), angles: row.required(angles).value, violations }
}
