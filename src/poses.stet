// Controllers submit taught poses. Each is checked once, and stored with its violations.
import error
import format
import json { Json }
import sha256
import sql { Row }
import server/db { Tx }
import server/http { Created, SignedIn }
import server/repeats
import server/row
import server/row_ids { Id }
import server/verbs { Verbs }
import ./access { Cells, Colleague, Controller, Models, Poses }
import ./arm { Angles, PoseFlaw, Verdict, Violation }
import ./models
import ./names { Name }
import ./refusals { invalid }
import ./status { ViolationWithStatus }

pub fn add_routes(edit router: http.Router<Text>) {
  router.with(http.Options { caller_kinds: ["device"] }, group => {
    // The library would compare a retry's bytes, so `store` takes the idempotency key itself.
    group.change("POST /poses", submit, key: :ignored)
  })

  router.query("GET /integrators/:integrator/poses/:id", show_pose)
}

// An offset can put a time outside these years, and RFC 3339 couldn't then show it in UTC.
type RecordedAt = Moment
  where -62_135_596_800_000 <= it.ms() < 253_402_300_800_000, "must be in the years 1 to 9999"

data NewPose is Json {
  model_id: Id<Models>,
  angles: Angles,
  label: Name?,
  recorded_at: RecordedAt?,
}

data Receipt is Json { id: Id<Poses>, flagged: Bool, margin: Int, violations: List<Violation> }

// The violations are part of the pose, so they need no ids of their own.
Receipt is row_ids.Searchable { skip violations }

data NewViolation is Row { pose_id: Id<Poses>, violation: Violation }

fn submit(
  caller: SignedIn<Text>,
  edit tx: Tx,
  new: NewPose,
  request: http.Request,
) -> Created<Receipt> {
  // What's stored is the pose that was sent, with the verdict of its own model on its own angles.
  claim before store(_, _, pose, verdict, _) {
    identical(pose, new) and any models.find_arm(_, _, id) returned found {
      id == new.model_id and found is some(model) and identical(verdict, model.judge(new.angles))
    }
  }

  // It's stored once, and the controller is told just what was stored.
  claim store.calls.size <= 1
  claim if succeeds {
    any store(_, _, _, verdict, _) returned id {
      result.value.id == id
        and result.value.flagged == verdict.flagged
        and result.value.margin == verdict.margin
        and result.value.violations == verdict.violations
    }
  }

  controller = access.admit_controller(caller, edit tx)
  model = models.find_arm(edit tx, controller.models(), new.model_id) else fail no_such_model()
  verdict = model.judge(new.angles) catch flaw { fail refusal(flaw) }
  id = store(controller, edit tx, new, verdict, attempt_of(request, caller, new))
  Created(Receipt {
    id,
    flagged: verdict.flagged,
    margin: verdict.margin,
    violations: verdict.violations,
  })
}

// A request that has an idempotency key. `key` keeps a different pose from using it for a day, and
// `hash` is stored with the pose, so it finds a retry however late and under any of the cell's
// keys. Poses from earlier builds were stored with `hash_as_sent`.
data Attempt { key: repeats.Key, hash: Hash, hash_as_sent: Hash }

type Hash = [u8; 32]

fn attempt_of(request: http.Request, caller: SignedIn<Text>, new: NewPose) -> Attempt? {
  text = try request.header("idempotency-key")
  if text.is_empty() {
    fail error.with_field(error.bad_request("can't be empty", code: "odd_key"), "idempotency-key")
  }

  // The order of a JSON object's members means nothing, and a retry's may differ.
  angles = Map.of(new.angles.keys().sorted(), joint => (copy joint, new.angles[joint]))
  sorted = NewPose { ..copy new, angles }
  Attempt {
    key: repeats.key(request, whose: caller.id, text, compared: sorted),
    hash: hash_of(text, sorted),
    hash_as_sent: hash_of(text, new),
  }
}

fn hash_of(key: Str, new: NewPose) -> Hash { sha256.sha256(json.quote(key) + json.encode(new)) }

// Returns the pose's id, which is that of its first try if this is a retry.
fn store(
  controller: Controller,
  edit tx: Tx,
  new: NewPose,
  verdict: Verdict,
  keyed: Attempt?,
) -> Id<Poses> {
  attempt = keyed else return row.required(insert(controller, edit tx, new, verdict, none))
  match tx.claim_key(attempt.key) {
    :first | :lapsed => {
      // A twin under another of the cell's keys can be stored between the look and the insert.
      id = first_try(controller, edit tx, attempt)
        else insert(controller, edit tx, new, verdict, attempt.hash)
        else row.required(first_try(controller, edit tx, attempt))
      tx.remember("")
      id
    }
    :same(_) => row.required(first_try(controller, edit tx, attempt))
    :different(key_reused) => fail key_reused
    :running => fail repeats.still_running()
    :unsettled => fail repeats.unsettled()
  }
}

// An earlier build may have stored it under both hashes, and then its reply had the one as sent.
fn first_try(controller: Controller, edit tx: Tx, attempt: Attempt) -> Id<Poses>? {
  tx.one<Id<Poses>>("""
    select id from {controller.poses()}
    where cell_id = {controller.cell_id} and request_hash in ({attempt.hash}, {attempt.hash_as_sent})
    order by request_hash = {attempt.hash_as_sent} desc limit 1
    """)
}

// Returns none if the cell already has a pose with this hash.
fn insert(
  controller: Controller,
  edit tx: Tx,
  new: NewPose,
  verdict: Verdict,
  request_hash: Hash?,
) -> Id<Poses>? {
  added = tx.execute_one<Id<Poses>>("""
    insert into {controller.poses()}
      (cell_id, model_id, label, recorded_at, angles, flagged, margin, request_hash)
    values (
      {controller.cell_id}, {new.model_id}, {new.label}, coalesce({new.recorded_at}, now()),
      {json.AsText(new.angles)}, {verdict.flagged}, {verdict.margin}, {request_hash})
    on conflict (integrator, cell_id, request_hash) where request_hash is not null do nothing
    returning id
    """) catch error.Error { status: 409, .. } {
    // The model's foreign key refused it, so the model has been deleted since it was read.
    fail no_such_model()
  }

  id = try added
  rows = verdict.violations.map(violation => NewViolation { pose_id: id, violation })
  _ = tx.insert_all(controller.violations(), rows)
  id
}

fn no_such_model() -> error.Error { invalid("model_id", "isn't one of the integrator's models") }

fn refusal(flaw: PoseFlaw) -> error.Error {
  match flaw {
    :missing_joint(name) => invalid("angles.{name}", "is needed")
    :unknown_joint(name) => invalid("angles.{name}", "isn't one of the model's joints")
  }
}

// A pose as staff see it, which is read from `with_names`.
pub data Pose is Json, Row {
  id: Id<Poses>,
  model_id: Id<Models>,
  model: Text?,
  cell_id: Id<Cells>,
  cell: Text?,
  customer: Text?,
  label: Text?,
  recorded_at: Moment,
  flagged: Bool,
  margin: Int,
  superseded: Bool,
}

// The names are always there. They're only optional because a left join may read them.
pub data WithNames<T> { row: T, model: Text?, cell: Text?, customer: Text? }
pub WithNames<T: Row> is Row

// Every pose has a model and a cell, so either join gives the same rows. Only the plans differ.
pub type Join = inner | left

// Gives each pose or violation the names of its model, its cell and its customer.
pub fn with_names<T: Row + sql.Named>(
  colleague: Colleague,
  rows: sql.Rows<T>,
  by: Join,
) -> sql.Rows<WithNames<T>> {
  join: sql.Fragment<Join> = match by {
    :inner => "join"
    :left => "left join"
  }

  """
    select taught.*, model.name as model, cell.name as cell, cell.customer
    from {rows} taught
    {join} {colleague.models()} on model.id = taught.model_id
    {join} {colleague.cells()} on cell.id = taught.cell_id
    """
}

data PoseInFull is Json {
  pose: format.Flat<Pose>,
  angles: Angles,
  violations: List<ViolationWithStatus>,
}

fn show_pose(colleague: Colleague, edit tx: Tx, id: Id<Poses>) -> PoseInFull {
  pose =
    error.found(tx.find<Pose>(with_names(colleague, status.teachings(colleague), by: :inner), id))
  angles = tx.one<json.AsText<Angles>>("select angles from {colleague.poses()} where id = {id}")
  violations = tx.all<ViolationWithStatus>("""
    select * from {status.violations(colleague)} found
    where pose_id = {id} order by margin desc, joint
    """)
  PoseInFull { pose: format.Flat(pose), angles: row.required(angles).value, violations }
}
