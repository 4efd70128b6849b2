// People waive a violation that they accept, or reopen one. A decision is kept as it was made.
import error
import json { Json }
import sql { Row }
import server/db { Page, Tx }
import server/http { Created }
import server/owned
import server/row
import server/row_ids { Id }
import server/verbs { Verbs }
import ./access { Colleague, Decisions, Poses }
import ./names { Name, Reason }
import ./refusals { invalid }
import ./status { Status, Subject }

pub fn add_routes(edit router: http.Router<Text>) {
  router.change("POST /integrators/:integrator/poses/:id/decisions", decide)
  router.query("GET /integrators/:integrator/poses/:id/decisions", list)
}

type Action = waive | reopen
Action is Json
Action is Row

data NewDecision is Json { joint: Name, action: Action, reason: Reason }

data Decision is Json {
  id: Id<Decisions>,
  pose_id: Id<Poses>,
  joint: Text,
  action: Action,
  reason: Text,
  by: Text,
  at: Moment,
}

Decision is Row {
  by as "made_by"
  at as "made_at"
}

// The integrator is locked, so no other decision comes between reading the status and storing this.
fn decide(colleague: Colleague, edit tx: Tx, id: Id<Poses>, new: NewDecision) -> Created<Decision> {
  // What's stored is what was sent, for that pose, and only if that joint's status allows it.
  claim before store(_, _, pose, subject, decision) {
    pose == id
      and identical(decision, new)
      and any subject_of(_, _, read_for) returned found { read_for == id and found == subject }
      and any status_of(_, _, read_for, joint) returned current {
        read_for == id and joint == new.joint and allows(current, new.action)
      }
  }

  // One that the status allows is always stored, and only once.
  claim after status_of(_, _, _, _) returned current {
    if allows(current, new.action) { store called }
  }

  claim store.calls.size <= 1

  subject = subject_of(colleague, edit tx, id)
  current = status_of(colleague, edit tx, id, new.joint)
  match (new.action, current) {
    (:waive, :open) | (:reopen, :waived) => Created(store(colleague, edit tx, id, subject, new))
    (:waive, _) => fail error.conflict("only an open violation can be waived", code: "not_open")
    (:reopen, _) =>
      fail error.conflict("only a waived violation can be reopened", code: "not_waived")
  }
}

spec fn allows(current: Status, action: Action) -> Bool {
  current is not :superseded and (current is :waived) == (action is :reopen)
}

// Fails with 404 if the integrator has no such pose.
fn subject_of(colleague: Colleague, edit tx: Tx, id: Id<Poses>) -> Subject {
  error.found(
    tx.one<Subject>(
      "select point, angles_hash from {status.teachings(colleague)} pose where id = {id}"
    )
  )
}

fn status_of(colleague: Colleague, edit tx: Tx, id: Id<Poses>, joint: Str) -> Status {
  tx.one<Status>(
    "select status from {status.violations(colleague)} found where pose_id = {id} and joint = {joint}"
  ) else fail invalid("joint", "has no violation in this pose")
}

// `now()` would be from before the wait for the lock, so a newer decision could have an older time.
fn store(
  colleague: Colleague,
  edit tx: Tx,
  id: Id<Poses>,
  subject: Subject,
  new: NewDecision,
) -> Decision {
  maker = colleague.name(edit tx)
  row.required(tx.execute_one<Decision>("""
    insert into {colleague.new_decisions()}
      (pose_id, joint, point, angles_hash, number, action, reason, made_by, made_at)
    values (
      {id}, {new.joint}, {subject.point}, {subject.angles_hash},
      (select coalesce(max(earlier.number), 0) + 1 from {covering(colleague, subject)} earlier),
      {new.action}, {new.reason}, {maker}, clock_timestamp())
    returning *
    """))
}

data Numbered is Row { decision: Decision, number: Int }

// Poses of one subject have the same violations, so each of its decisions covers one of this
// pose's.
fn list(
  colleague: Colleague,
  edit tx: Tx,
  id: Id<Poses>,
  paging: owned.Wanted<100>,
) -> Page<Decision> {
  subject = subject_of(colleague, edit tx, id)
  page = tx.page<Numbered>(covering(colleague, subject), "number desc", paging.page())
  Page { items: page.items.map(item => copy item.decision), next: page.next }
}

fn covering(colleague: Colleague, subject: Subject) -> sql.Rows<Decisions> {
  colleague.decisions().where("point = {subject.point} and angles_hash = {subject.angles_hash}")
}
