// Engineers store arm models. One can't be changed, so a revision is a new model.
import error
import json { Json }
import sql { Row }
import server/db { Page, Tx }
import server/http { Created }
import server/owned
import server/row_ids { Id }
import server/verbs { Verbs }
import ./access { Colleague, Engineer, Models }
import ./arm { Arm, ModelFlaw, Table }
import ./names { Name }
import ./refusals { invalid }

pub fn add_routes(edit router: http.Router<Text>) {
  router.with(http.Options { max_body: 1 << 20 }, group => {
    group.change("POST /integrators/:integrator/models", add_model)
  })

  router.query("GET /integrators/:integrator/models", list_models)
  router.query("GET /integrators/:integrator/models/:id", show_model)
  router.change("DELETE /integrators/:integrator/models/:id", remove_model)
}

type Joints = List<Name> where 1 <= it.size <= 100

data NewModel is Json { name: Name, joints: Joints, tables: List<Table> }
data Summary is Json, Row { id: Id<Models>, name: Text }

fn add_model(engineer: Engineer, edit tx: Tx, take new: NewModel) -> Created<Summary> {
  checked = Arm(new.joints, new.tables) catch flaw { fail refusal(flaw) }
  Created(insert(engineer, edit tx, new.name, checked))
}

// This takes an Arm, so only a model that has passed its check is stored.
fn insert(engineer: Engineer, edit tx: Tx, name: Name, checked: Arm) -> Summary {
  tx.execute_one<Summary>("""
    insert into {engineer.models()} (name, joints, tables)
    values ({name}, {checked.joints}::text[], {json.AsText(checked.tables)})
    on conflict (integrator, name) do nothing returning id, name
    """)
    else fail refusals.name_taken()
}

fn refusal(flaw: ModelFlaw) -> error.Error {
  match flaw {
    :repeated_joint(i) => invalid("joints[{i}]", "is listed twice")
    :unknown_joint(i) => invalid("tables[{i}].joint", "isn't one of the model's joints")
    :unknown_driver(i) => invalid("tables[{i}].driver", "isn't one of the model's joints")
    :drives_itself(i) => invalid("tables[{i}].driver", "must be another joint")
    :breakpoints(i, :empty) => invalid("tables[{i}].breakpoints", "can't be empty")
    :breakpoints(i, :not_increasing(k)) =>
      invalid("tables[{i}].breakpoints[{k}].at", "must be above the angle before it")
    :breakpoints(i, :lower_above_upper(k)) =>
      invalid("tables[{i}].breakpoints[{k}].lower", "must be at most the upper limit")
  }
}

fn list_models(colleague: Colleague, edit tx: Tx, paging: owned.Wanted<100>) -> Page<Summary> {
  tx.page<Summary>(colleague.models(), "name", paging.page())
}

data Stored is Row {
  id: Id<Models>,
  name: Text,
  joints: List<Name>,
  tables: json.AsText<List<Table>>,
}

data Model is Json { id: Id<Models>, name: Text, joints: List<Name>, tables: List<Table> }

fn show_model(colleague: Colleague, edit tx: Tx, id: Id<Models>) -> Model {
  stored = error.found(tx.find<Stored>(colleague.models(), id))
  Model { id, name: stored.name, joints: stored.joints, tables: stored.tables.value }
}

// Returns none if `models` has no such model.
pub fn find_arm(edit tx: Tx, models: sql.Rows<Models>, id: Id<Models>) -> Arm? {
  stored = try tx.find<Stored>(models, id)
  Arm(stored.joints, stored.tables.value) catch _ { panic("a stored model has passed its check") }
}

// If the model has poses, their foreign key makes this a 409.
fn remove_model(engineer: Engineer, edit tx: Tx, id: Id<Models>) {
  tx.must_change("delete from {engineer.models()} where id = {id}")
}
