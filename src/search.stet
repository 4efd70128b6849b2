// Staff search their integrator's poses and violations with a filter and a sort order. Every table
// here comes from access.stet, so neither can reach another integrator's rows. Each is made before
// `db_query.build` asks for it, since main.stet's claims can't be followed into that closure.
import csv { Csv }
import filters
import format { Flat }
import json { Json }
import sql { Row }
import server/db_query { FieldOf, Query, column }
import server/http
import server/row_ids { Id }
import server/verbs { Verbs }
import ./access { Cells, Colleague, Models, Poses }
import ./poses { Pose, WithNames }
import ./search_query
import ./search_runner { Paging, Results }
import ./status { Standing }

pub fn add_routes(edit router: http.Router<Text>) {
  router.with(search_runner.waits_its_turn, group => {
    group.read("GET /integrators/:integrator/poses", search_poses)
    group.read("GET /integrators/:integrator/violations", search_violations)
  })
}

data Search is http.Query { filter: Text = "", sort: Text = "" }

// ## Poses

fn search_poses(colleague: Colleague, search: Search, paging: Paging) -> Results<Pose> {
  filter = search_query.parse_filter(search.filter)
  sort = search_query.parse_sort(search.sort, if_blank: "-recorded_at")
  (of_poses, of_violations) = (pose_table(colleague), nested_violation_table(colleague))
  query = search_query.build("poses", filter, sort, name => match name {
    "poses" => of_poses
    "violations" => of_violations
    else => panic("no relation leads to another table")
  })

  search_runner.results<Pose>(colleague, query, paging)
}

fn pose_table(colleague: Colleague) -> db_query.Table {
  from constants

  // With inner joins Postgres may read the poses a few at a time for each model and cell, and then
  // doesn't think a subquery worth hashing.
  db_query.table(
    poses.with_names(colleague, status.teachings(colleague), by: :left),
    fields: pose_fields<WithNames<status.Teaching>>() + origin_fields(),
    rule: filters.everything(),
    relations: [db_query.relation("violations", "id", "violations", "pose_id")],
  )
}

// A pose's violations, as in `violations.any(joint = "wrist" and margin > 500)`.
fn nested_violation_table(colleague: Colleague) -> db_query.Table {
  from constants

  db_query.table(
    status.violations(colleague),
    fields: violation_fields(),
    rule: filters.everything(),
    key: ["pose_id", "joint"],
  )
}

// ## Violations

// A violation as a search lists it. A sheet has these columns, in this order, so unlike a Violation
// it begins with its margin.
pub data ListedViolation is Json, Row, Csv {
  margin: Int,
  joint: Text,
  angle: Int,
  lower: Int,
  upper: Int,
  context: Flat<Context>,
}

// The rest of a listed violation. A field that's added here is in searches and in both sheets.
pub data Context is Json, Row, Csv {
  model: Text,
  customer: Text,
  cell: Text,
  label: Text?,
  recorded_at: Moment,
  pose_id: Id<Poses>,
  model_id: Id<Models>,
  cell_id: Id<Cells>,
  standing: Flat<Standing>,
}

fn search_violations(
  colleague: Colleague,
  search: Search,
  paging: Paging,
) -> Results<ListedViolation> {
  search_runner.results<ListedViolation>(
    colleague,
    violation_query(colleague, search.filter, search.sort),
    paging,
  )
}

// Fails with 400 if the filter or the sort order is wrong. A blank order puts the worst first.
pub fn violation_query(colleague: Colleague, filter: Str, sort: Str) -> Query {
  from constants

  order = search_query.parse_sort(sort, if_blank: "-margin")
  listed = listed_violation_table(colleague)
  search_query.build("violations", search_query.parse_filter(filter), order, _ => listed)
}

fn listed_violation_table(colleague: Colleague) -> db_query.Table {
  from constants

  // A search by label is quicker with inner joins.
  db_query.table(
    poses.with_names(colleague, status.violations(colleague), by: :inner),
    fields: violation_fields<WithNames<status.ViolationColumns>>() + origin_fields(),
    rule: filters.everything(),
    key: ["pose_id", "joint"],
  )
}

// ## The fields that a filter or a sort order may name

fn pose_fields<T: sql.Named>() -> List<FieldOf<T>> {
  [
    column("id", :uuid),
    column("flagged", :bool),
    column("margin", :int),
    column("superseded", :bool),
  ]
}

fn violation_fields<T: sql.Named>() -> List<FieldOf<T>> {
  [
    column("pose_id", :uuid),
    column("joint", :text),
    column("angle", :int),
    column("lower", :int),
    column("upper", :int),
    column("margin", :int),
    column("superseded", :bool),
    column("status", :text),
    column("waived_by", :text),
    column("waiver_reason", :text),
  ]
}

// Where and when a pose was taught.
fn origin_fields<T: sql.Named>() -> List<FieldOf<T>> {
  [
    column("model_id", :uuid),
    column("model", :text),
    column("cell_id", :uuid),
    column("cell", :text),
    column("customer", :text),
    column("label", :text),
    column("recorded_at", :time),
  ]
}
