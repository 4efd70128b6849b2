// The worst violations that a search finds, as a sheet for a review meeting.
import csv { Csv }
import tasks
import server/http { Response }
import server/row_ids { Id }
import server/sheets
import server/verbs { Verbs }
import ./access { Cells, Colleague, Models, Poses, Searches }
import ./degrees { Degrees }
import ./limits { Range }
import ./saved_searches
import ./search { Finding }
import ./search_runner
import ./status { Status }

pub fn add_routes(edit router: http.Router<Text>) {
  router.with(search_runner.waits_its_turn, group => {
    group.read("GET /integrators/:integrator/violations.csv", by_filter)
    group.read("GET /integrators/:integrator/searches/:id/violations.csv", by_saved_search)
  })
}

// A sheet is built in memory.
type RowCount = Int where 1 <= it <= 10_000

type Unit = millidegrees | degrees

data Layout is http.Query { limit: RowCount = 100, unit: Unit = :millidegrees }
data Criteria is http.Query { filter: Text = "" }

fn by_filter(colleague: Colleague, criteria: Criteria, layout: Layout) -> Response {
  download(colleague, criteria.filter, layout)
}

// The search's own order isn't used, since the first rows in that order needn't be the worst.
fn by_saved_search(colleague: Colleague, id: Id<Searches>, layout: Layout) -> Response {
  saved = saved_searches.find(colleague, id)
  download(colleague, saved.filter, layout)
}

fn download(colleague: Colleague, filter: Str, layout: Layout) -> Response {
  query = search.violation_query(colleague, filter, sort: "-margin")
  worst = search_runner.first_rows<Finding>(colleague, query, layout.limit)
  match layout.unit {
    :millidegrees => sheet_of(worst, finding => finding)
    :degrees => sheet_of(worst, in_degrees)
  }
}

fn sheet_of<R: Csv>(take findings: List<Finding>, as_row: fn(take Finding) -> R) -> Response {
  // A sheet for people keeps a name from running as a formula.
  var sheet = csv.Writer.for_people(',')
  sheet.write_header<R>()
  for finding in take findings {
    // The largest sheet takes longer to write than a request may compute without a pause.
    if not tasks.yield_now() { fail search_runner.too_slow() }

    sheet.write_record(as_row(finding)) catch _ { panic("each of a finding's fields fits a cell") }
  }

  sheets.download("violations.csv", sheet)
}

// It has a Finding's columns, in the same order.
data FindingInDegrees is Csv {
  margin_deg: Degrees,
  joint: Text,
  angle_deg: Degrees,
  lower_deg: Degrees,
  upper_deg: Degrees,
  model: Text,
  customer: Text,
  cell: Text,
  label: Text?,
  recorded_at: Moment,
  pose_id: Id<Poses>,
  model_id: Id<Models>,
  cell_id: Id<Cells>,
  status: Status,
  waived_by: Text?,
  waiver_reason: Text?,
}

fn in_degrees(take finding: Finding) -> FindingInDegrees {
  allowed = Range { lower: finding.lower, upper: finding.upper }
  shown = degrees.round_overrun(finding.margin, finding.angle, allowed)
  FindingInDegrees {
    margin_deg: shown.margin,
    joint: finding.joint,
    angle_deg: shown.angle,
    lower_deg: shown.lower,
    upper_deg: shown.upper,
    model: finding.model,
    customer: finding.customer,
    cell: finding.cell,
    label: finding.label,
    recorded_at: finding.recorded_at,
    pose_id: finding.pose_id,
    model_id: finding.model_id,
    cell_id: finding.cell_id,
    status: finding.status,
    waived_by: finding.waived_by,
    waiver_reason: finding.waiver_reason,
  }
}
