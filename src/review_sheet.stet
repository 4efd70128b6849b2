// The worst violations that a search finds, as a sheet for a review meeting.
import csv { Csv }
import format { Flat }
import tasks
import server/http { Response }
import server/row_ids { Id }
import server/sheets
import server/verbs { Verbs }
import ./access { Colleague, Searches }
import ./degrees { Degrees }
import ./limits { Range }
import ./saved_searches
import ./search { Context, ListedViolation }
import ./search_runner

pub fn add_routes(edit router: http.Router<Text>) {
  router.with(search_runner.waits_its_turn, group => {
    group.read("GET /integrators/:integrator/violations.csv", by_filter)
    group.read("GET /integrators/:integrator/searches/:id/violations.csv", by_saved_search)
  })
}

// A sheet is built in memory.
type RowCount = Int where 1 <= it <= 10_000

type Unit = millidegrees | degrees

data Layout is http.Query { limit: RowCount = 100, unit: Unit = :millidegrees }
data Criteria is http.Query { filter: Text = "" }

fn by_filter(colleague: Colleague, criteria: Criteria, layout: Layout) -> Response {
  download(colleague, criteria.filter, layout)
}

// The search's own order isn't used, since the first rows in that order needn't be the worst.
fn by_saved_search(colleague: Colleague, id: Id<Searches>, layout: Layout) -> Response {
  saved = saved_searches.find(colleague, id)
  download(colleague, saved.filter, layout)
}

fn download(colleague: Colleague, filter: Str, layout: Layout) -> Response {
  query = search.violation_query(colleague, filter, sort: "-margin")
  worst = search_runner.first_rows<ListedViolation>(colleague, query, layout.limit)
  match layout.unit {
    :millidegrees => sheet_of(worst, violation => violation)
    :degrees => sheet_of(worst, in_degrees)
  }
}

fn sheet_of<R: Csv>(
  take violations: List<ListedViolation>,
  as_row: fn(take ListedViolation) -> R,
) -> Response {
  // A sheet for people keeps a name from running as a formula.
  var sheet = csv.Writer.for_people(',')
  sheet.write_header<R>()
  for violation in take violations {
    // The largest sheet takes longer to write than a request may compute without a pause.
    if not tasks.yield_now() { fail search_runner.too_slow() }

    sheet.write_record(as_row(violation)) catch _ {
      panic("each of a violation's fields fits a cell")
    }
  }

  sheets.download("violations.csv", sheet)
}

data ListedViolationInDegrees is Csv {
  margin_deg: Degrees,
  joint: Text,
  angle_deg: Degrees,
  lower_deg: Degrees,
  upper_deg: Degrees,
  context: Flat<Context>,
}

fn in_degrees(take exact: ListedViolation) -> ListedViolationInDegrees {
  allowed = Range { lower: exact.lower, upper: exact.upper }
  shown = degrees.round_overrun(exact.margin, exact.angle, allowed)
  ListedViolationInDegrees {
    margin_deg: shown.margin,
    joint: exact.joint,
    angle_deg: shown.angle,
    lower_deg: shown.lower,
    upper_deg: shown.upper,
    context: exact.context,
  }
}
