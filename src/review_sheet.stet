// The worst violations that a search finds, as a sheet for a review meeting.
import csv
import tasks
import server/db
import server/http { Response }
import server/row_ids { Id }
import server/sheets
import server/verbs { Verbs }
import ./access { Colleague, Searches }
import ./saved_searches
import ./search { Finding }

pub fn add_routes(edit router: http.Router<Text>) {
  router.with(search.waits_its_turn, group => {
    group.read("GET /integrators/:integrator/violations.csv", by_filter)
    group.read("GET /integrators/:integrator/searches/:id/violations.csv", by_saved_search)
  })
}

// A sheet is built in memory.
type RowCount = Int where 1 <= it <= 10_000

data Length is http.Query { limit: RowCount = 100 }
data Criteria is http.Query { filter: Text = "" }

fn by_filter(colleague: Colleague, criteria: Criteria, length: Length) -> Response {
  download(colleague, criteria.filter, length.limit)
}

// The search's own order isn't used, since the first rows in that order needn't be the worst.
fn by_saved_search(colleague: Colleague, id: Id<Searches>, length: Length) -> Response {
  saved = saved_searches.find(colleague, id)
  download(colleague, saved.filter, length.limit)
}

fn download(colleague: Colleague, filter: Str, limit: RowCount) -> Response {
  query = search.violation_query(colleague, filter, sort: "-margin")
  worst = search.in_turn(colleague, () => {
    db.snapshot(tx => {
      search.tune_planner(edit tx)
      query.page_in<Finding>(edit tx, db.PageRequest { limit })
    })
  })

  // A sheet for people keeps a name from running as a formula.
  var sheet = csv.Writer.for_people(',')
  sheet.write_header<Finding>()
  for finding in worst.items {
    // The largest sheet takes longer to write than a request may compute without a pause.
    if not tasks.yield_now() { fail search.too_slow() }

    sheet.write_record(finding) catch _ { panic("each of a finding's fields fits a cell") }
  }

  sheets.download("violations.csv", sheet)
}
