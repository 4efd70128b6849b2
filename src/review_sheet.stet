// The worst violations that a search finds, as a sheet for a review meeting.
import csv
import server/db { Tx }
import server/http { Response }
import server/row_ids { Id }
import server/sheets
import server/verbs { Verbs }
import ./access { Colleague, Searches }
import ./saved_searches
import ./search { Finding }

pub fn add_routes(edit router: http.Router<Text>) {
  router.query("GET /integrators/:integrator/violations.csv", by_filter)
  router.query("GET /integrators/:integrator/searches/:id/violations.csv", by_saved_search)
}

// A sheet is built in memory.
type RowCount = Int where 1 <= it <= 10_000

data Length is http.Query { limit: RowCount = 100 }
data Criteria is http.Query { filter: Text = "" }

fn by_filter(colleague: Colleague, edit tx: Tx, criteria: Criteria, length: Length) -> Response {
  download(colleague, edit tx, criteria.filter, length.limit)
}

// The search's own order isn't used, since the first rows in that order needn't be the worst.
fn by_saved_search(
  colleague: Colleague,
  edit tx: Tx,
  id: Id<Searches>,
  length: Length,
) -> Response {
  saved = saved_searches.find(colleague, edit tx, id)
  download(colleague, edit tx, saved.filter, length.limit)
}

fn download(colleague: Colleague, edit tx: Tx, filter: Str, limit: RowCount) -> Response {
  query = search.violation_query(colleague, filter, sort: "-margin")
  worst = query.page_in<Finding>(edit tx, db.PageRequest { limit })

  // A sheet for people keeps a name from running as a formula.
  var sheet = csv.Writer.for_people(',')
  sheet.write_header<Finding>()
  for finding in worst.items {
    sheet.write_record(finding) catch _ { panic("each of a finding's fields fits a cell") }
  }

  sheets.download("violations.csv", sheet)
}
