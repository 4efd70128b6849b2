// Staff save a search of violations, and run it again later. An integrator's people share them.
import error
import json { Json }
import sql { Row }
import server/db { Page, Tx }
import server/http { Created }
import server/owned
import server/row_ids { Id }
import server/verbs { Verbs }
import ./access { Colleague, Searches }
import ./names { Name }
import ./refusals
import ./search { ListedViolation }
import ./search_runner { Paging, Results }

pub fn add_routes(edit router: http.Router<Text>) {
  router.change("POST /integrators/:integrator/searches", save)
  router.query("GET /integrators/:integrator/searches", list)
  router.change("DELETE /integrators/:integrator/searches/:id", remove)
  router.with(search_runner.waits_its_turn, group => {
    group.read("GET /integrators/:integrator/searches/:id/violations", run)
  })
}

data NewSearch is Json { name: Name, filter: Text, sort: Text = "" }
pub data SavedSearch is Json, Row { id: Id<Searches>, name: Text, filter: Text, sort: Text }

fn save(colleague: Colleague, edit tx: Tx, new: NewSearch) -> Created<SavedSearch> {
  // Building the query refuses a search that couldn't be run.
  _ = search.violation_query(colleague, new.filter, new.sort)

  Created(
    tx.execute_one<SavedSearch>("""
      insert into {colleague.searches()} (name, filter, sort)
      values ({new.name}, {new.filter}, {new.sort})
      on conflict (integrator, name) do nothing returning *
      """)
      else fail refusals.name_taken()
  )
}

fn list(colleague: Colleague, edit tx: Tx, paging: owned.Wanted<100>) -> Page<SavedSearch> {
  tx.page<SavedSearch>(colleague.searches(), "name", paging.page())
}

fn remove(colleague: Colleague, edit tx: Tx, id: Id<Searches>) {
  tx.must_change("delete from {colleague.searches()} where id = {id}")
}

pub fn find(colleague: Colleague, id: Id<Searches>) -> SavedSearch {
  error.found(db.find<SavedSearch>(colleague.searches(), id))
}

fn run(colleague: Colleague, id: Id<Searches>, paging: Paging) -> Results<ListedViolation> {
  saved = find(colleague, id)
  query = search.violation_query(colleague, saved.filter, saved.sort)
  search_runner.results<ListedViolation>(colleague, query, paging)
}
