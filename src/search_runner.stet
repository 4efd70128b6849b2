// Runs a client's search, however slow, without holding up poses or other integrators' searches.
import error
import json { Json }
import sql { Row }
import server/db { Tx }
import server/db_query { Query }
import server/http
import server/owned
import server/row
import server/slots
import ./access { Colleague }

// Of a server's 16 connections, 14 may be in a transaction. Searches leave six of those for poses
// and other changes, and it takes three integrators to keep a fourth's searches waiting.
const max_searches = 8
const max_searches_per_integrator = 3

const time_limit = 30s

// With a time limit of their own, waiting searches don't take the places of other requests. Their
// routes are a `read`, since a `query` would hold a connection while it waited.
pub const waits_its_turn = http.Options { time_limit }

pub type Paging = owned.Wanted<200>

// `total` counts the matches on all pages.
pub data Results<T> { items: List<T>, next: Text?, total: Int }
pub Results<T: Json> is Json

pub fn results<T: Row + Owned>(colleague: Colleague, query: Query, paging: Paging) -> Results<T> {
  run(colleague, tx => {
    page = query.page_in<T>(edit tx, paging.page())
    is_only_page = paging.page().after is none and page.next is none
    total = if is_only_page { page.items.size } else { row.required(tx.one(query.select_count())) }
    Results { items: page.items, next: page.next, total }
  })
}

// This doesn't count the other matches.
pub fn first_rows<T: Row + Owned>(colleague: Colleague, query: Query, limit: Int) -> List<T> {
  run(colleague, tx => query.page_in<T>(edit tx, db.PageRequest { limit }).items)
}

// Every search waits for its turn, and then reads one snapshot with the planner tuned for it.
fn run<R: Owned>(colleague: Colleague, read_rows: fn(edit Tx) -> R fails error.Error) -> R {
  in_turn(colleague, () => db.snapshot(tx => {
    tune_planner(edit tx)
    read_rows(edit tx)
  }))
}

// Each statement checks the colleague's role again, so losing it during the wait gets 404.
fn in_turn<R>(colleague: Colleague, search: fn() -> R fails error.Error) -> R {
  own_slots = "searches of {colleague.integrator_id()}"
  slots.run_when_free(own_slots, () => max_searches_per_integrator, time_limit, () => {
    slots.run_when_free("searches", () => max_searches, time_limit, search) else fail too_slow()
  }) else fail too_slow()
}

// Postgres would otherwise compile each of a status's subqueries, which takes longer than running
// them. And from a search's sixth run it might use a plan that ignores its values and its limit,
// which can be thirty times slower. The extra memory lets it hash the poses of some 800,000
// violations for a `violations.any`, in place of looking up each pose's.
fn tune_planner(edit tx: Tx) {
  _ = tx.one<Text>("""
    select set_config('jit', 'off', true) || set_config('plan_cache_mode', 'force_custom_plan', true)
      || set_config('hash_mem_multiplier', '8', true)
    """)
}

pub fn too_slow() -> error.Error { error.new(504, "a search ran out of time") }
