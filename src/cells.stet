// Engineers list their customers' cells, and give each cell's controller a key of its own.
import json { Json }
import sql { Row }
import server/account
import server/api_keys_sql
import server/auth
import server/db { Page, Tx }
import server/http { Created, Request, Response, SignedIn }
import server/idempotency_sql
import server/members
import server/owned
import server/row_ids { Id }
import server/verbs { Verbs }
import ./access { Cells, Colleague, Engineer, InIntegrator }
import ./accounts
import ./names { Name }
import ./refusals

pub fn add_routes(edit router: http.Router<Text>) {
  router.change("POST /integrators/:integrator/cells", add_cell)
  router.query("GET /integrators/:integrator/cells", list_cells)
  router.change("PUT /integrators/:integrator/cells/:id", rename_cell)

  router.with(members.slow, group => {
    group.write("POST /integrators/:integrator/cells/:id/keys", add_key)
  })

  router.read("GET /integrators/:integrator/cells/:id/keys", list_keys)
  router.change_after(
    "DELETE /integrators/:integrator/cells/:id/keys/:key_id",
    Engineer.find_key,
    Engineer.revoke_key,
  )
}

data CellNames is Json { customer: Name, name: Name }
data Cell is Json, Row { id: Id<Cells>, customer: Text, name: Text }

fn add_cell(engineer: Engineer, edit tx: Tx, new: CellNames) -> Created<Cell> {
  Created(
    tx.execute_one<Cell>("""
      insert into {engineer.cells()} (customer, name) values ({new.customer}, {new.name})
      on conflict (integrator, customer, name) do nothing returning *
      """)
      else fail refusals.name_taken()
  )
}

fn list_cells(colleague: Colleague, edit tx: Tx, paging: owned.Wanted<100>) -> Page<Cell> {
  tx.page<Cell>(colleague.cells(), "customer, name", paging.page())
}

// If another cell has these names, the unique key makes this a 409.
fn rename_cell(engineer: Engineer, edit tx: Tx, id: Id<Cells>, new: CellNames) {
  tx.must_change(
    "update {engineer.cells()} set customer = {new.customer}, name = {new.name} where id = {id}"
  )
}

data NewKey is Json { label: Name, password: account.Password }

// A key outlasts the session that makes it, so this asks for the password. That takes a while, so
// the engineer is admitted afterward, in the transaction that saves the key.
fn add_key(
  caller: SignedIn<Text>,
  request: Request,
  integrator: Str,
  id: Id<Cells>,
  new: NewKey,
) -> Response {
  members.confirm_password(request, caller, new.password, accounts.accounts)
  idempotency_sql.write(request, caller, tx => {
    engineer = Engineer.admit(copy caller, InIntegrator { integrator }, edit tx)
    rights = engineer.manage_cell(edit tx, id).key_rights()
    options = api_keys_sql.Options { sessions: accounts.accounts.sessions() }
    token = auth.new_prefixed_token("key_")
    key = api_keys_sql.add(edit tx, caller, new.label, token, options, rights)
    http.json(201, json.encode(view(key))).with_token("key", token)
  })
}

data KeyView is Json {
  id: Text,
  label: Text,
  creator_id: Text,
  created_at: Moment,
  last_used_at: Moment?,
}

data KeyList is Json { items: List<KeyView> }

fn view(key: api_keys_sql.Key) -> KeyView {
  KeyView {
    id: key.id,
    label: key.label,
    creator_id: key.creator,
    created_at: key.created_at,
    last_used_at: key.last_used_at,
  }
}

fn list_keys(engineer: Engineer, id: Id<Cells>) -> KeyList {
  KeyList { items: db.snapshot(tx => engineer.manage_cell(edit tx, id)).keys().map(view) }
}
