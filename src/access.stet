// Who is calling, and which rows they may reach. A statement takes each table from one of these
// functions, and the library adds the integrator's condition, so a handler can't forget it.

import error
import json { Json }
import sha256
import sql { Row }
import uuid { Uuid }
import server/api_keys_sql
import server/db { Tx }
import server/http { SignedIn, Staff }
import server/members_sql
import server/owned
import server/row
import server/row_ids { Id }
import server/tables { Admits, OfTenant }
import server/verbs
import ./refusals { invalid }

// ## Callers

pub type Role = quality | engineer | admin
pub Role is Json
pub Role is Row

data Membership is Row { role: Role }
pub type People = tables.Seats<Membership>

pub data InIntegrator { integrator: Text }

// Someone in any role at the integrator that the path names. Everyone else gets 404. In a change
// this also locks the integrator, so its people's writes take turns.
pub check Colleague { account_id: Text, integrator: owned.Tenant }

pub Colleague is verbs.Caller<Text> {
  checks = ["colleague"]

  fn admit(take by: SignedIn<Text>, given: InIntegrator, edit tx: Tx) -> Colleague {
    admit_as(Role.all, by, given, edit tx)
  }
}

pub fn Colleague.integrator_id(self) -> Str { @integrator.id }

pub fn Colleague.name(self, edit tx: Tx) -> Text {
  row.required(
    tx.one<Text>("select name from {members_sql.member_names()} where id = {@account_id}")
  )
}

// An engineer or an admin.
pub check Engineer { colleague: Colleague }

pub Engineer is verbs.Caller<Text> {
  checks = ["colleague", "not quality"]

  fn admit(take by: SignedIn<Text>, given: InIntegrator, edit tx: Tx) -> Engineer {
    claim if succeeds {
      any find_seat(_, _, _) returned seat { seat.1.role is not :quality }
    }

    Engineer { colleague: admit_as([:engineer, :admin], by, given, edit tx) }
  }
}

pub check Admin { pub readonly id: Text, colleague: Colleague }

pub Admin is verbs.Caller<Text> {
  checks = ["colleague", "not quality", "not engineer"]

  fn admit(take by: SignedIn<Text>, given: InIntegrator, edit tx: Tx) -> Admin {
    claim if succeeds {
      any find_seat(_, _, _) returned seat { seat.1.role is :admin }
    }

    Admin { id: by.id, colleague: admit_as([:admin], by, given, edit tx) }
  }
}

fn admit_as(roles: [Role], by: SignedIn<Text>, given: InIntegrator, edit tx: Tx) -> Colleague {
  // It lets in just those who have one of these roles at the integrator that the path names.
  claim succeeds == any find_seat(_, caller, id) returned seat {
    caller.id == by.id and id == given.integrator and roles.has(seat.1.role)
  }

  claim if succeeds {
    every find_seat(_, _, _) returned seat { identical(seat.0, result.integrator) }
  }

  (integrator, membership) = find_seat(edit tx, by, given.integrator)
  if not roles.has(membership.role) { fail error.forbidden() }
  Colleague { account_id: by.id, integrator }
}

// A claim can't name what the library's generic function returns, so it names this one.
fn find_seat(edit tx: Tx, by: SignedIn<Text>, integrator: Str) -> (owned.Tenant, Membership) {
  People.admit_in(edit tx, by.owner(), integrator)
}

// The controller of one cell, signed in by that cell's key.
pub check Controller { integrator: owned.Tenant, pub readonly cell_id: Uuid }

// Revoking the key then waits for the transaction. A `verbs.Caller` isn't allowed to take that
// lock.
pub fn admit_controller(caller: SignedIn<Text>, edit tx: Tx) -> Controller {
  device = api_keys_sql.lock_device(edit tx, caller)
  cell_id = uuid.parse(device) else panic("every key is made for a cell's id")
  integrator = owned.owner_by_row_in(edit tx, Cells.whole(), "id", cell_id)
    else panic("a cell is never deleted")
  Controller { integrator, cell_id }
}

// ## Integrators and their people

pub type Integrators {}

Integrators is tables.OfTenant {
  name = "integrator"
  tenant_column = "id"
}

// This allows an `Id<Integrators>`, which a change needs if it replies with the row's text.
pub Integrators is row_ids.Table {
  fn column() -> row_ids.Column { Integrators.whole().ids_in("id") }
}

// The operator gets no role in it, and so can't see its data.
pub fn new_integrator(
  operator: Staff<Text>,
  edit tx: Tx,
  admin_id: Str,
) -> sql.Writable<Integrators> {
  if not is_account(edit tx, admin_id) { fail invalid("admin_id", "isn't an account's id") }
  admin = http.owner_for(operator, admin_id)
  Integrators.writable(owned.create_tenant(edit tx, admin, Role.admin.name))
}

fn is_account(edit tx: Tx, id: Str) -> Bool {
  tx.one<Text>("select id from {members_sql.member_names()} where id = {id}") is not none
}

pub fn integrators_of(caller: SignedIn<Text>) -> sql.Rows<Integrators> {
  Integrators.readable_in(People.tenants_of(caller.owner()))
}

pub fn Admin.people(self) -> sql.Writable<People> { People.writable(@colleague.integrator) }

pub data Person is Json, Row { id: Text, name: Text, role: Role }

pub fn Admin.named_people(self) -> sql.Rows<Person> {
  """
    select account.id, account.name, seat.role
    from {@people()} seat join {members_sql.member_names()} account on account.id = seat.who
    """
}

pub type Invitations {}

Invitations is tables.OfTenant {
  name = "invitation"
  tenant_column = "integrator"
}

pub fn Admin.invitations(self) -> sql.Writable<Invitations> {
  Invitations.writable(@colleague.integrator)
}

// Uses up the invitation that has this code, and gives the caller its role. Fails with 404 unless
// it's still open and its sender is still an admin, and with 409 if the caller has a role there.
pub fn accept_invitation(caller: SignedIn<Text>, edit tx: Tx, code: Str) -> sql.Rows<Integrators> {
  hash = sha256.sha256(code)
  integrator = error.found(owned.owner_by_row_in(edit tx, Invitations.whole(), "code_hash", hash))
  tx.lock(integrator)

  people = People.writable(integrator)
  role = error.found(tx.execute_one<Role>("""
    delete from {Invitations.writable(integrator)}
    where code_hash = {hash} and expires_at > now()
      and sender in (select seat.who from {people} seat where seat.role = {Role.admin})
    returning role
    """))
  tx.must_change("insert into {people} (who, role) values ({caller.id}, {role})")
  Integrators.readable(integrator)
}

// ## Models

pub type Models {}

// A model never changes, so the violations that were stored for its poses stay true.
Models is tables.OfTenant {
  name = "model"
  tenant_column = "integrator"
  fixed = ["joints", "tables"]
}

pub Models is row_ids.Table {
  Key = Uuid
  fn column() -> row_ids.Column { Models.whole().ids_in("id") }
}

pub fn Colleague.models(self) -> sql.Rows<Models> { Models.readable(@integrator) }
pub fn Engineer.models(self) -> sql.Writable<Models> { Models.writable(@colleague.integrator) }
pub fn Controller.models(self) -> sql.Rows<Models> { Models.readable(@integrator) }

// ## Cells

pub type Cells {}

Cells is tables.OfTenant {
  name = "cell"
  tenant_column = "integrator"
}

pub Cells is row_ids.Table {
  Key = Uuid
  fn column() -> row_ids.Column { Cells.whole().ids_in("id") }
}

pub fn Colleague.cells(self) -> sql.Rows<Cells> { Cells.readable(@integrator) }
pub fn Engineer.cells(self) -> sql.Writable<Cells> { Cells.writable(@colleague.integrator) }

// A cell whose keys the caller may manage. To the library it's a device, with the cell's id.
pub check ManagedCell { id: Text }

pub fn Engineer.manage_cell(self, edit tx: Tx, id: Id<Cells>) -> ManagedCell {
  ManagedCell { id: error.found(tx.one<Text>("select id from {@cells()} where id = {id}")) }
}

pub fn ManagedCell.key_rights(self) -> api_keys_sql.Rights { api_keys_sql.device_key_rights(@id) }
pub fn ManagedCell.keys(self) -> List<api_keys_sql.Key> { api_keys_sql.list_device_keys(@id) }

// ## Revoking a cell's key
//
// The library would "revoke" a key that the cell doesn't have without complaint, and it can't list
// keys inside a transaction. So the route has two steps: `find_key`, and then `revoke_key`.

// A key that its cell was seen to have.
pub type CellKey { cell_id: Text, id: Text }

// Fails with 404 if the cell has no such key. `id` and `key_id` are read from the route's path.
pub fn Engineer.find_key(self, _: http.CallKey, id: Id<Cells>, key_id: Str) -> CellKey {
  cell = db.snapshot(tx => @manage_cell(edit tx, id))
  if not cell.keys().any(key => key.id == key_id) { fail error.not_found() }
  CellKey { cell_id: cell.id, id: key_id }
}

// Several requests can find a key at once, and only the one that adds its row here revokes it. A
// row doesn't stop a key, since signing in only reads the library's own table.
type RevocationTiebreaks {}

RevocationTiebreaks is tables.OfTenant {
  name = "revoked_key"
  tenant_column = "integrator"
}

// Fails with 404 if the key has been revoked since it was found.
pub fn Engineer.revoke_key(self, edit tx: Tx, key: CellKey) {
  tiebreaks = RevocationTiebreaks.writable(@colleague.integrator)
  tx.must_change(
    "insert into {tiebreaks} (id) values ({key.id}) on conflict (integrator, id) do nothing"
  )
  api_keys_sql.revoke_device_keys(edit tx, key.cell_id, key.id)
}

// ## Poses

pub type Poses {}

Poses is tables.OfTenant {
  name = "pose"
  tenant_column = "integrator"
}

pub Poses is row_ids.Table {
  Key = Uuid
  fn column() -> row_ids.Column { Poses.whole().ids_in("id") }
}

pub type Violations {}

Violations is tables.OfTenant {
  name = "violation"
  tenant_column = "integrator"
}

// The database keeps these up to date as poses arrive.
pub type Points {}

Points is tables.OfTenant {
  name = "point"
  tenant_column = "integrator"
}

pub fn Colleague.points(self) -> sql.Rows<Points> { Points.readable(@integrator) }
pub fn Colleague.poses(self) -> sql.Rows<Poses> { Poses.readable(@integrator) }
pub fn Colleague.violations(self) -> sql.Rows<Violations> { Violations.readable(@integrator) }

pub fn Controller.poses(self) -> sql.Writable<Poses> { Poses.writable(@integrator) }

pub fn Controller.violations(self) -> sql.Writable<Violations> { Violations.writable(@integrator) }

// ## Decisions

pub type Decisions {}

Decisions is tables.OfTenant {
  name = "decision"
  tenant_column = "integrator"
}

pub Decisions is row_ids.Table {
  Key = Uuid
  fn column() -> row_ids.Column { Decisions.whole().ids_in("id") }
}

pub fn Colleague.decisions(self) -> sql.Rows<Decisions> { Decisions.readable(@integrator) }
pub fn Colleague.new_decisions(self) -> sql.Writable<Decisions> { Decisions.writable(@integrator) }

// ## Saved searches

pub type Searches {}

Searches is tables.OfTenant {
  name = "saved_search"
  tenant_column = "integrator"
}

pub Searches is row_ids.Table {
  Key = Uuid
  fn column() -> row_ids.Column { Searches.whole().ids_in("id") }
}

pub fn Colleague.searches(self) -> sql.Writable<Searches> { Searches.writable(@integrator) }
