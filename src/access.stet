// Who is calling, and which rows they may reach. A statement takes each table from one of these
// functions, and the library adds the integrator's condition, so a handler can't forget it.

import error
import json { Json }
import sql { Row }
import uuid { Uuid }
import server/db { Tx }
import server/http { SignedIn, Staff }
import server/members_sql
import server/owned
import server/row_ids { Id }
import server/tables { Admits, OfTenant }
import server/verbs

// ## Callers

pub type Role = quality | engineer | admin
pub Role is Json
pub Role is Row

data Membership is Row { role: Role }
pub type People = tables.Seats<Membership>

data InIntegrator { integrator: Text }

// Someone in any role at the integrator that the path names. Everyone else gets 404. In a change
// this also locks the integrator, so its people's writes take turns.
pub check Colleague { integrator: owned.Tenant }

pub Colleague is verbs.Caller<Text> {
  checks = ["colleague"]

  fn admit(take by: SignedIn<Text>, given: InIntegrator, edit tx: Tx) -> Colleague {
    admit_as(Role.all, by, given, edit tx)
  }
}

// An engineer or an admin.
pub check Engineer { pub colleague: Colleague }

pub Engineer is verbs.Caller<Text> {
  checks = ["colleague", "not quality"]

  fn admit(take by: SignedIn<Text>, given: InIntegrator, edit tx: Tx) -> Engineer {
    Engineer { colleague: admit_as([:engineer, :admin], by, given, edit tx) }
  }
}

pub check Admin { pub colleague: Colleague }

pub Admin is verbs.Caller<Text> {
  checks = ["colleague", "not quality", "not engineer"]

  fn admit(take by: SignedIn<Text>, given: InIntegrator, edit tx: Tx) -> Admin {
    Admin { colleague: admit_as([:admin], by, given, edit tx) }
  }
}

fn admit_as(roles: [Role], by: SignedIn<Text>, given: InIntegrator, edit tx: Tx) -> Colleague {
  (integrator, membership) = People.admit_in(edit tx, by.owner(), given.integrator)
  if not roles.has(membership.role) { fail error.forbidden() }
  Colleague { integrator }
}

// ## Integrators and their people

pub type Integrators {}

Integrators is tables.OfTenant {
  name = "integrator"
  tenant_column = "id"
}

// This allows an `Id<Integrators>`, which a change needs if it replies with the row's text.
pub Integrators is row_ids.Table {
  fn column() -> row_ids.Column { Integrators.whole().ids_in("id") }
}

// The operator gets no role in it, and so can't see its data.
pub fn new_integrator(
  operator: Staff<Text>,
  edit tx: Tx,
  admin_id: Str,
) -> sql.Writable<Integrators> {
  admin = http.owner_for(operator, admin_id)
  Integrators.writable(owned.create_tenant(edit tx, admin, Role.admin.name))
}

pub fn is_account(edit tx: Tx, id: Str) -> Bool {
  tx.one<Text>("select id from {members_sql.member_names()} where id = {id}") is not none
}

pub fn integrators_of(caller: SignedIn<Text>) -> sql.Rows<Integrators> {
  Integrators.readable_in(People.tenants_of(caller.owner()))
}

pub fn Admin.people(self) -> sql.Writable<People> { People.writable(@colleague.integrator) }

pub data Person is Json, Row { id: Text, name: Text, role: Role }

pub fn Admin.named_people(self) -> sql.Rows<Person> {
  """
    select account.id, account.name, seat.role
    from {@people()} seat join {members_sql.member_names()} account on account.id = seat.who
    """
}

// ## Models

pub type Models {}

// A model never changes, so the violations that were stored for its poses stay true.
Models is tables.OfTenant {
  name = "model"
  tenant_column = "integrator"
  fixed = ["joints", "tables"]
}

pub Models is row_ids.Table {
  Key = Uuid
  fn column() -> row_ids.Column { Models.whole().ids_in("id") }
}

pub fn Colleague.models(self) -> sql.Rows<Models> { Models.readable(@integrator) }
pub fn Engineer.models(self) -> sql.Writable<Models> { Models.writable(@colleague.integrator) }
