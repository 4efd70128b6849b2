// The operator adds integrators, and each one's admins say who works there.
import error
import json { Json }
import sql { Row }
import server/db { Page, Tx }
import server/http { Created, SignedIn, Staff }
import server/owned
import server/row
import server/row_ids { Id }
import server/verbs { Verbs }
import ./access { Admin, Integrators, Person, Role }
import ./names { Name }
import ./refusals { invalid }

pub fn add_routes(edit router: http.Router<Text>) {
  router.change("POST /integrators", add_integrator)
  router.read("GET /integrators", list_integrators)
  router.query("GET /integrators/:integrator/people", list_people)
  router.change("PUT /integrators/:integrator/people/:id", set_role)
  router.change("DELETE /integrators/:integrator/people/:id", remove_person)
}

data NewIntegrator is Json { name: Name, admin_id: Text }
data Integrator is Json, Row { id: Id<Integrators>, name: Text }

fn add_integrator(operator: Staff<Text>, edit tx: Tx, new: NewIntegrator) -> Created<Integrator> {
  if not access.is_account(edit tx, new.admin_id) {
    fail invalid("admin_id", "isn't an account's id")
  }

  integrators = access.new_integrator(operator, edit tx, new.admin_id)
  Created(
    row.required(
      tx.execute_one<Integrator>("insert into {integrators} (name) values ({new.name}) returning *")
    )
  )
}

fn list_integrators(caller: SignedIn<Text>, paging: owned.Wanted<100>) -> Page<Integrator> {
  db.page<Integrator>(access.integrators_of(caller), "id", paging.page())
}

fn list_people(admin: Admin, edit tx: Tx, paging: owned.Wanted<100>) -> Page<Person> {
  tx.page<Person>(admin.named_people(), "name, id", paging.page())
}

data NewRole is Json { role: Role }

// People are added by their account's id, since anyone could open an account under their name.
fn set_role(admin: Admin, edit tx: Tx, id: Str, new: NewRole) {
  if not access.is_account(edit tx, id) { fail error.not_found() }
  tx.execute("""
    insert into {admin.people()} (who, role) values ({id}, {new.role})
    on conflict (tenant, who) do update set role = excluded.role
    """)
  keep_an_admin(admin, edit tx)
}

fn remove_person(admin: Admin, edit tx: Tx, id: Str) {
  tx.must_change("delete from {admin.people()} where who = {id}")
  keep_an_admin(admin, edit tx)
}

// The integrator is locked, so two admins can't each leave it to the other.
fn keep_an_admin(admin: Admin, edit tx: Tx) {
  if tx.one<Text>("select who from {admin.people()} where role = {Role.admin} limit 1") is none {
    fail error.conflict("an integrator has to keep an admin", code: "last_admin")
  }
}
