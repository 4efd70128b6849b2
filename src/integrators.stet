// The operator adds integrators, and each one's admins say who works there.
import error
import json { Json }
import sql { Row }
import server/auth
import server/db { Page, Tx }
import server/http { Created, SignedIn, Staff }
import server/owned
import server/row
import server/row_ids { Id }
import server/verbs { Verbs }
import ./access { Admin, Integrators, Person, Role }
import ./names { Name }

pub fn add_routes(edit router: http.Router<Text>) {
  router.change("POST /integrators", add_integrator)
  router.read("GET /integrators", list_integrators)
  router.query("GET /integrators/:integrator/people", list_people)
  router.change("PUT /integrators/:integrator/people/:id", set_role)
  router.change("DELETE /integrators/:integrator/people/:id", remove_person)

  // A code is never stored, so a retry can't be sent the same one. It gets a new one.
  router.change("POST /integrators/:integrator/invitations", invite, key: :ignored)
  router.with(http.Options { sensitive: true }, group => group.change("POST /join", join))
}

data NewIntegrator is Json { name: Name, admin_id: Text }
data Integrator is Json, Row { id: Id<Integrators>, name: Text }

fn add_integrator(operator: Staff<Text>, edit tx: Tx, new: NewIntegrator) -> Created<Integrator> {
  integrators = access.new_integrator(operator, edit tx, new.admin_id)
  Created(
    row.required(
      tx.execute_one<Integrator>("insert into {integrators} (name) values ({new.name}) returning *")
    )
  )
}

fn list_integrators(caller: SignedIn<Text>, paging: owned.Wanted<100>) -> Page<Integrator> {
  db.page<Integrator>(access.integrators_of(caller), "id", paging.page())
}

fn list_people(admin: Admin, edit tx: Tx, paging: owned.Wanted<100>) -> Page<Person> {
  tx.page<Person>(admin.named_people(), "name, id", paging.page())
}

data NewRole is Json { role: Role }

const invitation_lifetime = 168h

// Only the code's hash is stored, so it's shown once.
fn invite(admin: Admin, edit tx: Tx, new: NewRole) -> http.Response {
  code = auth.new_token()
  tx.execute("delete from {admin.invitations()} where expires_at <= now()")
  tx.must_change("""
    insert into {admin.invitations()} (code_hash, sender, role, expires_at)
    values ({code.hash}, {admin.id}, {new.role}, now() + {invitation_lifetime})
    """)
  http.json_with_token(201, "code", code)
}

data Invitation is Json { code: Text }

fn join(caller: SignedIn<Text>, edit tx: Tx, invitation: Invitation) -> Created<Integrator> {
  joined = access.accept_invitation(caller, edit tx, invitation.code)
  Created(row.required(tx.one<Integrator>("select * from {joined}")))
}

fn set_role(admin: Admin, edit tx: Tx, id: Str, new: NewRole) {
  tx.must_change("update {admin.people()} set role = {new.role} where who = {id}")
  keep_an_admin(admin, edit tx)
}

fn remove_person(admin: Admin, edit tx: Tx, id: Str) {
  tx.must_change("delete from {admin.people()} where who = {id}")
  keep_an_admin(admin, edit tx)
}

// The integrator is locked, so two admins can't each leave it to the other.
fn keep_an_admin(admin: Admin, edit tx: Tx) {
  if tx.one<Text>("select who from {admin.people()} where role = {Role.admin} limit 1") is none {
    fail error.conflict("an integrator has to keep an admin", code: "last_admin")
  }
}
