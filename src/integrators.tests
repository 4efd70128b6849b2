import keys
import tasks
import server/scenarios { day, kill, start, wait }
import ./scenes { add_firm, logged_in, signed_up, with_server }

with scenarios, Keys, keys.KeyChecks = scenes.database_password()

test "only the operator adds an integrator, and gets no role in it" {
  with_server(() => {
    (acme, operator) = (add_firm("acme"), logged_in("operator"))
    body = json.object().put("name", "bolt").put("admin_id", acme.admin_id).finish()
    expect acme.admin.post("/integrators", body).status() == 403
    expect operator.post("/integrators", body.replace("bolt", "acme")).status() == 409
    expect operator.post("/integrators", `{"name":"bolt","admin_id":"nobody"}`).status() == 400

    expect acme.admin.get("/integrators").text_at("items.0.name") == "acme"
    expect operator.get("/integrators").int_at("items.size") == 0
    expect operator.get("{acme.path}/people").status() == 404
  })
}

test "an admin adds, promotes and removes people" {
  with_server(() => {
    acme = add_firm("acme")
    (eve, people) = (acme.hire("eve", "engineer"), "{acme.path}/people")
    expect eve.client.put("{people}/{eve.id}", `{"role":"admin"}`).status() == 403
    expect acme.admin.put("{people}/nobody", `{"role":"admin"}`).status() == 404
    expect acme.admin.put("{people}/{signed_up("sam").id}", `{"role":"admin"}`).status() == 404
    expect acme.admin.put("{people}/{eve.id}", `{"role":"admin"}`).status() == 204

    listed = eve.client.get(people)
    expect listed.text_at("items.1.name") == "eve" and listed.text_at("items.1.role") == "admin"
    expect acme.admin.delete("{people}/{eve.id}").status() == 204
    expect eve.client.get(people).status() == 404
  })
}

test "an integrator keeps an admin, even if two leave at once" {
  with_server(() => {
    acme = add_firm("acme")
    own_seat = "{acme.path}/people/{acme.admin_id}"
    expect acme.admin.put(own_seat, `{"role":"quality"}`).text_at("code") == "last_admin"

    bo = acme.hire("bo", "admin")
    leavers = [(acme.admin, own_seat), (bo.client, "{acme.path}/people/{bo.id}")]
    statuses = tasks.map_index(2, i => leavers[i].0.delete(leavers[i].1).status())
    expect statuses.sorted() == [204, 409]
  })
}

test "an invitation lets in one newcomer, even if two try at once" {
  with_server(() => {
    acme = add_firm("acme")
    (code, newcomers) = (acme.invite(acme.admin, "quality"), [signed_up("ann"), signed_up("bo")])
    expect acme.admin.post("/join", code).status() == 409
    statuses = tasks.map_index(2, i => newcomers[i].client.post("/join", code).status())
    expect statuses.sorted() == [201, 404]
    expect acme.admin.get("{acme.path}/people").int_at("items.size") == 2
  })
}

test "an invitation ends when its sender is no longer an admin, or after a week" {
  with_server(() => {
    acme = add_firm("acme")
    (bo, cy, ann) = (acme.hire("bo", "admin"), acme.hire("cy", "admin"), signed_up("ann").client)
    codes = [bo.client, cy.client, acme.admin].map(admin => acme.invite(admin, "admin"))
    expect acme.admin.put("{acme.path}/people/{bo.id}", `{"role":"engineer"}`).status() == 204
    expect acme.admin.delete("{acme.path}/people/{cy.id}").status() == 204
    for code in codes[..2] { expect ann.post("/join", code).status() == 404 }

    kill()
    wait(day * 7)
    start([])
    expect ann.post("/join", codes[2]).status() == 404
  })
}
