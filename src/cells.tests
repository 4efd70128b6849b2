import keys
import server/scenarios { as_user }
import ./scenes { add_firm, add_station, key_json, pose_json, with_server }

with scenarios, Keys, keys.KeyChecks = scenes.database_password()

test "a cell's name is unique for its customer" {
  with_server(() => {
    acme = add_firm("acme")
    (cells, quinn) = ("{acme.path}/cells", acme.hire("quinn", "quality").client)
    (_, second) = (acme.add_cell("Volt", "weld"), acme.add_cell("Amp", "weld"))
    taken = `{"customer":"Volt","name":"weld"}`
    expect quinn.post(cells, taken).status() == 403
    expect acme.admin.post(cells, taken).status() == 409
    expect acme.admin.put("{cells}/{second}", taken).status() == 409
    expect acme.admin.put("{cells}/{second}", taken.replace("weld", "glue")).status() == 204
    expect quinn.get(cells).text_at("items.0.name") == "glue"
  })
}

test "a key takes an engineer's password, and is shown once" {
  with_server(() => {
    acme = add_firm("acme")
    (eve, quinn) = (acme.hire("eve", "engineer"), acme.hire("quinn", "quality").client)
    path = "{acme.path}/cells/{acme.add_cell("Volt", "weld")}/keys"
    expect quinn.post(path, key_json(quinn)).status() == 403
    expect eve.client.post(path, key_json(quinn)).status() == 403

    made = eve.client.post(path, key_json(eve.client))
    listed = acme.admin.get(path)
    expect made.status() == 201 and listed.text_at("items.0.creator_id") == eve.id
    expect not listed.contains(made.text_at("key"))
    expect acme.admin.delete("{path}/{made.text_at("id")}").status() == 204
    expect acme.admin.get(path).int_at("items.size") == 0
  })
}

test "nobody manages the keys of another integrator's cell" {
  with_server(() => {
    (acme, bolt) = (add_firm("acme"), add_firm("bolt"))
    path = "/cells/{acme.add_cell("Volt", "weld")}/keys"
    id = acme.admin.post(acme.path + path, key_json(acme.admin)).text_at("id")
    for prefix in [acme.path, bolt.path] {
      expect bolt.admin.post(prefix + path, key_json(bolt.admin)).status() == 404
      expect bolt.admin.get(prefix + path).status() == 404
      expect bolt.admin.delete("{prefix}{path}/{id}").status() == 404
    }

    own_cell = "{bolt.path}/cells/{bolt.add_cell("Volt", "weld")}"
    expect bolt.admin.delete("{own_cell}/keys/{id}").status() == 404
    expect acme.admin.get(acme.path + path).int_at("items.size") == 1
  })
}

test "a key outlasts its maker, and is only revoked through its own cell" {
  with_server(() => {
    acme = add_firm("acme")
    (eve, model) = (acme.hire("eve", "engineer"), acme.add_model("arm"))
    (weld, glue) = (acme.add_cell("Volt", "weld"), acme.add_cell("Volt", "glue"))
    made = eve.client.post("{acme.path}/cells/{weld}/keys", key_json(eve.client))
    controller = as_user("weld").with_header("authorization", "Bearer {made.text_at("key")}")
    expect acme.admin.delete("{acme.path}/people/{eve.id}").status() == 204
    expect acme.admin.delete("{acme.path}/cells/{glue}/keys/{made.text_at("id")}").status() == 404

    pose = controller.post("/poses", pose_json(model, 0, 0)).text_at("id")
    expect acme.admin.get("{acme.path}/poses/{pose}").text_at("cell_id") == weld
  })
}

test "revoking a key under the wrong cell, or again, gets 404" {
  with_server(() => {
    acme = add_firm("acme")
    (one, two) = (acme.add_controller("Volt", "weld-1"), acme.add_controller("Volt", "weld-2"))
    model = acme.add_model("arm-6")
    expect acme.admin.delete("{acme.keys_of(one)}/{two.key_id()}").status() == 404
    for cell in [one, two] {
      expect acme.admin.get(acme.keys_of(cell)).text_at("items.0.id") == cell.key_id()
      expect cell.submit(model, 45_000, 92_500).status() == 201
    }

    expect acme.admin.delete(two.key_path).status() == 204
    expect two.submit(model, 45_000, 92_500).status() == 401
    expect acme.admin.delete(two.key_path).status() == 404
    expect one.submit(model, 45_000, 92_500).status() == 201
  })
}

test "a revocation only succeeds again under its own idempotency key" {
  with_server(() => {
    weld = add_station("acme")
    (admin, path) = (weld.firm.admin, weld.controller.key_path)
    for (key, status) in [("R1", 204), ("R1", 204), ("R2", 404)] {
      expect admin.with_header("idempotency-key", key).delete(path).status() == status
    }

    expect admin.delete(path).status() == 404
    expect weld.submit(45_000, 0).status() == 401
  })
}

test "another integrator's key is refused just as an unknown one is" {
  with_server(() => {
    (acme, bolt) = (add_firm("acme"), add_firm("bolt"))
    (ours, theirs) = (acme.add_controller("Volt", "weld-1"), bolt.add_controller("Amp", "weld-1"))
    refusal = acme.admin.delete("{acme.keys_of(ours)}/{theirs.key_id()}")
    unknown = acme.admin.delete("{acme.keys_of(ours)}/nope")
    expect refusal.status() == 404 and unknown.status() == 404 and refusal.body == unknown.body
    expect acme.admin.delete("{acme.keys_of(ours)}/%00").text_at("code") == "odd_path"
    expect theirs.submit(bolt.add_model("arm-6"), 45_000, 92_500).status() == 201
  })
}

test "renaming a cell renames it in its earlier poses, and no other cell" {
  with_server(() => {
    acme = add_firm("acme")
    (weld, glue) = (acme.add_controller("Volt", "weld"), acme.add_controller("Volt", "glue"))
    model = acme.add_model("arm")
    _ = weld.submit(model, -2, 0)
    _ = glue.submit(model, -1, 0)
    renamed = `{"customer":"Amp","name":"pack"}`
    expect acme.admin.put("{acme.path}/cells/{weld.cell_id}", renamed).status() == 204
    for list in ["poses", "violations"] {
      page = acme.admin.get("{acme.path}/{list}?sort=-margin")
      names = ["0.customer", "0.cell", "1.customer", "1.cell"].map(at => page.text_at("items.{at}"))
      expect names == ["Amp", "pack", "Volt", "glue"]
    }
  })
}
