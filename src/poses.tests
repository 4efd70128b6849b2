import keys
import tasks
import server/scenarios { anonymous }
import ./scenes { Taught, add_firm, add_station, has_rows, pose_json, with_server }

with scenarios, Keys, keys.KeyChecks = scenes.database_password()

test "a pose is flagged only past the limit that its own angles give" {
  with_server(() => {
    weld = add_station("acme")
    for (elbow, wrist, margin) in [
      (0, 90_001, 0),
      (45_000, 90_000, 0),
      (45_000, 90_001, 1),
      (1, 120_000, 1),
    ] {
      reply = weld.submit(elbow, wrist)
      expect reply.status() == 201 and reply.int_at("margin") == margin
      expect reply.json_at("flagged") == "{margin > 0}"
    }
  })
}

test "a pose is kept with its angles and each violation" {
  with_server(() => {
    weld = add_station("acme")
    id = weld.teach(Taught {
      label: "P7",
      at: "2027-02-01T10:00:00Z",
      elbow: 150_500,
      wrist: -31_000,
    })

    pose = weld.get("poses/{id}")
    expect ["model", "cell", "customer", "label"].map(name => pose.text_at(name))
      == ["arm-6", "weld-1", "Volt", "P7"]
    expect pose.text_at("recorded_at").starts_with("2027-02-01T10:00:00")
    expect pose.int_at("angles.wrist") == -31_000 and pose.int_at("margin") == 1_000
    expect pose.json_at("violations.0")
      == `{"joint":"wrist","angle":-31000,"lower":-30000,"upper":60000,"margin":1000,"status":"open"}`
    expect pose.json_at("violations.1")
      == `{"joint":"elbow","angle":150500,"lower":0,"upper":150000,"margin":500,"status":"open"}`
    expect weld.firm.admin.delete("{weld.firm.path}/models/{weld.model}").status() == 409
  })
}

test "a bad pose is refused, and nothing is kept" {
  with_server(() => {
    weld = add_station("acme")
    others_model = add_firm("bolt").add_model("arm-6")
    for (good, bad, field) in [
      (`"shoulder":0,`, "", "angles.shoulder"),
      (`"shoulder":0`, `"shoulder":0,"hand":0`, "angles.hand"),
      (`"shoulder":0`, `"shoulder":0,"shoulder":1`, "angles.shoulder"),
      (`"shoulder":0`, `"shoulder":-1000000001`, "angles.shoulder"),
      (`"angles"`, `"recorded_at":"9999-12-31T23:00:00-01:00","angles"`, "recorded_at"),
      (`"angles"`, `"recorded_at":"0000-01-01T00:00:00+23:00","angles"`, "recorded_at"),
      (weld.model[..], others_model[..], "model_id"),
    ] {
      reply = weld.post(pose_json(weld.model, 0, 0).replace(good, bad))
      expect reply.status() == 400 and reply.text_at("field") == field
    }

    expect has_rows(poses: 0, violations: 0)
  })
}

test "a key only submits poses, until it's revoked" {
  with_server(() => {
    weld = add_station("acme")
    expect weld.firm.admin.post("/poses", pose_json(weld.model, 0, 0)).status() == 401
    expect anonymous().post("/poses", pose_json(weld.model, 0, 0)).status() == 401
    expect weld.controller.client.get("{weld.firm.path}/models").status() == 401
    expect weld.controller.client.post("/join", weld.firm.invite(weld.firm.admin, "admin")).status()
      == 401

    expect weld.submit(0, 0).status() == 201
    expect weld.revoke_key().status() == 204
    expect weld.submit(0, 0).status() == 401
  })
}

test "a pose that races its key's revocation is kept or refused, and none comes after it" {
  with_server(() => {
    weld = add_station("acme")
    outcomes = simulate(only: [], () => tasks.map_index(2, i => {
      if i == 0 { return weld.submit(-1, 0).status() }
      expect weld.revoke_key().status() == 204
      weld.get("poses").int_at("total")
    }))

    (status, kept) = (outcomes[0], outcomes[1])
    expect (status, kept) is (201, 1) | (401, 0)
    expect has_rows(poses: kept, violations: kept)
  })
}

test "a pose that races its model's deletion either keeps the model or is refused" {
  with_server(() => {
    weld = add_station("acme")
    statuses = simulate(only: [], () => tasks.map_index(2, i => {
      reply = if i == 0 {
        weld.submit(-1, 0)
      } else {
        weld.firm.admin.delete("{weld.firm.path}/models/{weld.model}")
      }

      reply.status()
    }))

    expect statuses is [201, 409] | [400, 204]
    kept = if statuses[0] == 201 { 1 } else { 0 }
    expect has_rows(poses: kept, violations: kept)
  })
}
