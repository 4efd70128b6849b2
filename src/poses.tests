import keys
import sha256
import tasks
import server/scenarios { anonymous, day, kill, start, wait }
import server/test_db
import ./scenes { Taught, add_firm, add_station, pose_json, with_server }

with scenarios, Keys, keys.KeyChecks = scenes.database_password()

fn has_rows(poses: Int, violations: Int) -> Bool {
  test_db.rows("select id from pose").size == poses
    and test_db.rows("select joint from violation").size == violations
}

test "a pose is flagged only past the limit that its own angles give" {
  with_server(() => {
    weld = add_station("acme")
    for (elbow, wrist, margin) in [
      (0, 90_001, 0),
      (45_000, 90_000, 0),
      (45_000, 90_001, 1),
      (1, 120_000, 1),
    ] {
      reply = weld.submit(elbow, wrist)
      expect reply.status() == 201 and reply.int_at("margin") == margin
      expect reply.json_at("flagged") == "{margin > 0}"
    }
  })
}

test "a pose is kept with its angles and each violation" {
  with_server(() => {
    weld = add_station("acme")
    id = weld.teach(Taught {
      label: "P7",
      at: "2027-02-01T10:00:00Z",
      elbow: 150_500,
      wrist: -31_000,
    })

    pose = weld.get("poses/{id}")
    expect ["model", "cell", "customer", "label"].map(name => pose.text_at(name))
      == ["arm-6", "weld-1", "Volt", "P7"]
    expect pose.text_at("recorded_at").starts_with("2027-02-01T10:00:00")
    expect pose.int_at("angles.wrist") == -31_000 and pose.int_at("margin") == 1_000
    expect pose.json_at("violations.0")
      == `{"joint":"wrist","angle":-31000,"lower":-30000,"upper":60000,"margin":1000,"status":"open"}`
    expect pose.json_at("violations.1")
      == `{"joint":"elbow","angle":150500,"lower":0,"upper":150000,"margin":500,"status":"open"}`
    expect weld.firm.admin.delete("{weld.firm.path}/models/{weld.model}").status() == 409
  })
}

test "a bad pose is refused, and nothing is kept" {
  with_server(() => {
    weld = add_station("acme")
    others_model = add_firm("bolt").add_model("arm-6")
    for (good, bad, field) in [
      (`"shoulder":0,`, "", "angles.shoulder"),
      (`"shoulder":0`, `"shoulder":0,"hand":0`, "angles.hand"),
      (`"shoulder":0`, `"shoulder":0,"shoulder":1`, "angles.shoulder"),
      (`"shoulder":0`, `"shoulder":-1000000001`, "angles.shoulder"),
      (`"angles"`, `"recorded_at":"9999-12-31T23:00:00-01:00","angles"`, "recorded_at"),
      (`"angles"`, `"recorded_at":"0000-01-01T00:00:00+23:00","angles"`, "recorded_at"),
      (weld.model[..], others_model[..], "model_id"),
    ] {
      reply = weld.post(pose_json(weld.model, 0, 0).replace(good, bad))
      expect reply.status() == 400 and reply.text_at("field") == field
    }

    expect has_rows(poses: 0, violations: 0)
  })
}

test "a key only submits poses, until it's revoked" {
  with_server(() => {
    weld = add_station("acme")
    expect weld.firm.admin.post("/poses", pose_json(weld.model, 0, 0)).status() == 401
    expect anonymous().post("/poses", pose_json(weld.model, 0, 0)).status() == 401
    expect weld.controller.client.get("{weld.firm.path}/models").status() == 401
    expect weld.controller.client.post("/join", weld.firm.invite(weld.firm.admin, "admin")).status()
      == 401

    expect weld.submit(0, 0).status() == 201
    expect weld.revoke_key().status() == 204
    expect weld.submit(0, 0).status() == 401
  })
}

test "a pose that races its key's revocation is kept or refused, and none comes after it" {
  with_server(() => {
    weld = add_station("acme")
    outcomes = simulate(only: [], () => tasks.map_index(2, i => {
      if i == 0 { return weld.submit(-1, 0).status() }
      expect weld.revoke_key().status() == 204
      weld.get("poses").int_at("total")
    }))

    (status, kept) = (outcomes[0], outcomes[1])
    expect (status, kept) is (201, 1) | (401, 0)
    expect has_rows(poses: kept, violations: kept)
  })
}

test "a pose that races its model's deletion either keeps the model or is refused" {
  with_server(() => {
    weld = add_station("acme")
    statuses = simulate(only: [], () => tasks.map_index(2, i => {
      reply = if i == 0 {
        weld.submit(-1, 0)
      } else {
        weld.firm.admin.delete("{weld.firm.path}/models/{weld.model}")
      }

      reply.status()
    }))

    expect statuses is [201, 409] | [400, 204]
    kept = if statuses[0] == 201 { 1 } else { 0 }
    expect has_rows(poses: kept, violations: kept)
  })
}

test "a retry doesn't record a pose twice, whatever fails" {
  set_time_limit(5m)
  with_server(() => {
    weld = add_station("acme")
    body = pose_json(weld.model, -1, 130_000)
    _ = simulate(() => weld.post_under("P7", body))
    expect weld.post_under("P7", body).int_at("violations.size") == 2
    expect has_rows(poses: 1, violations: 2)
  })
}

test "controllers submit at the same time, and twins are recorded once" {
  with_server(() => {
    weld = add_station("acme")
    stations = [copy weld, weld.in_new_cell("Volt", "glue")]
    statuses = tasks.map_index(8, i => {
      stations[i % 2].post_under("P{i / 4}", pose_json(weld.model, -1, 0)).status()
    })

    expect statuses.all(status => status == 201)
    expect has_rows(poses: 4, violations: 4)
  })
}

test "a retry isn't recorded again after the cell's key is replaced, or after a long outage" {
  with_server(() => {
    weld = add_station("acme")
    body = pose_json(weld.model, -1, 130_000)
    receipt = weld.post_under("P7", body)
    expect weld.revoke_key().status() == 204
    expect weld.post_under("P7", body).status() == 401

    renewed = weld.with_new_key()
    expect renewed.post_under("P7", body).body == receipt.body
    kill()
    wait(day * 3)
    start([])
    expect renewed.post_under("P7", body).body == receipt.body
    expect has_rows(poses: 1, violations: 2)
  })
}

test "a retry is recorded once if it races its first try under another of the cell's keys" {
  with_server(() => {
    weld = add_station("acme")
    stations = [weld.with_new_key(), weld]
    ids = simulate(only: [], () => tasks.map_index(2, i => {
      stations[i].post_under("P7", pose_json(weld.model, -1, 130_000)).text_at("id")
    }))

    expect ids[0] == ids[1] and has_rows(poses: 1, violations: 2)
  })
}

test "a pose that isn't a retry is never taken for one" {
  with_server(() => {
    weld = add_station("acme")
    (body, other) = (pose_json(weld.model, -1, 0), pose_json(weld.model, -2, 0))
    replies = [
      weld.post(body),
      weld.post(body),
      weld.post_under("", body),
      weld.post_under("", body),
      weld.post_under("P7", body),
      weld.post_under("P8", body),
      weld.with_new_key().post_under("P7", other),
      weld.in_new_cell("Volt", "glue").post_under("P7", body),
    ]
    expect replies.all(reply => reply.status() == 201)
    expect weld.post_under("P7", other).text_at("code") == "key_reused"
    expect weld.post_under(" ", body).text_at("code") == "odd_key"
    expect has_rows(poses: 8, violations: 8)
  })
}

test "a retry gets the first reply, whatever order it lists its angles in" {
  with_server(() => {
    weld = add_station("acme")
    body = pose_json(weld.model, -1, 0)
    receipt = weld.post_under("P7", body)
    reordered = body.replace(`"elbow":-1,"wrist":0`, `"wrist":0,"elbow":-1`)
    retrier = each(weld, weld.with_new_key())
    expect reordered != body and retrier.post_under("P7", reordered).body == receipt.body
    expect has_rows(poses: 1, violations: 1)
  })
}

// Changing what's hashed would make each stored pose's retry a new pose.
test "a retry finds a pose whose hash was stored by this build or an earlier one" {
  with_server(() => {
    weld = add_station("acme")
    body = pose_json(weld.model, -1, 0)
    receipt = weld.post(body)
    sorted = body.replace(`"shoulder":0,"elbow":-1`, `"elbow":-1,"shoulder":0`)
    hash = sha256.sha256(`"P7"` + each(sorted, body))
    with db.Pool = db.new_pool(), db.Db = test_db.of_scene() {
      db.transaction(tx => tx.must_change("update pose set request_hash = {hash}"))
    }

    expect weld.post_under("P7", body).body == receipt.body
    expect has_rows(poses: 1, violations: 1)
  })
}
