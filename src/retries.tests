import keys
import tasks
import server/scenarios { day, kill, start, wait }
import server/test_db
import ./scenes { add_station, has_rows, pose_json, with_server }

with scenarios, Keys, keys.KeyChecks = scenes.database_password()

test "a retry doesn't record a pose twice, whatever fails" {
  set_time_limit(5m)
  with_server(() => {
    weld = add_station("acme")
    body = pose_json(weld.model, -1, 130_000)
    _ = simulate(() => weld.post_under("P7", body))
    expect weld.post_under("P7", body).int_at("violations.size") == 2
    expect has_rows(poses: 1, violations: 2)
  })
}

test "controllers submit at the same time, and twins are recorded once" {
  with_server(() => {
    weld = add_station("acme")
    stations = [copy weld, weld.in_new_cell("Volt", "glue")]
    statuses = tasks.map_index(8, i => {
      stations[i % 2].post_under("P{i / 4}", pose_json(weld.model, -1, 0)).status()
    })

    expect statuses.all(status => status == 201)
    expect has_rows(poses: 4, violations: 4)
  })
}

test "a retry isn't recorded again after the cell's key is replaced, or after a long outage" {
  with_server(() => {
    weld = add_station("acme")
    body = pose_json(weld.model, -1, 130_000)
    receipt = weld.post_under("P7", body)
    expect weld.revoke_key().status() == 204
    expect weld.post_under("P7", body).status() == 401

    renewed = weld.with_new_key()
    expect renewed.post_under("P7", body).body == receipt.body
    kill()
    wait(day * 3)
    start([])
    expect renewed.post_under("P7", body).body == receipt.body
    expect has_rows(poses: 1, violations: 2)
  })
}

test "a retry is recorded once if it races its first try under another of the cell's keys" {
  with_server(() => {
    weld = add_station("acme")
    stations = [weld.with_new_key(), weld]
    ids = simulate(only: [], () => tasks.map_index(2, i => {
      stations[i].post_under("P7", pose_json(weld.model, -1, 130_000)).text_at("id")
    }))

    expect ids[0] == ids[1] and has_rows(poses: 1, violations: 2)
  })
}

test "a pose that isn't a retry is never taken for one" {
  with_server(() => {
    weld = add_station("acme")
    (body, other) = (pose_json(weld.model, -1, 0), pose_json(weld.model, -2, 0))
    replies = [
      weld.post(body),
      weld.post(body),
      weld.post_under("", body),
      weld.post_under("", body),
      weld.post_under("P7", body),
      weld.post_under("P8", body),
      weld.with_new_key().post_under("P7", other),
      weld.in_new_cell("Volt", "glue").post_under("P7", body),
    ]
    expect replies.all(reply => reply.status() == 201)
    expect weld.post_under("P7", other).text_at("code") == "key_reused"
    expect weld.post_under(" ", body).text_at("code") == "odd_key"
    expect has_rows(poses: 8, violations: 8)
  })
}

test "a retry gets the first reply, whatever order it lists its angles in" {
  with_server(() => {
    weld = add_station("acme")
    body = pose_json(weld.model, -1, 0)
    receipt = weld.post_under("P7", body)
    reordered = body.replace(`"elbow":-1,"wrist":0`, `"wrist":0,"elbow":-1`)
    retrier = each(weld, weld.with_new_key())
    expect reordered != body and retrier.post_under("P7", reordered).body == receipt.body
    expect has_rows(poses: 1, violations: 1)
  })
}

// Changing what's hashed would make each stored pose's retry a new pose.
test "a retry finds a pose whose hash was stored by this build or an earlier one" {
  with_server(() => {
    weld = add_station("acme")
    body = pose_json(weld.model, -1, 0)
    receipt = weld.post(body)
    sorted = body.replace(`"shoulder":0,"elbow":-1`, `"elbow":-1,"shoulder":0`)
    hash = sha256.sha256(`"P7"` + each(sorted, body))
    with db.Pool = db.new_pool(), db.Db = test_db.of_scene() {
      db.transaction(tx => tx.must_change("update pose set request_hash = {hash}"))
    }

    expect weld.post_under("P7", body).body == receipt.body
    expect has_rows(poses: 1, violations: 1)
  })
}
