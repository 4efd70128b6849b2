import keys
import tasks
import server/scenarios { wait }
import ./scenes { Station, Taught, add_station, clean_at, flagged_at, with_server }

with scenarios, Keys, keys.KeyChecks = scenes.database_password()

// Its violations' statuses have to agree.
fn is_superseded(station: Station, id: Str) -> Bool {
  pose = station.get("poses/{id}")
  superseded = pose.json_at("superseded") == "true"
  for i in 0..pose.int_at("violations.size") {
    expect pose.text_at("violations.{i}.status") == if superseded { "superseded" } else { "open" }
  }

  superseded
}

test "a later teaching supersedes a pose, whichever arrives first" {
  with_server(() => {
    weld = add_station("acme")
    early_fix = if each(false, true) { some(weld.teach(clean_at("10:00"))) } else { none }
    a = weld.teach(flagged_at("09:00"))
    expect is_superseded(weld, a) == (early_fix is not none)

    fix = early_fix else weld.teach(clean_at("10:00"))
    expect is_superseded(weld, a) and not is_superseded(weld, fix)
    pose = weld.get("poses/{a}")
    expect pose.json_at("flagged") == "true" and pose.int_at("margin") == 2_500
    current = weld.find("poses", "superseded = false")
    expect current.int_at("total") == 1 and current.text_at("items.0.id") == fix
    expect weld.find("violations", `status = "open"`).int_at("total") == 0
    expect weld.find("violations", "").int_at("total") == 1
  })
}

test "only a later teaching of its own point supersedes a pose" {
  with_server(() => {
    weld = add_station("acme")
    a = weld.teach(flagged_at("09:00"))
    other_cell = weld.in_new_cell("Volt", "weld-2")
    other_model = weld.with_new_model("arm-7")
    for (station, pose) in [
      (other_cell, clean_at("10:00")),
      (other_model, clean_at("10:00")),
      (add_station("bolt"), clean_at("10:00")),
      (weld, Taught { ..clean_at("10:00"), label: "door/p1" }),
      (weld, Taught { ..clean_at("10:00"), label: none }),
      (weld, clean_at("09:00")),
      (weld, Taught { at: "2099-01-01T00:00:00Z", wrist: 89_000 }),
    ] {
      _ = station.teach(pose)
      expect not is_superseded(weld, a)
    }

    // A teaching in the future doesn't hide one that has come.
    _ = weld.teach(clean_at("10:00"))
    expect is_superseded(weld, a)
  })
}

test "a pose from a controller whose clock was reset is superseded as it arrives" {
  with_server(() => {
    weld = add_station("acme")
    _ = weld.teach(Taught { at: none, wrist: 0 })
    _ = weld.teach(Taught { at: "1970-01-01T00:00:10Z" })
    expect weld.find("violations", `status = "open"`).int_at("total") == 0
    expect weld.find("violations", `status = "superseded"`).int_at("total") == 1
    expect weld.find("poses", "flagged").int_at("total") == 1
  })
}

test "a pose with no label is a point by itself" {
  with_server(() => {
    weld = add_station("acme")
    poses = ["09:00", "10:00"].map(time => weld.teach(Taught { ..flagged_at(time), label: none }))
    expect poses.all(pose => not is_superseded(weld, pose))
  })
}

test "a teaching in the future supersedes once its time comes" {
  with_server(() => {
    weld = add_station("acme")
    poses =
      ["09:00", "09:10", "09:20"].map(time => weld.teach(Taught { at: "2027-03-01T{time}:00Z" }))
    for expected in [[false, false, false], [true, false, false], [true, true, false]] {
      expect poses.map(pose => is_superseded(weld, pose)) == expected
      wait(10m)
    }
  })
}

test "teachings of a point that arrive at once leave just the latest" {
  with_server(() => {
    weld = add_station("acme")
    times = ["10:00", "11:00", "09:00"]
    poses = simulate(only: [], () => tasks.map_index(3, i => weld.teach(flagged_at(times[i]))))
    expect poses.map(pose => is_superseded(weld, pose)) == [true, false, true]
  })
}

test "a retry isn't a new teaching" {
  with_server(() => {
    weld = add_station("acme")
    body = Taught { at: none }.body(weld.model)
    receipt = weld.post_under("P1", body)
    wait(1s)
    _ = weld.teach(Taught { at: none, wrist: 89_000 })
    wait(1s)
    expect weld.post_under("P1", body).body == receipt.body
    expect is_superseded(weld, receipt.text_at("id"))
  })
}

test "a pose that's taught again under its old idempotency key is taken for a retry" {
  with_server(() => {
    weld = add_station("acme")
    (bad, good) = (Taught { at: none }, Taught { at: none, wrist: 0 })
    replies = [("1", copy bad), ("2", good), ("1", bad)].map(((key, pose)) => {
      wait(1s)
      weld.post_under(key, pose.body(weld.model))
    })

    expect replies.all(reply => reply.status() == 201) and replies[2].body == replies[0].body
    expect weld.get("poses").int_at("total") == 2
    expect weld.find("violations", `status = "open"`).int_at("total") == 0
  })
}
