import codec
import keys
import sha256
import tasks
import server/scenarios
import server/test_db
import ./replies { page_field }
import ./scenes { Station, Taught, add_station, clean_at, decision_json, flagged_at, with_server }

with scenarios, Keys, keys.KeyChecks = scenes.database_password()

// The status of the pose's worst violation, and its waiver's maker and reason if they're shown.
fn standing(station: Station, pose: Str) -> Text {
  doc = json.parse(station.get("poses/{pose}").body)
  ["status", "waived_by", "waiver_reason"]
    .filter_map(name => doc.at("violations").item(0).at(name).opt_text())
    .join(", ")
}

fn stored_decisions() -> Int { test_db.rows("select id from decision").size }

test "a waiver covers its point at exactly those angles, now or later" {
  with_server(() => {
    weld = add_station("acme")
    ann = weld.firm.hire("ann", "engineer").client
    a = weld.teach(flagged_at("09:00"))
    made = weld.decide(ann, a, decision_json("waive"))
    expect made.status() == 201 and not made.text_at("id").is_empty()
    expect ["pose_id", "joint", "action", "reason", "by"].map(name => made.text_at(name))
      == [a, "wrist", "waive", "Cable rerouted", "ann"]
    expect made.text_at("at").starts_with("2027-03-01T09:0")
    expect standing(weld, a) == "waived, ann, Cable rerouted"

    b = weld.teach(flagged_at("10:00"))
    expect standing(weld, a) == "superseded" and not weld.get("poses/{a}").contains("waive")
    expect standing(weld, b) == "waived, ann, Cable rerouted"
    for pose in [a, b] {
      expect weld.get("poses/{pose}/decisions").json_at("items") == "[{made.body}]"
    }

    c = weld.teach(Taught { ..flagged_at("11:00"), elbow: 45_001 })
    expect standing(weld, c) == "open" and weld.get("poses/{c}").int_at("margin") == 2_501
    expect page_field<Text>(weld.get("poses/{c}/decisions"), "id") == []
    expect standing(weld, weld.teach(flagged_at("12:00"))) == "waived, ann, Cable rerouted"
  })
}

test "a waiver covers no other point, and no other joint" {
  with_server(() => {
    weld = add_station("acme")
    both = Taught { elbow: -10, wrist: 120_005 }
    (labelled, unlabelled) = (weld.teach(both), weld.teach(Taught { ..both, label: none }))
    for pose in [labelled, unlabelled] {
      expect weld.decide(weld.firm.admin, pose, decision_json("waive", joint: "elbow")).status()
        == 201
      expect standing(weld, pose).starts_with("waived")
      expect weld.get("poses/{pose}").text_at("violations.1.status") == "open"
    }

    other_cell = weld.in_new_cell("Volt", "weld-2")
    other_model = weld.with_new_model("arm-7")
    for station in [other_cell, other_model, add_station("bolt")] {
      expect standing(station, station.teach(both)) == "open"
    }

    for label in [some("door/p1"), none, some(unlabelled)] {
      expect standing(weld, weld.teach(Taught { ..both, label })) == "open"
    }

    // The elbow's violation is just the same, but another joint has moved.
    expect standing(weld, weld.teach(Taught { ..both, wrist: 0 })) == "open"
  })
}

test "the newest decision counts, even after its maker leaves" {
  with_server(() => {
    weld = add_station("acme")
    (ann, bob) = (weld.firm.hire("ann", "engineer"), weld.firm.hire("bob", "quality"))
    a = weld.teach(flagged_at("09:00"))
    expect weld.decide(bob.client, a, decision_json("reopen")).text_at("code") == "not_waived"
    expect weld.decide(ann.client, a, decision_json("waive")).status() == 201
    expect weld.decide(bob.client, a, decision_json("waive")).text_at("code") == "not_open"
    expect weld.decide(bob.client, a, decision_json("reopen", "It chafes")).status() == 201
    expect standing(weld, a) == "open"
      and page_field<Text>(weld.get("poses/{a}/decisions"), "by") == ["bob", "ann"]
    expect weld.decide(bob.client, a, decision_json("reopen")).status() == 409

    expect weld.decide(bob.client, a, decision_json("waive", "Sleeved")).status() == 201
    expect weld.firm.admin.delete("{weld.firm.path}/people/{bob.id}").status() == 204
    expect standing(weld, a) == "waived, bob, Sleeved"
    expect page_field<Text>(weld.get("poses/{a}/decisions"), "by") == ["bob", "bob", "ann"]
  })
}

test "a decision that's refused stores nothing" {
  with_server(() => {
    (weld, bolt) = (add_station("acme"), add_station("bolt"))
    (admin, a) = (weld.firm.admin, weld.teach(flagged_at("09:00")))
    for (body, field) in [
      (decision_json("waive", joint: "elbow"), "joint"),
      (decision_json("reopen", joint: "hand"), "joint"),
      (decision_json("waive", joint: "wrist\u{0}"), "joint"),
      (decision_json("waive", ""), "reason"),
      (decision_json("waive", "  "), "reason"),
      (decision_json("waive", "two\nlines"), "reason"),
      (decision_json("waive", "é".repeat(501)), "reason"),
      (decision_json("close"), "action"),
    ] {
      reply = weld.decide(admin, a, body)
      expect reply.status() == 400 and reply.text_at("field") == field
    }

    waive = decision_json("waive", "é".repeat(500))
    expect bolt.decide(bolt.firm.admin, a, waive).status() == 404
    expect weld.decide(weld.controller.client, a, waive).status() == 401
    expect bolt.get("poses/{a}/decisions").status() == 404
    expect weld.controller.client.get("{weld.firm.path}/poses/{a}/decisions").status() == 401
    fix = weld.teach(clean_at("10:00"))
    expect weld.decide(admin, fix, waive).status() == 400
    expect weld.decide(admin, a, waive).status() == 409
    expect page_field<Text>(weld.get("poses/{a}/decisions"), "id") == [] and stored_decisions() == 0

    // Once it's superseded, a waived violation can't be reopened either.
    b = weld.teach(flagged_at("11:00"))
    expect weld.decide(admin, b, waive).status() == 201
    _ = weld.teach(clean_at("12:00"))
    expect weld.decide(admin, b, decision_json("reopen")).status() == 409
    expect stored_decisions() == 1
  })
}

test "of ten people who waive a violation at once, one succeeds" {
  with_server(() => {
    weld = add_station("acme")
    people = List.filled_by(10, i => weld.firm.hire("person-{i}", "quality").client)
    a = weld.teach(flagged_at("09:00"))
    statuses = tasks.map_index(10, i => weld.decide(people[i], a, decision_json("waive")).status())
    expect statuses.sorted() == [201] + List.filled(9, 409)
    expect page_field<Text>(weld.get("poses/{a}/decisions"), "action") == ["waive"]
      and stored_decisions() == 1
  })
}

test "people who decide at once take turns, even through different poses of a point" {
  with_server(() => {
    weld = add_station("acme")
    people = [weld.firm.admin, weld.firm.hire("ann", "quality").client]
    twins = [weld.teach(flagged_at("09:00")), weld.teach(flagged_at("09:00"))]
    for action in ["waive", "reopen"] {
      statuses = simulate(only: [], () => tasks.map_index(2, i => {
        weld.decide(people[i], twins[i], decision_json(action)).status()
      }))

      expect statuses.sorted() == [201, 409]
    }

    expect stored_decisions() == 2
  })
}

test "a retried waiver is stored once, and doesn't undo a later decision" {
  with_server(() => {
    weld = add_station("acme")
    (admin, a) = (weld.firm.admin, weld.teach(flagged_at("09:00")))
    retrier = admin.with_header("idempotency-key", "W1")
    first = weld.decide(retrier, a, decision_json("waive"))
    expect weld.decide(admin, a, decision_json("reopen")).status() == 201
    expect weld.decide(retrier, a, decision_json("waive")).body == first.body
    expect standing(weld, a) == "open" and stored_decisions() == 2
  })
}

test "a pose's decisions come in pages, the newest first" {
  with_server(() => {
    weld = add_station("acme")
    pose = weld.teach(Taught { elbow: -10, wrist: 120_005 })
    for i, (action, joint) in [
      ("waive", "wrist"),
      ("waive", "elbow"),
      ("reopen", "wrist"),
      ("waive", "wrist"),
      ("reopen", "elbow"),
    ] {
      expect weld.decide(weld.firm.admin, pose, decision_json(action, "{i}", joint)).status() == 201
    }

    var after = ""
    for reasons in ["43", "21", "0"] {
      page = weld.get("poses/{pose}/decisions?limit=2&after={after}")
      expect page_field<Text>(page, "reason").join("") == reasons
      if reasons == "0" { expect not page.contains(`"next"`) } else { after = page.text_at("next") }
    }
  })
}

// Changing either would leave each stored decision covering nothing.
test "a decision is stored with the point and the hash that earlier ones have" {
  with_server(() => {
    weld = add_station("acme")
    unlabelled = weld.teach(Taught { label: none })
    for pose in [weld.teach(Taught {}), unlabelled] {
      expect weld.decide(weld.firm.admin, pose, decision_json("waive")).status() == 201
    }

    hash = codec.hex(sha256.sha256(`{"elbow": 45000, "wrist": 92500, "shoulder": 0}`))
    stored =
      test_db.rows("select point, encode(angles_hash, 'hex') from decision order by length(point)")
    expect stored == [[unlabelled, hash], ["{weld.controller.cell_id}/{weld.model}/door/P1", hash]]
  })
}
