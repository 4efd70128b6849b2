// Nothing that one integrator is sent may depend on what another has stored. server/two_worlds
// runs out of its limits on these routes, so these tests make its comparison by hand.
import keys
import tasks
import server/scenarios { Reply }
import ./replies { margins }
import ./scenes {
  Station, Taught, User, decision_json, flagged_at, add_firm, firm_with_poses, key_json, model_json,
  pose_json, search_json, with_server,
}

with scenarios, Keys, keys.KeyChecks = scenes.database_password()

// What an outsider might guess or overhear. `path` is an integrator's.
data Ids { path: Text, model: Text, cell: Text, pose: Text, search: Text, person: Text }

fn ids_of_nothing() -> Ids {
  id = "00000000-0000-4000-8000-000000000000"
  Ids {
    path: "/integrators/tenant:{"0".repeat(32)}",
    model: id,
    cell: id,
    pose: id,
    search: id,
    person: "nobody",
  }
}

// Adds an integrator with the usual names, and one pose that's like no other. It also teaches the
// prober's point at a later time, and waives both.
fn add_rival() -> Ids {
  bolt = firm_with_poses("bolt")
  pack = bolt.add_station("Ohm", "pack", "secret")
  pose = pack.teach(Taught { label: "secret", at: none, elbow: -777, wrist: 0 })
  search = bolt.admin.post("{bolt.path}/searches", search_json("secret", "margin = 777"))
  spare = bolt.add_station("Volt", "spare", "spare")
  for id in [copy pose, spare.teach(Taught { ..flagged_at("10:00"), elbow: -1, wrist: 0 })] {
    expect spare.decide(bolt.admin, id, decision_json("waive", "secret", "elbow")).status() == 201
  }

  Ids {
    path: bolt.path,
    model: pack.model,
    cell: pack.controller.cell_id,
    pose,
    search: search.text_at("id"),
    person: bolt.admin_id,
  }
}

// An integrator that looks for signs of others. `search` is one of its saved searches, and `pose`
// has been waived, reopened and waived again.
data Prober { station: Station, search: Text, pose: Text }

fn add_prober() -> Prober {
  firm = firm_with_poses("acme")
  search = firm.admin.post("{firm.path}/searches", search_json("all", "true")).text_at("id")
  station = firm.add_station("Volt", "spare", "spare")
  pose = station.teach(Taught { elbow: -1, wrist: 0 })
  for action in ["waive", "reopen", "waive"] {
    expect station.decide(firm.admin, pose, decision_json(action, joint: "elbow")).status() == 201
  }

  Prober { station, search, pose }
}

// Leaves out only the date.
fn all_of(reply: Reply) -> Text {
  headers = reply.header_text.lines().filter(line => not line.starts_with("date:"))
  "{reply.status()} {headers} {reply.body}"
}

// Each list and sheet, both whole and two rows at a time, with its totals and its cursors.
fn Prober.search_for(self, ids: Ids) -> List<Text> {
  of_either: List<Text> = [
    "",
    "true",
    `customer = "Volt"`,
    `customer = "Ohm" or cell = "pack" or model = "secret" or label = "secret"`,
    "margin > 50",
    "not margin = 30",
    "recorded_at > 2027-03-01T09:02:00Z",
    "model_id = '{ids.model}' or cell_id = '{ids.cell}'",
    "not superseded",
  ]
  of_violations: List<Text> = [
    `joint = "elbow"`,
    "angle = -777",
    "pose_id = '{ids.pose}'",
    `status = "waived"`,
    `waived_by = "bolt-admin" or waiver_reason = "secret"`,
  ]
  of_poses: List<Text> = [
    "id = '{ids.pose}'",
    "not flagged",
    "violations.any()",
    "not violations.any()",
    `violations.joint = "elbow"`,
    "violations.any(margin = 777)",
    `violations.any(status = "open")`,
    "violations.any(margin > ^margin)",
    "not violations.any(pose_id != ^id)",
    "violations.any(pose_id = '{ids.pose}')",
  ]

  var lists: List<Text> = [
    "searches/{@search}/violations?",
    "poses/{@pose}/decisions?",
    "models?",
    "cells?",
    "searches?",
    "people?",
  ]
  var sheets: List<Text> = [
    "searches/{@search}/violations.csv?",
    "searches/{@search}/violations.csv?unit=degrees",
    "violations.csv?unit=degrees",
  ]
  for filter in of_either + of_poses {
    for sort in ["", "-violations.margin,model"] {
      lists.push("poses?filter={filter.percent_encode()}&sort={sort}")
    }
  }

  for filter in of_either + of_violations {
    for sort in ["", "model"] {
      lists.push("violations?filter={filter.percent_encode()}&sort={sort}")
    }

    sheets.push("violations.csv?filter={filter.percent_encode()}")
  }

  var replies = (sheets + lists).map(path => @station.get(path))
  for sheet in sheets { replies.push(@station.get("{sheet}&limit=2")) }
  for list in lists {
    var after = ""
    loop {
      page = @station.get("{list}&limit=2&after={after}")
      replies.push(copy page)
      if not page.contains(`"next"`) { break }
      after = page.text_at("next")
    }
  }

  expect replies.all(reply => reply.status() == 200)
  replies.map(all_of)
}

// Requests that have to be refused, with the same words whether or not the ids are real.
fn Prober.get_refused(self, ids: Ids) -> List<Text> {
  (admin, cell) = (@station.firm.admin, `{"customer":"Ohm","name":"pack"}`)
  var requests = List<(Text, Text, Text, Int)>()
  for path in [@station.firm.path, ids.path] {
    requests.append([
      ("GET", "{path}/poses/{ids.pose}", "", 404),
      ("GET", "{path}/poses/{ids.pose}/decisions", "", 404),
      ("POST", "{path}/poses/{ids.pose}/decisions", decision_json("reopen", joint: "elbow"), 404),
      ("POST", "{path}/poses/{ids.pose}/decisions", decision_json("waive", joint: "hand"), 404),
      ("GET", "{path}/models/{ids.model}", "", 404),
      ("DELETE", "{path}/models/{ids.model}", "", 404),
      ("PUT", "{path}/cells/{ids.cell}", cell, 404),
      ("GET", "{path}/cells/{ids.cell}/keys", "", 404),
      ("POST", "{path}/cells/{ids.cell}/keys", key_json(admin), 404),
      ("DELETE", "{path}/cells/{ids.cell}/keys/1", "", 404),
      ("GET", "{path}/searches/{ids.search}/violations", "", 404),
      ("GET", "{path}/searches/{ids.search}/violations.csv", "", 404),
      ("DELETE", "{path}/searches/{ids.search}", "", 404),
      ("PUT", "{path}/people/{ids.person}", `{"role":"quality"}`, 404),
      ("DELETE", "{path}/people/{ids.person}", "", 404),
    ])
  }

  for list in ["poses", "violations", "violations.csv"] {
    requests.push(("GET", "{ids.path}/{list}", "", 404))
    for query in [
      "filter=margin%3E", "filter=integrator!%3D''", "filter=violations.integrator!%3D''",
      "limit=0",
    ] {
      requests.push(("GET", "{@station.firm.path}/{list}?{query}", "", 400))
      requests.push(("GET", "{ids.path}/{list}?{query}", "", 404))
    }
  }

  var replies = List<Text>()
  for (method, path, body, status) in requests {
    reply = admin.call(method, path, body)
    expect reply.status() == status
    replies.push(all_of(reply))
  }

  // The second would show which joints the model has, if it were checked against them.
  pose = pose_json(ids.model, 0, 0)
  for body in [pose, pose.replace("wrist", "hand")] {
    reply = @station.post(body)
    expect reply.status() == 400
    replies.push(all_of(reply))
  }

  replies
}

fn expect_same(before: [Text], after: [Text]) {
  for i, reply in before { expect after.get(i) == reply }
  expect after.size == before.size
}

test "no count, page, cursor or sheet depends on another integrator's poses or decisions" {
  with_server(() => {
    acme = add_prober()
    alone = acme.search_for(ids_of_nothing())
    rival = add_rival()
    expect_same(alone, acme.search_for(rival))
    expect acme.station.find("poses", "id = '{rival.pose}'").int_at("total") == 0
    expect acme.station.find("violations", "pose_id = '{rival.pose}'").int_at("total") == 0
  })
}

test "no refusal depends on what another integrator has" {
  with_server(() => {
    acme = add_prober()
    alone = acme.get_refused(ids_of_nothing())
    expect_same(alone, acme.get_refused(add_rival()))
  })
}

test "another integrator's names and poses stand in nobody's way" {
  with_server(() => {
    (acme, _) = (add_firm("acme"), add_rival())
    model = acme.add_model("secret")
    expect acme.admin.post("{acme.path}/cells", `{"customer":"Ohm","name":"pack"}`).status() == 201
    expect acme.admin.post("{acme.path}/searches", search_json("secret", "true")).status() == 201
    expect acme.admin.delete("{acme.path}/models/{model}").status() == 204
  })
}

// Two integrators with one admin, who made both of their keys. So the two have as much in common as
// they can.
fn add_twins() -> List<Station> {
  acme = add_firm("acme")
  bolt = scenes.add_firm_for("bolt", User { id: acme.admin_id, client: acme.admin })
  [acme, bolt].map(firm => firm.add_station("Volt", "weld", "arm"))
}

fn expect_margins(station: Station, expected: [Int]) {
  for list in ["poses", "violations"] {
    page = station.get("{list}?sort=margin")
    expect margins(page) == expected and page.int_at("total") == expected.size
  }
}

test "an idempotency key that one integrator has used is new to another" {
  with_server(() => {
    twins = add_twins()
    (ours, theirs) = (twins[0], twins[1])
    (our_pose, their_pose) = (pose_json(ours.model, -1, 0), pose_json(theirs.model, -2, 0))
    their_receipt = theirs.post_under("P7", their_pose)

    // Their very request gets neither their reply, nor any sign that the key was used.
    refusal = ours.post_under("P7", their_pose)
    expect refusal.status() == 400 and all_of(refusal) == all_of(ours.post_under("P8", their_pose))

    our_receipt = ours.post_under("P7", our_pose)
    expect our_receipt.status() == 201 and their_receipt.status() == 201
    expect ours.post_under("P7", our_pose).body == our_receipt.body
    expect theirs.post_under("P7", their_pose).body == their_receipt.body
    expect_margins(ours, [1])
    expect_margins(theirs, [2])
  })
}

test "two integrators retry under one idempotency key at the same time" {
  with_server(() => {
    twins = add_twins()
    receipts = simulate(only: [], () => tasks.map_index(4, i => {
      station = twins[i % 2]
      station.post_under("P7", pose_json(station.model, -1 - i % 2, 0))
    }))

    expect receipts.map(receipt => receipt.int_at("margin")) == [1, 2, 1, 2]
    expect receipts[0].body == receipts[2].body and receipts[1].body == receipts[3].body
    expect_margins(twins[0], [1])
    expect_margins(twins[1], [2])
  })
}

test "two integrators' people may send the same request under one idempotency key" {
  with_server(() => {
    (acme, bolt) = (add_firm("acme"), add_firm("bolt"))
    body = search_json("all", "true")
    saved = [acme, bolt].map(firm => {
      firm.admin.with_header("idempotency-key", "S1")
        .post("{firm.path}/searches", body)
        .text_at("id")
    })

    expect saved[0] != saved[1]
    expect acme.admin.with_header("idempotency-key", "S1")
        .post("{bolt.path}/searches", body)
        .status()
      == 404
  })
}

test "someone at two integrators sees just the one that the path names" {
  with_server(() => {
    twins = add_twins()
    (ours, theirs) = (twins[0], twins[1])
    for margin in [1, 3, 5] {
      _ = ours.submit(-margin, 0)
      _ = theirs.submit(-margin - 1, 0)
    }

    expect_margins(ours, [1, 3, 5])
    expect_margins(theirs, [2, 4, 6])

    // A cursor is only a place in the order, whoever's page it came from.
    for list in ["poses", "violations"] {
      page = theirs.get("{list}?sort=margin&limit=1")
      expect margins(ours.get("{list}?sort=margin&after={page.text_at("next")}")) == [3, 5]
    }

    pose = theirs.get("poses").text_at("items.0.id")
    expect ours.get("poses/{pose}").status() == 404
    expect ours.post(pose_json(theirs.model, 0, 0)).status() == 400
  })
}

test "two integrators decide at the same time, through one person" {
  with_server(() => {
    stations = add_twins()
    poses = stations.map(station => station.teach(Taught {}))
    replies = tasks.map_index(2, i => {
      stations[i].decide(stations[i].firm.admin, poses[i], decision_json("waive", "Reason {i}"))
    })

    for i, station in stations {
      expect station.get("poses/{poses[i]}/decisions").json_at("items") == "[{replies[i].body}]"
      expect station.get("violations").text_at("items.0.waiver_reason") == "Reason {i}"
      expect station.get("poses/{poses[1 - i]}/decisions").status() == 404
    }
  })
}
