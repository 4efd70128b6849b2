import keys
import tasks
import server/scenarios
import ./replies { margins }
import ./scenes { Taught, add_station, firm_with_poses, with_server }

with scenarios, Keys, keys.KeyChecks = scenes.database_password()

test "violations are found by model, cell, joint and margin, the worst first" {
  with_server(() => {
    (acme, _) = (firm_with_poses("acme"), firm_with_poses("bolt"))
    cases: List<(Str, List<Int>)> = [
      ("", [50, 40, 30, 20, 10]),
      (`model = "small"`, [30, 20]),
      (`cell = "weld"`, [50, 30, 10]),
      (`customer = "Amp"`, [40, 20]),
      (`joint = "elbow"`, [20, 10]),
      (`margin >= 30 and not model = "small"`, [50, 40]),
      (`margin = 0 or true`, [50, 40, 30, 20, 10]),
      (`cell = "x' or '1' = '1"`, []),
    ]
    for (filter, expected) in cases {
      page = acme.find("violations", filter)
      expect margins(page) == expected and page.int_at("total") == expected.size
    }

    expect margins(acme.find("violations", "", "sort=joint,margin")) == [10, 20, 30, 40, 50]
    expect margins(acme.find("violations", "", "sort=cell,-margin")) == [40, 20, 50, 30, 10]
  })
}

test "poses are found by their own fields or their violations', the newest first" {
  with_server(() => {
    (acme, _) = (firm_with_poses("acme"), firm_with_poses("bolt"))
    cases: List<(Str, List<Int>)> = [
      ("", [40, 20, 0, 50, 30]),
      ("not flagged", [0]),
      (`flagged and cell = "glue"`, [40, 20]),
      (`violations.joint = "elbow"`, [20, 50]),
      (`violations.any(joint = "elbow" and margin > 10)`, [20]),
    ]
    for (filter, expected) in cases {
      page = acme.find("poses", filter)
      expect margins(page) == expected and page.int_at("total") == expected.size
    }

    expect margins(acme.find("poses", "", "sort=-margin")) == [50, 40, 30, 20, 0]
  })
}

test "poses and violations are found by their time and their label" {
  with_server(() => {
    weld = add_station("acme")
    for pose in [
      Taught { wrist: 90_004, label: "P1", at: "2027-01-31T23:59:59.999999Z" },
      Taught { wrist: 90_003, label: "p10", at: "2027-01-31T19:00:00-05:00" },
      Taught { wrist: 90_002, label: none, at: "2027-02-01T00:00:00.000001Z" },
      // It arrives just after 09:00 on 2027-03-01.
      Taught { wrist: 90_001, label: "P_", at: none },
    ] {
      expect weld.send(pose).status() == 201
    }

    cases: List<(Str, List<Int>)> = [
      ("recorded_at < 2027-02-01", [4]),
      ("recorded_at = 2027-02-01", [3, 2]),
      ("recorded_at > 2027-02-01T01:00:00+01:00", [2, 1]),
      ("recorded_at >= 2027-03-01T09:00:00Z and recorded_at < 2027-03-01T09:05:00Z", [1]),
      (`label = "P1"`, [4]),
      (`label != "P1"`, [3, 2, 1]),
      ("label = null", [2]),
      (`label starts_with "p1"`, [4, 3]),
      (`label contains "_"`, [1]),
    ]
    for what in ["poses", "violations"] {
      for (filter, expected) in cases {
        page = weld.firm.find(what, filter, "sort=-margin")
        expect margins(page) == expected and page.int_at("total") == expected.size
      }
    }
  })
}

test "pages have each match once, even where the sort order ties" {
  with_server(() => {
    (acme, _) = (firm_with_poses("acme"), firm_with_poses("bolt"))
    for (what, expected) in [("violations", [10, 20, 30, 40, 50]), ("poses", [0, 20, 30, 40, 50])] {
      var seen = List<Int>(), after = ""
      for is_last in [false, false, true] {
        page = acme.find(what, "", "sort=model,label&limit=2&after={after}")
        expect page.int_at("total") == 5 and page.contains(`"next"`) != is_last
        seen.append(margins(page))
        if not is_last { after = page.text_at("next") }
      }

      expect seen.sorted() == expected
    }
  })
}

test "the last page has no `next`, even if it's full" {
  with_server(() => {
    weld = add_station("acme")
    for label in ["P1", "P2", "P3"] { _ = weld.teach(Taught { label }) }
    for what in ["poses", "violations"] {
      first = weld.get("{what}?limit=2")
      expect first.int_at("items.size") == 2 and first.int_at("total") == 3
      rest = "limit=2&after={first.text_at("next")}"
      for (query, size) in [(rest[..], 1), ("limit=3", 3), ("limit=4", 3)] {
        page = weld.get("{what}?{query}")
        expect page.int_at("items.size") == size and page.int_at("total") == 3
        expect not page.contains(`"next"`)
      }
    }
  })
}

test "poses, their violations and listed violations each have fields of their own" {
  with_server(() => {
    weld = add_station("acme")
    _ = weld.teach(Taught { label: "P1", at: none })
    expect weld.find("poses", `violations.any(^label = "P1")`).int_at("total") == 1
    for filter in [
      `violations.any(label = "P1")`,
      `violations.any(cell = "weld-1")`,
      `joint = "wrist"`,
      `point = "x"`,
    ] {
      expect weld.find("poses", filter).status() == 400
    }

    expect weld.find("violations", "not superseded").int_at("total") == 1
    expect weld.find("violations", "flagged").status() == 400
  })
}

test "a misspelled status finds nothing, and a misspelled parameter is ignored" {
  with_server(() => {
    weld = add_station("acme")
    _ = weld.teach(Taught { label: "P1", at: none })
    expect weld.find("violations", `status = "Open"`).int_at("total") == 0
    expect weld.get("violations?status=waived").int_at("total") == 1
  })
}

test "`contains` only ignores the case of ASCII letters" {
  with_server(() => {
    weld = add_station("acme")
    skoda = weld.in_new_cell("ŠKODA", "weld-1")
    for label in ["MAR12", "a,+b"] { _ = skoda.teach(Taught { label, at: none }) }
    expect skoda.find("violations", `customer contains "Škoda"`).int_at("total") == 2
    expect skoda.find("violations", `customer contains "škoda"`).int_at("total") == 0
  })
}

test "a search that can't be run is refused" {
  with_server(() => {
    acme = firm_with_poses("acme")
    for what in ["poses", "violations"] {
      for filter in ["margin >", `integrator != ""`, `margin = "far"`, "cell = \"\u{0}\""] {
        expect acme.find(what, filter).status() == 400
      }

      for rest in ["sort=speed", "sort=,", "after=junk", "limit=0"] {
        expect acme.find(what, "", rest).status() == 400
      }
    }
  })
}

// `and` within `or` within `and`, and so on.
fn nested(depth: Int, innermost: Str) -> Text {
  var filter: Text = innermost
  for i in 0..depth {
    filter = "margin > 0 {if i % 2 == 0 { "or" } else { "and" }} ({filter})"
  }

  filter
}

test "a filter's size is counted as it was written" {
  with_server(() => {
    acme = firm_with_poses("acme")
    (what, term) = (each("poses", "violations"), each("margin = 1", "recorded_at = 2027-03-01"))
    expect acme.find(what, List.filled(499, term).join(" or ")).status() == 200
    expect acme.find(what, List.filled(500, term).join(" or ")).contains("more than 500")
    expect acme.find(what, nested(50, term)).status() == 200
    expect acme.find(what, nested(51, term)).status() == 400
  })
}

test "searches that are sent at once all get their turn" {
  with_server(() => {
    firms = ["acme", "bolt", "cog", "dyn"].map(name => firm_with_poses(name))
    pages = tasks.map_index(40, i => firms[i % 4].find("violations", "margin > {i}"))
    for i, page in pages {
      expect margins(page) == [50, 40, 30, 20, 10].filter(margin => margin > i)
    }
  })
}
