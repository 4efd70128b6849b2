import keys
import server/scenarios { Reply }
import ./scenes { Firm, firm_with_poses, margins, with_server }

with scenarios, Keys, keys.KeyChecks = scenes.database_password()

fn find(firm: Firm, what: Str, filter: Str, rest: Str = "") -> Reply {
  firm.admin.get("{firm.path}/{what}?filter={filter.percent_encode()}&{rest}")
}

test "violations are found by model, cell, joint and margin, the worst first" {
  with_server(() => {
    (acme, _) = (firm_with_poses("acme"), firm_with_poses("bolt"))
    cases: List<(Str, List<Int>)> = [
      ("", [50, 40, 30, 20, 10]),
      (`model = "small"`, [30, 20]),
      (`cell = "weld"`, [50, 30, 10]),
      (`customer = "Amp"`, [40, 20]),
      (`joint = "elbow"`, [20, 10]),
      (`margin >= 30 and not model = "small"`, [50, 40]),
      (`margin = 0 or true`, [50, 40, 30, 20, 10]),
      (`cell = "x' or '1' = '1"`, []),
    ]
    for (filter, expected) in cases {
      page = find(acme, "violations", filter)
      expect margins(page) == expected and page.int_at("total") == expected.size
    }

    expect margins(find(acme, "violations", "", "sort=joint,margin")) == [10, 20, 30, 40, 50]
    expect margins(find(acme, "violations", "", "sort=cell,-margin")) == [40, 20, 50, 30, 10]
  })
}

test "poses are found by their own fields or their violations', the newest first" {
  with_server(() => {
    (acme, _) = (firm_with_poses("acme"), firm_with_poses("bolt"))
    cases: List<(Str, List<Int>)> = [
      ("", [40, 20, 0, 50, 30]),
      ("not flagged", [0]),
      (`flagged and cell = "glue"`, [40, 20]),
      (`violations.joint = "elbow"`, [20, 50]),
      (`violations.any(joint = "elbow" and margin > 10)`, [20]),
    ]
    for (filter, expected) in cases {
      page = find(acme, "poses", filter)
      expect margins(page) == expected and page.int_at("total") == expected.size
    }

    expect margins(find(acme, "poses", "", "sort=-margin")) == [50, 40, 30, 20, 0]
  })
}

test "pages have each match once, even where the sort order ties" {
  with_server(() => {
    (acme, _) = (firm_with_poses("acme"), firm_with_poses("bolt"))
    for (what, expected) in [("violations", [10, 20, 30, 40, 50]), ("poses", [0, 20, 30, 40, 50])] {
      var seen = List<Int>(), after = ""
      for is_last in [false, false, true] {
        page = find(acme, what, "", "sort=model,label&limit=2&after={after}")
        expect page.int_at("total") == 5 and page.contains(`"next"`) != is_last
        seen.append(margins(page))
        if not is_last { after = page.text_at("next") }
      }

      expect seen.sorted() == expected
    }
  })
}

test "a search that can't be run is refused" {
  with_server(() => {
    acme = firm_with_poses("acme")
    for what in ["poses", "violations"] {
      for filter in ["margin >", `integrator != ""`, `margin = "far"`, "cell = \"\u{0}\""] {
        expect find(acme, what, filter).status() == 400
      }

      for rest in ["sort=speed", "sort=,", "after=junk", "limit=0"] {
        expect find(acme, what, "", rest).status() == 400
      }
    }
  })
}
