import keys
import server/scenarios { Reply }
import ./scenes {
  Taught, add_firm, add_station, clean_at, decision_json, firm_with_poses, margins, search_json,
  with_server,
}

with scenarios, Keys, keys.KeyChecks = scenes.database_password()

fn rows_of(sheet: Reply) -> List<List<Text>> {
  expect sheet.status() == 200 and sheet.header("content-type") == sheets.content_type
  csv.rows(sheet.body, ',')
}

fn first_column(sheet: Reply) -> Text { rows_of(sheet).map(cells => copy cells[0]).join(" ") }

test "a sheet has the worst matches, the worst first" {
  with_server(() => {
    (acme, _) = (firm_with_poses("acme"), firm_with_poses("bolt"))
    sheet = "{acme.path}/violations.csv"
    expect first_column(acme.admin.get(sheet)) == "margin 50 40 30 20 10"
    expect first_column(acme.admin.get("{sheet}?filter=margin%3C50&limit=2")) == "margin 40 30"
    expect first_column(acme.admin.get("{sheet}?filter=margin%3E50")) == "margin"
    expect acme.admin.get("{sheet}?limit=10001").status() == 400

    mildest_first = search_json("wrists", `joint = "wrist"`, "margin")
    id = acme.admin.post("{acme.path}/searches", mildest_first).text_at("id")
    saved = acme.admin.get("{acme.path}/searches/{id}/violations.csv?limit=2")
    expect first_column(saved) == "margin 50 40"
  })
}

test "a name can't run as a formula, and a negative angle stays a number" {
  with_server(() => {
    acme = add_firm("acme")
    _ = acme.add_controller(`Volt,"V"`, "=1+1").submit(acme.add_model("arm"), 90_000, -30_040)
    rows = rows_of(acme.admin.get("{acme.path}/violations.csv"))
    expect rows[0][..9].join(" ") == "margin joint angle lower upper model customer cell label"
    expect rows[1][..9].join("|") == `40|wrist|-30040|-30000|60000|arm|Volt,"V"|'=1+1|`
  })
}

test "a sheet ends with each violation's status, and can have just the open ones" {
  with_server(() => {
    weld = add_station("acme")
    poses = [("P1", 95_000), ("P2", 93_000), ("P3", 91_000)].map(
      ((label, wrist)) => weld.teach(Taught { label, wrist })
    )
    _ = weld.teach(Taught { ..clean_at("10:00"), label: "P1" })
    ann = weld.firm.hire("ann", "quality").client
    expect weld.decide(ann, poses[1], decision_json("waive", "=ok")).status() == 201
    expect rows_of(weld.get("violations.csv")).map(cells => "{cells[0]} {cells[13..].join(",")}")
      == [
        "margin status,waived_by,waiver_reason",
        "5000 superseded,,",
        "3000 waived,ann,'=ok",
        "1000 open,,",
      ]

    saved = ann.post("{weld.firm.path}/searches", search_json("open", `status = "open"`))
    expect first_column(weld.get("searches/{saved.text_at("id")}/violations.csv")) == "margin 1000"
    expect margins(weld.find("poses", `violations.any(status = "open")`)) == [1_000]
  })
}
