import json
import keys
import server/scenarios { Reply }
import ./arm { Table }
import ./limits { Angle, Breakpoint }
import ./replies { margins, sheet_column, sheet_rows }
import ./scenes {
  Station, Taught, add_firm, add_station, clean_at, decision_json, firm_with_poses, search_json,
  with_server,
}

with scenarios, Keys, keys.KeyChecks = scenes.database_password()

fn first_column(sheet: Reply) -> Text { sheet_rows(sheet).map(cells => copy cells[0]).join(" ") }

test "a sheet has the worst matches, the worst first" {
  with_server(() => {
    (acme, _) = (firm_with_poses("acme"), firm_with_poses("bolt"))
    sheet = "{acme.path}/violations.csv"
    expect first_column(acme.admin.get(sheet)) == "margin 50 40 30 20 10"
    expect first_column(acme.admin.get("{sheet}?filter=margin%3C50&limit=2")) == "margin 40 30"
    expect first_column(acme.admin.get("{sheet}?filter=margin%3E50")) == "margin"
    expect acme.admin.get("{sheet}?limit=10001").status() == 400

    mildest_first = search_json("wrists", `joint = "wrist"`, "margin")
    id = acme.admin.post("{acme.path}/searches", mildest_first).text_at("id")
    saved = acme.admin.get("{acme.path}/searches/{id}/violations.csv?limit=2")
    expect first_column(saved) == "margin 50 40"
  })
}

test "a name can't run as a formula, and a negative angle stays a number" {
  with_server(() => {
    acme = add_firm("acme")
    _ = acme.add_controller(`Volt,"V"`, "=1+1").submit(acme.add_model("arm"), 90_000, -30_040)
    rows = sheet_rows(acme.admin.get("{acme.path}/violations.csv"))
    expect rows[0][..9].join(" ") == "margin joint angle lower upper model customer cell label"
    expect rows[1][..9].join("|") == `40|wrist|-30040|-30000|60000|arm|Volt,"V"|'=1+1|`
  })
}

test "a label that looks like a date isn't marked, but a formula inside one is" {
  with_server(() => {
    weld = add_station("acme")
    _ = weld.teach(Taught { label: "MAR12", wrist: 93_000 })
    _ = weld.teach(Taught { label: "a,+b" })
    for unit in ["millidegrees", "degrees"] {
      expect sheet_column(weld.get("violations.csv?unit={unit}"), "label") == ["MAR12", "a,'+b"]
    }
  })
}

test "a sheet ends with each violation's status, and can have just the open ones" {
  with_server(() => {
    weld = add_station("acme")
    poses = [("P1", 95_000), ("P2", 93_000), ("P3", 91_000)].map(
      ((label, wrist)) => weld.teach(Taught { label, wrist })
    )
    _ = weld.teach(Taught { ..clean_at("10:00"), label: "P1" })
    ann = weld.firm.hire("ann", "quality").client
    expect weld.decide(ann, poses[1], decision_json("waive", "=ok")).status() == 201
    expect sheet_rows(weld.get("violations.csv")).map(cells => "{cells[0]} {cells[13..].join(",")}")
      == [
        "margin status,waived_by,waiver_reason",
        "5000 superseded,,",
        "3000 waived,ann,'=ok",
        "1000 open,,",
      ]

    saved = ann.post("{weld.firm.path}/searches", search_json("open", `status = "open"`))
    expect first_column(weld.get("searches/{saved.text_at("id")}/violations.csv")) == "margin 1000"
    expect margins(weld.find("poses", `violations.any(status = "open")`)) == [1_000]
  })
}

// ## In degrees

const in_degrees_path = "violations.csv?unit=degrees"

// Each row's margin, joint, angle, limits and model.
fn beginnings(sheet: Reply) -> List<Text> {
  sheet_rows(sheet)[1..].map(cells => cells[..6].join(","))
}

// Teaches a pose of a new model, whose wrist has a fixed range.
fn Station.teach_fixed(self, model: Str, lower: Angle, upper: Angle, wrist: Int) {
  fixed: List<Breakpoint> = [Breakpoint { at: 0, lower, upper }]
  tables: List<Table> = [Table { joint: "wrist", driver: "elbow", breakpoints: fixed }]
  joints: List<Text> = ["shoulder", "elbow", "wrist"]
  body = json.object().put("name", model).put("joints", joints).put("tables", tables).finish()
  id = @firm.admin.post("{@firm.path}/models", body).text_at("id")
  expect @controller.submit(id, 45_000, wrist).status() == 201
}

// Returns the path of its sheet.
fn Station.save_search(self, filter: Str) -> Text {
  id = @firm.admin.post("{@firm.path}/searches", search_json("saved", filter)).text_at("id")
  "searches/{id}/violations.csv"
}

test "degrees change four columns of a sheet, and millidegrees none" {
  with_server(() => {
    weld = add_station("acme")
    _ = weld.teach(Taught { wrist: 92_500 })
    usual = weld.get("violations.csv")
    (rounded, exact) = (sheet_rows(weld.get(in_degrees_path)), sheet_rows(usual))
    expect rounded.map(cells => cells[..6].join(","))
      == ["margin_deg,joint,angle_deg,lower_deg,upper_deg,model", "2.5,wrist,92.5,-75.0,90.0,arm-6"]
    expect exact.map(cells => cells[..6].join(","))
      == ["margin,joint,angle,lower,upper,model", "2500,wrist,92500,-75000,90000,arm-6"]
    expect rounded.map(cells => copy cells[6..]) == exact.map(cells => copy cells[6..])
    expect weld.get("violations.csv?unit=millidegrees").body == usual.body
  })
}

test "degrees stay numbers, however negative or large" {
  with_server(() => {
    weld = add_station("acme")
    _ = weld.teach(Taught { wrist: -80_000 })
    weld.teach_fixed("near", 0, 500, wrist: -500)
    weld.teach_fixed("far", -1_000_000_000, -1_000_000_000, wrist: 1_000_000_000)
    expect beginnings(weld.get(in_degrees_path)) == [
      "2000000.0,wrist,1000000.0,-1000000.0,-1000000.0,far",
      "5.0,wrist,-80.0,-75.0,90.0,arm-6",
      "0.5,wrist,-0.5,0.0,0.5,near",
    ]
  })
}

test "a sheet in degrees never widens a range, or hides a slight violation" {
  with_server(() => {
    weld = add_station("acme")
    _ = weld.teach(Taught { wrist: 90_020 })
    weld.teach_fixed("odd", -60, 89_960, wrist: -61)
    expect beginnings(weld.get(in_degrees_path))
      == ["0.1,wrist,90.1,-75.0,90.0,arm-6", "0.1,wrist,-0.1,0.0,89.9,odd"]
  })
}

test "a margin in degrees is rounded up" {
  with_server(() => {
    weld = add_station("acme")
    for (elbow, wrist, row) in [
      (45_000, 90_020, "0.1,wrist,90.1,-75.0,90.0"),
      (45_000, 92_500, "2.5,wrist,92.5,-75.0,90.0"),
      (45_000, 92_510, "2.6,wrist,92.5,-75.0,90.0"),
      (45_200, 92_500, "2.7,wrist,92.5,-74.8,89.8"),
      (45_140, -80_000, "5.2,wrist,-80.0,-74.8,89.9"),
    ] {
      _ = weld.teach(Taught { elbow, wrist })
      expect beginnings(weld.get(in_degrees_path))[0] == "{row},arm-6"
    }
  })
}

test "a sheet in degrees is filtered, sorted and cut short in millidegrees" {
  with_server(() => {
    weld = add_station("acme")
    for (label, wrist) in [("P1", 92_580), ("P2", 92_590), ("P3", 95_000)] {
      _ = weld.teach(Taught { label, wrist })
    }

    sheet = weld.get(in_degrees_path)
    expect sheet_column(sheet, "label") == ["P3", "P2", "P1"]
    expect sheet_column(sheet, "margin_deg") == ["5.0", "2.6", "2.6"]
    expect sheet_column(sheet, "angle_deg") == ["95.0", "92.6", "92.6"]
    expect sheet_column(weld.get("{in_degrees_path}&limit=2"), "label") == ["P3", "P2"]
    expect sheet_column(weld.get("{in_degrees_path}&filter=margin%3E2585"), "label") == ["P3", "P2"]
  })
}

test "a sheet in degrees has waivers, and a saved search doesn't remember its unit" {
  with_server(() => {
    weld = add_station("acme")
    waived = weld.teach(Taught { label: "P1", wrist: 93_000 })
    _ = weld.teach(Taught { label: "P2", wrist: 91_000 })
    ann = weld.firm.hire("ann", "quality").client
    expect weld.decide(ann, waived, decision_json("waive", "=ok")).status() == 201
    row = copy sheet_rows(weld.get(in_degrees_path))[1]
    expect row[..3].join(",") == "3.0,wrist,93.0" and row[13..].join(",") == "waived,ann,'=ok"

    saved = weld.save_search(`status = "open"`)
    expect beginnings(weld.get("{saved}?unit=degrees")) == ["1.0,wrist,91.0,-75.0,90.0,arm-6"]
    expect beginnings(weld.get(saved)) == ["1000,wrist,91000,-75000,90000,arm-6"]
  })
}

test "only sheets have a unit, and they refuse any but the two" {
  with_server(() => {
    weld = add_station("acme")
    for sheet in ["violations.csv", weld.save_search("")] {
      expect first_column(weld.get("{sheet}?unit=degrees")) == "margin_deg"
      for unit in ["radians", "Degrees", "degrees%20", "1", ""] {
        refusal = weld.get("{sheet}?unit={unit}")
        expect refusal.status() == 400 and refusal.text_at("field") == "unit"
      }
    }

    _ = weld.teach(Taught { wrist: 92_500 })
    expect margins(weld.get("violations?unit=degrees")) == [2_500]
    expect margins(weld.get("violations?unit=radians")) == [2_500]
    expect first_column(weld.get("violations.csv?units=degrees")) == "margin 2500"
  })
}

test "asking for degrees changes no other answer" {
  with_server(() => {
    weld = add_station("acme")
    pose = weld.teach(Taught { elbow: 45_123, wrist: 92_549 })
    saved = weld.save_search("margin > 100")
    paths = [
      "poses/{pose}",
      "models/{weld.model}",
      "searches",
      "violations",
      "violations.csv",
      saved,
    ]
    earlier = paths.map(path => weld.get(path).body)
    for sheet in [in_degrees_path, "{saved}?unit=degrees"] {
      expect beginnings(weld.get(sheet)) == ["2.7,wrist,92.5,-74.8,89.9,arm-6"]
    }

    expect paths.map(path => weld.get(path).body) == earlier
  })
}
