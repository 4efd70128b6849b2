// Compares drawn filters, sort orders, pages and sheets with the model in plain_search.tests. Two
// integrators use the same names, and each one's model only has its own poses.
import csv
import json
import keys
import random { Rng }
import time
import server/scenarios { Reply }
import ./draws { pick }
import ./plain_search { Filter, Item, Row, SortKey, Value, comes_before, written_order }
import ./plain_status { Decision, History, Teaching }
import ./scenes { Firm, Taught, add_firm, decision_json, search_json, with_server }

with scenarios, Keys, keys.KeyChecks = scenes.database_password()

// These differ in case, or have characters that mean something in SQL or in a filter.
const cells = [("Volt", "weld"), ("volt", "Weld_2"), (`50% "Éclair"`, "weld")]
const labels = ["P1", "P10", "p2", `a\b`, "it's", "null", "P_"]

// The first two are one moment, and the next two are as near to it as can be.
const times = [
  "2027-02-01T00:00:00Z",
  "2027-01-31T19:00:00-05:00",
  "2027-02-01T00:00:00.000001Z",
  "2027-01-31T23:59:59.999999Z",
  "1969-12-31T23:59:59.5Z",
  "0001-01-01T00:00:00Z",
  "9999-12-31T23:59:59.999999Z",
]

// What an integrator's controllers sent and were told.
data Registry { firm: Firm, poses: List<Item> = [], history: History = History {} }

const details_of_pose = ["model", "model_id", "customer", "cell", "cell_id", "label", "recorded_at"]

fn Registry.violations(self) -> List<Item> {
  @poses.flat_map(pose => pose.violations.map(violation => {
    var fields = copy violation
    for name in details_of_pose { fields[name] = pose.fields[name] }
    Item { fields }
  }))
}

fn draw_registry(edit rng: Rng, name: Str, size: Int) -> Registry {
  firm = add_firm(name)
  models = ["arm", "Arm 2"].map(model => (model, firm.add_model(model)))
  controllers =
    cells.map(((customer, cell)) => (customer, cell, firm.add_controller(customer, cell)))
  points = List.filled_by(
    size,
    _ => (
      pick(edit rng, models),
      pick(edit rng, controllers),
      if rng.chance(0.3) { none } else { rng.choice(labels) },
    ),
  )
  var registry = Registry { firm }

  // A third of the points are taught twice.
  for i, ((model, model_id), (customer, cell, controller), label) in points + points[..size / 3] {
    at = pick(edit rng, times)
    elbow = pick(edit rng, [-100, -9, 0, 45_000, 90_000, 150_009])
    wrist = if i == 0 { 130_000 } else { pick(edit rng, [-120_010, -30_009, 0, 0, 60_100]) }
    details: Row = Map.of_pairs([
      ("model", :text(model)),
      ("model_id", :id(model_id)),
      ("customer", :text(customer)),
      ("cell", :text(cell)),
      ("cell_id", :id(controller.cell_id)),
      ("label", if label is some(text) { :text(text) } else { :null }),
      ("recorded_at", :time(moment(at))),
    ])
    receipt = controller.client.post("/poses", Taught { at, label, elbow, wrist }.body(model_id))
    registry.add(details, receipt)
    registry.history.poses.push(Teaching {
      id: receipt.text_at("id"),
      cell_id: controller.cell_id,
      model_id,
      label,
      at: moment(at),
      angles: (elbow, wrist),
    })
  }

  registry.draw_waivers(edit rng, name)
  registry.work_out_statuses()
  registry
}

fn Registry.add(edit self, details: Row, receipt: Reply) {
  id = Value.id(receipt.text_at("id"))
  var pose = Item { fields: details }
  for i in 0..receipt.int_at("violations.size") {
    var found: Row = Map.of_pairs([("pose_id", copy id)])
    found["joint"] = :text(receipt.text_at("violations.{i}.joint"))
    for name in ["angle", "lower", "upper", "margin"] {
      found[name] = :number(receipt.int_at("violations.{i}.{name}"))
    }

    pose.violations.push(found)
  }

  pose.fields["id"] = id
  pose.fields["flagged"] = :flag(receipt.json_at("flagged") == "true")
  pose.fields["margin"] = :number(receipt.int_at("margin"))
  @poses.push(pose)
}

// Two people waive about half of what's open.
fn Registry.draw_waivers(edit self, edit rng: Rng, name: Str) {
  people = [@firm.admin, @firm.hire("{name}-Quality", "quality").client]
  for i, item in @poses {
    pose = copy @history.poses[i]
    for joint in item.violations.map(joint_of) {
      if not @history.allows("waive", pose, joint) or rng.chance(0.5) { continue }
      (person, reason) = (pick(edit rng, people), pick(edit rng, labels))
      path = "{@firm.path}/poses/{pose.id}/decisions"
      id = person.post(path, decision_json("waive", reason, joint)).text_at("id")
      @history.decisions.push(Decision {
        id,
        pose: copy pose,
        joint,
        action: "waive",
        by: person.name,
        reason,
      })
    }
  }
}

fn Registry.work_out_statuses(edit self) {
  for i, pose in @history.poses {
    superseded = Value.flag(@history.is_superseded(pose))
    @poses[i].fields["superseded"] = superseded
    for edit violation in @poses[i].violations {
      standing = @history.standing(pose, joint_of(violation))
      violation["superseded"] = superseded
      violation["status"] = :text(standing.status)
      violation["waived_by"] = text_or_null(standing.waived_by)
      violation["waiver_reason"] = text_or_null(standing.waiver_reason)
    }
  }
}

fn joint_of(violation: Row) -> Text {
  :text(joint) = violation["joint"] else panic("a joint is a text")
  joint
}

fn text_or_null(text: Text?) -> Value {
  if text is some(words) { :text(words) } else { :null }
}

fn moment(text: Str) -> Moment { time.parse(text) else panic("it's RFC 3339") }

// Reads a field of a page or a sheet.
fn value_of(name: Str, text: Str) -> Value {
  match name {
    "id" | "pose_id" | "model_id" | "cell_id" => :id(text)
    "recorded_at" => :time(moment(text))
    "flagged" | "superseded" => :flag(text == "true")
    "angle" | "lower" | "upper" | "margin" => :number(text.to_int() else panic("it's a number"))
    else => if text.is_empty() { :null } else { :text(text) }
  }
}

// Follows `next` to the end. Every page has the total, and all but the last are full.
fn read_pages(firm: Firm, path: Str, limit: Int, total: Int) -> List<Row> {
  var rows = List<Row>(), after = ""
  loop {
    page = firm.admin.get("{firm.path}/{path}&limit={limit}&after={after}")
    expect page.int_at("total") == total
    expect page.int_at("items.size") == min(limit, total - rows.size)
    doc = json.parse(page.body)
    for item in doc.at("items").items() {
      var row: Row = Map.of_pairs([("label", :null)])
      if item.at("joint").has_value() {
        for name in ["waived_by", "waiver_reason"] { row[name] = :null }
      }

      for member in item.entries() {
        row[member.name] = value_of(member.name, member.value.as_text() else member.value.json())
      }

      rows.push(row)
    }

    expect doc.at("next").has_value() == (rows.size < total)
    after = doc.at("next").opt_text() else return rows
  }
}

// Also expects the sheet in degrees to have the same rows in the same order, even where they tie.
fn read_sheet(firm: Firm, path: Str) -> List<Row> {
  rounded = csv.rows(firm.admin.get("{firm.path}/{path}&unit=degrees").body, ',')
  lines = csv.rows(firm.admin.get("{firm.path}/{path}").body, ',')
  expect rounded.map(unitless_cells) == lines.map(unitless_cells)
  lines[1..].map(line => {
    var row = Row()
    for i, name in lines[0] { row[name] = value_of(name, line[i]) }
    row
  })
}

fn unitless_cells(line: List<Text>) -> List<Text> { [copy line[1]] + line[5..] }

// A violation can be searched by `superseded`, but doesn't show it.
fn as_shown(item: Item) -> Row {
  var row = copy item.fields
  if row.has("joint") { _ = row.swap_remove("superseded") }
  row
}

// Each row has to be a match that hasn't come yet, and none of those may belong before it. So ties
// may come in any order.
fn expect_first_matches(rows: [Row], take matches: List<Item>, order: [SortKey]) {
  for row in rows {
    expect matches.map(as_shown).has(row)
    shown = matches.remove(matches.find_where(item => as_shown(item) == row) else 0)
    expect not matches.any(later => comes_before(later, shown, order))
  }
}

data Search { filter: Filter, order: List<SortKey>, limit: Int, matches: List<Item> }

fn draw_search(edit rng: Rng, items: [Item]) -> Search {
  filter = if rng.chance(0.1) {
    Filter.everything
  } else {
    plain_search.draw_filter(edit rng, items, 3)
  }

  order = plain_search.draw_order(edit rng, items)
  Search {
    filter,
    order,
    limit: pick(edit rng, [1, 3, 7, 200]),
    matches: items.filter(item => filter.matches(item)),
  }
}

fn Search.query(self) -> Text {
  "filter={@filter.written().percent_encode()}&sort={written_order(@order)}"
}

// If it has no order, the largest `by_default` comes first.
fn Search.expect_pages(self, firm: Firm, path: Str, by_default: Str) {
  order = if @order.is_empty() { descending(by_default) } else { copy @order }
  expect_first_matches(read_pages(firm, path, @limit, @matches.size), @matches, order)
}

fn Search.expect_sheet(self, firm: Firm, path: Str) {
  rows = read_sheet(firm, "{path}&limit={@limit}")
  expect rows.size == min(@limit, @matches.size)
  expect_first_matches(rows, @matches, descending("margin"))
}

fn descending(field: Str) -> List<SortKey> { [SortKey { field, is_descending: true }] }

fn Registry.try_searches(self, edit rng: Rng, name: Str) {
  of_poses = draw_search(edit rng, @poses)
  of_poses.expect_pages(@firm, "poses?{of_poses.query()}", by_default: "recorded_at")

  search = draw_search(edit rng, @violations())
  if rng.chance(0.7) {
    search.expect_pages(@firm, "violations?{search.query()}", by_default: "margin")
    search.expect_sheet(@firm, "violations.csv?{search.query()}")
  } else {
    body = search_json(name, search.filter.written(), written_order(search.order))
    saved = "searches/{@firm.admin.post("{@firm.path}/searches", body).text_at("id")}"
    search.expect_pages(@firm, "{saved}/violations?", by_default: "margin")
    search.expect_sheet(@firm, "{saved}/violations.csv?")
  }
}

test "drawn searches agree with a plain list of the integrator's own poses" (seed: u64) {
  set_time_limit(5m)
  with_server(() => {
    var rng = random.new(seed)
    registries = [draw_registry(edit rng, "acme", 20), draw_registry(edit rng, "bolt", 6)]
    for i in 0..12 {
      for registry in registries { registry.try_searches(edit rng, "search {i}") }
    }
  })
}
