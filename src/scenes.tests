// Helpers for the tests that run the real server beside an empty database, on a simulated network
// and clock.
import json
import keys { FakeKeys }
import server/db { Schema }
import server/scenarios { Reply, TestClient, anonymous, as_user, wait }
import server/test_db
import ./arm { Table }
import ./database
import ./limits { Breakpoint }
import ./main

// The test database accepts any client, so its password is empty.
pub fn database_password() -> FakeKeys { FakeKeys.with_keys([("DATABASE_URL", "".bytes)]) }

pub fn with_server(scene: fn()) {
  operator = ["OPERATOR_NAME=operator", "OPERATOR_PASSWORD=operator's long password"]
  test_db.run(main.main, database.Migrations.steps, settings: operator, scene)
}

pub fn login(name: Str) -> Text {
  json.object().put("name", name).put("password", "{name}'s long password").finish()
}

pub fn logged_in(name: Str) -> TestClient {
  as_user(name).with_login(anonymous().post("/session", login(name)))
}

pub data User { id: Text, client: TestClient }

pub fn signed_up(name: Str) -> User {
  opened = anonymous().post("/accounts", login(name))
  User { id: opened.text_at("id"), client: as_user(name).with_login(opened) }
}

// An integrator. Its routes begin with `path`.
pub data Firm { path: Text, admin: TestClient, admin_id: Text }

pub fn add_firm(name: Str) -> Firm { add_firm_for(name, signed_up("{name}-admin")) }

pub fn add_firm_for(name: Str, admin: User) -> Firm {
  body = json.object().put("name", name).put("admin_id", admin.id).finish()
  id = logged_in("operator").post("/integrators", body).text_at("id")
  Firm { path: "/integrators/{id}", admin: admin.client, admin_id: admin.id }
}

pub fn Firm.get(self, path: Str) -> Reply { @admin.get("{@path}/{path}") }

// `rest` has any other parameters, as in "sort=margin&limit=2".
pub fn Firm.find(self, what: Str, filter: Str, rest: Str = "") -> Reply {
  @get("{what}?filter={filter.percent_encode()}&{rest}")
}

// Returns the body that accepts the invitation.
pub fn Firm.invite(self, admin: TestClient, role: Str) -> Text {
  sent = admin.post("{@path}/invitations", json.object().put("role", role).finish())
  json.object().put("code", sent.text_at("code")).finish()
}

pub fn Firm.hire(self, name: Str, role: Str) -> User {
  user = signed_up(name)
  expect user.client.post("/join", @invite(@admin, role)).status() == 201
  user
}

// The wrist's range narrows from ±120° to -30°..60° as the elbow folds to 90°. The elbow is held
// to 0°..150° whatever the shoulder does.
pub fn model_json(name: Str) -> Text {
  wrist: List<Breakpoint> = [
    Breakpoint { at: 0, lower: -120_000, upper: 120_000 },
    Breakpoint { at: 90_000, lower: -30_000, upper: 60_000 },
  ]
  elbow: List<Breakpoint> = [Breakpoint { at: 0, lower: 0, upper: 150_000 }]
  tables: List<Table> = [
    Table { joint: "wrist", driver: "elbow", breakpoints: wrist },
    Table { joint: "elbow", driver: "shoulder", breakpoints: elbow },
  ]
  joints: List<Text> = ["shoulder", "elbow", "wrist"]
  json.object().put("name", name).put("joints", joints).put("tables", tables).finish()
}

pub fn Firm.add_model(self, name: Str) -> Text {
  @admin.post("{@path}/models", model_json(name)).text_at("id")
}

pub fn Firm.add_cell(self, customer: Str, name: Str) -> Text {
  body = json.object().put("customer", customer).put("name", name).finish()
  @admin.post("{@path}/cells", body).text_at("id")
}

pub fn key_json(user: TestClient) -> Text {
  json.object()
    .put("label", "for {user.name}")
    .put("password", "{user.name}'s long password")
    .finish()
}

// `key_path` is where its key is revoked.
pub data CellController { client: TestClient, cell_id: Text, key_path: Text }

pub fn CellController.key_id(self) -> Text { @key_path.cut_last('/').1 else panic("it's a path") }

pub fn Firm.keys_of(self, cell: CellController) -> Text { "{@path}/cells/{cell.cell_id}/keys" }

// Adds a cell, and a key for it.
pub fn Firm.add_controller(self, customer: Str, cell: Str) -> CellController {
  @add_key(@add_cell(customer, cell), "{customer}-{cell}")
}

pub fn Firm.add_key(self, cell_id: Str, client_name: Str) -> CellController {
  path = "{@path}/cells/{cell_id}/keys"
  made = @admin.post(path, key_json(@admin))
  client = as_user(client_name).with_header("authorization", "Bearer {made.text_at("key")}")
  CellController { client, cell_id, key_path: "{path}/{made.text_at("id")}" }
}

fn pose_object(model_id: Str, elbow: Int, wrist: Int) -> json.Writer {
  angles = json.object().put("shoulder", 0).put("elbow", elbow).put("wrist", wrist)
  json.object().put("model_id", model_id).object("angles", angles)
}

pub fn pose_json(model_id: Str, elbow: Int, wrist: Int) -> Text {
  pose_object(model_id, elbow, wrist).finish()
}

pub fn CellController.submit(self, model_id: Str, elbow: Int, wrist: Int) -> Reply {
  @client.post("/poses", pose_json(model_id, elbow, wrist))
}

// An integrator with five poses, a minute apart. Their violations' margins tell them apart.
pub fn firm_with_poses(name: Str) -> Firm {
  firm = add_firm(name)
  (small, large) = (firm.add_model("small"), firm.add_model("large"))
  (weld, glue) = (firm.add_controller("Volt", "weld"), firm.add_controller("Amp", "glue"))
  for (cell, model, elbow, wrist) in [
    (weld, small[..], 0, 120_030),
    (weld, large[..], 150_010, 60_050),
    (glue, small[..], 0, 0),
    (glue, small[..], -20, 0),
    (glue, large[..], 90_000, -30_040),
  ] {
    expect cell.submit(model, elbow, wrist).status() == 201
    wait(1m)
  }

  firm
}

pub fn search_json(name: Str, filter: Str, sort: Str = "") -> Text {
  json.object().put("name", name).put("filter", filter).put("sort", sort).finish()
}

// A cell whose controller teaches points of one model.
pub data Station { firm: Firm, controller: CellController, model: Text }

pub fn add_station(name: Str) -> Station { add_firm(name).add_station("Volt", "weld-1", "arm-6") }

pub fn Firm.add_station(self, customer: Str, cell: Str, model: Str) -> Station {
  Station { firm: self, controller: @add_controller(customer, cell), model: @add_model(model) }
}

pub fn Station.in_new_cell(self, customer: Str, cell: Str) -> Station {
  Station { ..copy self, controller: @firm.add_controller(customer, cell) }
}

pub fn Station.with_new_model(self, name: Str) -> Station {
  Station { ..copy self, model: @firm.add_model(name) }
}

pub fn Station.with_new_key(self) -> Station {
  Station { ..copy self, controller: @firm.add_key(@controller.cell_id, "renewed") }
}

pub fn Station.revoke_key(self) -> Reply { @firm.admin.delete(@controller.key_path) }

// Sends a pose with no label and no time.
pub fn Station.submit(self, elbow: Int, wrist: Int) -> Reply {
  @controller.submit(@model, elbow, wrist)
}

pub fn Station.post(self, body: Str) -> Reply { @controller.client.post("/poses", body) }

pub fn Station.post_under(self, key: Str, body: Str) -> Reply {
  @controller.client.with_header("idempotency-key", key).post("/poses", body)
}

// By default its wrist is 2,500 past the limit. The scene begins a month after that day.
pub data Taught {
  at: Text? = "2027-02-01T09:00:00Z",
  label: Text? = "door/P1",
  elbow: Int = 45_000,
  wrist: Int = 92_500,
}

pub fn flagged_at(time: Str) -> Taught { Taught { at: "2027-02-01T{time}:00Z" } }
pub fn clean_at(time: Str) -> Taught { Taught { ..flagged_at(time), wrist: 89_000 } }

pub fn Taught.body(self, model_id: Str) -> Text {
  pose_object(model_id, @elbow, @wrist).put("label", @label).put("recorded_at", @at).finish()
}

pub fn Station.send(self, pose: Taught) -> Reply { @post(pose.body(@model)) }

// Returns the pose's id.
pub fn Station.teach(self, pose: Taught) -> Text { @send(pose).text_at("id") }

pub fn Station.get(self, path: Str) -> Reply { @firm.get(path) }
pub fn Station.find(self, what: Str, filter: Str) -> Reply { @firm.find(what, filter) }

pub fn decision_json(action: Str, reason: Str = "Cable rerouted", joint: Str = "wrist") -> Text {
  json.object().put("joint", joint).put("action", action).put("reason", reason).finish()
}

pub fn Station.decide(self, person: TestClient, pose: Str, body: Str) -> Reply {
  person.post("{@firm.path}/poses/{pose}/decisions", body)
}

// Whether that's how many are stored, for all integrators together.
pub fn has_rows(poses: Int, violations: Int) -> Bool {
  test_db.rows("select id from pose").size == poses
    and test_db.rows("select joint from violation").size == violations
}
