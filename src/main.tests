// These tests run the real server beside an empty database, on a simulated network and clock.
import json
import keys { FakeKeys }
import server/db { Schema }
import server/scenarios { TestClient, anonymous, as_user }
import server/test_db

with scenarios

// The test database accepts any client, so its password is empty.
with Keys, KeyChecks = FakeKeys.with_keys([("DATABASE_URL", "".bytes)])

fn with_server(scene: fn()) {
  operator = ["OPERATOR_NAME=operator", "OPERATOR_PASSWORD=operator's long password"]
  test_db.run(main, database.Migrations.steps, settings: operator, scene)
}

fn login(name: Str) -> Text {
  json.object().put("name", name).put("password", "{name}'s long password").finish()
}

fn log_in(name: Str) -> TestClient {
  as_user(name).with_login(anonymous().post("/session", login(name)))
}

test "a name opens one account" {
  with_server(() => {
    opened = anonymous().post("/accounts", login("ann"))
    expect opened.status() == 201 and opened.text_at("name") == "ann"
    expect anonymous().post("/accounts", login("Ann")).status() == 409
    expect anonymous().post("/accounts", `{"name":"bo","password":"short"}`).status() == 400
  })
}

test "a session ends at a logout, or a new password" {
  with_server(() => {
    (first, second, third) = (log_in("operator"), log_in("operator"), log_in("operator"))
    expect first.delete("/session").status() == 204
    expect first.delete("/session").status() == 401

    change = `{"old_password":"operator's long password","password":"another long password"}`
    expect second.put("/password", change).status() == 200
    expect third.delete("/session").status() == 401
    expect anonymous().post("/session", login("operator")).status() == 401
  })
}
