// These tests run the real server beside an empty database, on a simulated network and clock.
import json
import keys { FakeKeys }
import server/db { Schema }
import server/scenarios { anonymous }
import server/test_db

with scenarios

// The test database accepts any client, so its password is empty.
with Keys, KeyChecks = FakeKeys.with_keys([("DATABASE_URL", "".bytes)])

fn with_server(scene: fn()) { test_db.run(main, database.Migrations.steps, scene) }

fn login(name: Str) -> Text {
  json.object().put("name", name).put("password", "{name}'s long password").finish()
}

test "a name opens one account" {
  with_server(() => {
    opened = anonymous().post("/accounts", login("ann"))
    expect opened.status() == 201 and opened.text_at("name") == "ann"
    expect anonymous().post("/accounts", login("Ann")).status() == 409
    expect anonymous().post("/accounts", `{"name":"bo","password":"short"}`).status() == 400
  })
}
