import keys
import server/scenarios { anonymous }
import ./scenes { logged_in, login, with_server }

with scenarios, Keys, keys.KeyChecks = scenes.database_password()

test "a name opens one account" {
  with_server(() => {
    opened = anonymous().post("/accounts", login("ann"))
    expect opened.status() == 201 and opened.text_at("name") == "ann"
    expect anonymous().post("/accounts", login("Ann")).status() == 409
    expect anonymous().post("/accounts", `{"name":"bo","password":"short"}`).status() == 400
  })
}

test "a session ends at a logout, or a new password" {
  with_server(() => {
    (first, second, third) = (logged_in("operator"), logged_in("operator"), logged_in("operator"))
    expect first.delete("/session").status() == 204
    expect first.delete("/session").status() == 401

    change = `{"old_password":"operator's long password","password":"another long password"}`
    expect second.put("/password", change).status() == 200
    expect third.delete("/session").status() == 401
    expect anonymous().post("/session", login("operator")).status() == 401
  })
}
