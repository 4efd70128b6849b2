import keys
import server/scenarios
import ./replies { margins }
import ./scenes { add_firm, firm_with_poses, search_json, with_server }

with scenarios, Keys, keys.KeyChecks = scenes.database_password()

test "a saved search finds what matches when it's run" {
  with_server(() => {
    acme = firm_with_poses("acme")
    (quinn, searches) = (acme.hire("quinn", "quality").client, "{acme.path}/searches")
    body = search_json("wrists", `joint = "wrist"`, "margin")
    saved = "{searches}/{quinn.post(searches, body).text_at("id")}"
    expect quinn.post(searches, body).text_at("code") == "name_taken"
    expect acme.admin.get(searches).text_at("items.0.filter") == `joint = "wrist"`
    expect margins(quinn.get("{saved}/violations")) == [30, 40, 50]

    _ = acme.add_controller("Ohm", "pack").submit(acme.add_model("new"), 0, 120_035)
    page = quinn.get("{saved}/violations?limit=2")
    expect margins(page) == [30, 35] and page.int_at("total") == 4

    expect quinn.delete(saved).status() == 204
    expect quinn.get("{saved}/violations").status() == 404
  })
}

test "a search that couldn't be run isn't saved" {
  with_server(() => {
    acme = add_firm("acme")
    for (filter, sort) in [
      ("margin >", ""),
      ("speed > 1", ""),
      (`margin = "far"`, ""),
      ("", "speed"),
    ] {
      expect acme.admin.post("{acme.path}/searches", search_json("bad", filter, sort)).status()
        == 400
    }

    expect acme.admin.get("{acme.path}/searches").int_at("items.size") == 0
  })
}
