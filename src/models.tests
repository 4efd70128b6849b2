import keys
import server/scenarios
import ./scenes { add_firm, model_json, with_server }

with scenarios, Keys, keys.KeyChecks = scenes.database_password()

test "an engineer stores a model, which quality staff can only read" {
  with_server(() => {
    acme = add_firm("acme")
    (eve, quinn) = (acme.hire("eve", "engineer").client, acme.hire("quinn", "quality").client)
    models = "{acme.path}/models"
    expect quinn.post(models, model_json("arm")).status() == 403
    id = eve.post(models, model_json("arm")).text_at("id")
    expect eve.post(models, model_json("arm")).text_at("code") == "name_taken"

    expect quinn.get(models).text_at("items.0.name") == "arm"
    expect quinn.get("{models}/{id}").body == `{"id":"` + id + `",` + model_json("arm")[1..]
    expect quinn.delete("{models}/{id}").status() == 403
    expect eve.delete("{models}/{id}").status() == 204
    expect eve.get("{models}/{id}").status() == 404
  })
}

test "a bad model is refused, with the field that's at fault" {
  with_server(() => {
    acme = add_firm("acme")
    for (good, bad, field) in [
      (`"at":90000`, `"at":0`, "tables[0].breakpoints[1].at"),
      (`"at":90000`, `"at":-1`, "tables[0].breakpoints[1].at"),
      (`"at":90000`, `"at":90000.5`, "tables[0].breakpoints[1].at"),
      (`"at":90000`, `"at":1000000001`, "tables[0].breakpoints[1].at"),
      (`"lower":0`, `"lower":150001`, "tables[1].breakpoints[0].lower"),
      (`{"at":0,"lower":0,"upper":150000}`, "", "tables[1].breakpoints"),
      (`"joint":"wrist"`, `"joint":"hand"`, "tables[0].joint"),
      (`"driver":"shoulder"`, `"driver":"hand"`, "tables[1].driver"),
      (`"driver":"shoulder"`, `"driver":"elbow"`, "tables[1].driver"),
      (`"wrist"]`, `"wrist","elbow"]`, "joints[3]"),
      (`"wrist"]`, `"wrist","a\u0000"]`, "joints[3]"),
      (`"arm"`, `" "`, "name"),
    ] {
      reply = acme.admin.post("{acme.path}/models", model_json("arm").replace(good, bad))
      expect reply.status() == 400 and reply.text_at("field") == field
    }

    expect acme.admin.get("{acme.path}/models").int_at("items.size") == 0
  })
}
