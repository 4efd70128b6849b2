import keys
import server/access_test { Customer }
import server/scenarios
import ./scenes { Taught, add_firm, decision_json, search_json, with_server }

with scenarios, Keys, keys.KeyChecks = scenes.database_password()

fn set_up_integrator(name: Str) -> Customer {
  firm = add_firm(name)
  weld = firm.add_station("{name} customer", "{name} weld", "{name} arm")
  glue = weld.in_new_cell("{name} customer", "{name} glue")
  _ = firm.add_model("{name} unused arm")
  for station in [weld, glue] {
    pose = station.teach(Taught { label: name, elbow: -1, wrist: 130_000 })
    _ = station.decide(firm.admin, pose, decision_json("waive", "{name} reason", "elbow"))
  }

  engineer = firm.hire("{name}-engineer", "engineer").client
  quality = firm.hire("{name}-quality", "quality").client
  _ = quality.post("{firm.path}/searches", search_json("{name} search", "margin > 0"))
  spare = firm.hire("{name}-spare", "admin")

  at = "/integrators/:integrator"
  Customer {
    people: [firm.admin, engineer, quality, weld.controller.client],
    refused: [
      (quality, "POST PUT DELETE {at}/* except {at}/searches/* {at}/poses/:id/decisions"),
      (quality, "{at}/people/*"),
      (quality, "{at}/cells/:id/keys/*"),
      (engineer, "{at}/people/*"),
      (engineer, "{at}/invitations"),
      (weld.controller.client, "/* except /poses /accounts /session /healthz"),
    ],
    leavers: [
      (spare.client, firm.admin.new_request("DELETE", "{firm.path}/people/{spare.id}", "")),
      (glue.controller.client, firm.admin.new_request("DELETE", glue.controller.key_path, "")),
    ],
  }
}

// This finds each route by itself, including any that's added later.
test "each route keeps integrators apart, and each role in its place" {
  set_time_limit(5m)

  access_test.run(with_server, set_up_integrator, [
    :shared_input("POST /join", "code"),  // An invitation works for whoever has it.
    :untested("POST /integrators"),       // Only the operator may, as integrators.tests shows.
  ])
}
