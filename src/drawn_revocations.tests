// Compares drawn revocations with a plain list of the keys that are live. Whichever cell and key
// are named, the reply has to say what became of the key.
import keys
import random
import tasks
import server/scenarios
import ./draws { pick }
import ./scenes { CellController, Firm, add_firm, with_server }

with scenarios, Keys, keys.KeyChecks = scenes.database_password()

data Issued { firm: Firm, model: Text, controller: CellController, is_live: Bool = true }

fn Issued.id(self) -> Text { @controller.key_id() }
fn Issued.cell_keys(self) -> Text { @firm.keys_of(@controller) }

// One of its cells has two keys.
fn issue_keys(name: Str) -> List<Issued> {
  firm = add_firm(name)
  (model, weld) = (firm.add_model("arm"), firm.add_controller(name, "weld"))
  [firm.add_key(weld.cell_id, "{name}-spare"), firm.add_controller(name, "glue"), weld].map(
    controller => Issued { firm, model, controller }
  )
}

fn expect_just_the_live_keys(issued: [Issued]) {
  for key in issued {
    expect key.controller.submit(key.model, 0, 0).status() == if key.is_live { 201 } else { 401 }
    expect key.firm.admin.get(key.cell_keys()).contains(key.id()) == key.is_live
  }
}

test "a revocation succeeds exactly when it ends a key, and all refusals are alike" (seed: u64) {
  set_time_limit(2m)
  with_server(() => {
    var rng = random.new(seed)
    var issued = issue_keys("acme") + issue_keys("bolt"), refusals = Set<Text>()
    for _ in 0..10 {
      (named, at) = (pick(edit rng, issued), rng.below(issued.size))
      real = issued[at].id()
      id = if rng.chance(0.8) { real } else { pick(edit rng, ["nope", "%27", "%25", "{real}%20"]) }
      reply = named.firm.admin.delete("{named.cell_keys()}/{id}")
      if id == real and issued[at].is_live and issued[at].cell_keys() == named.cell_keys() {
        expect reply.status() == 204
        issued[at].is_live = false
      } else {
        expect reply.status() == 404
        refusals.add(reply.body)
      }

      expect refusals.size <= 1
      expect_just_the_live_keys(issued)
    }
  })
}

// There are more of them than the server has connections.
test "of many who revoke a key at once, just one succeeds" {
  with_server(() => {
    issued = issue_keys("acme")
    key = issued[0]
    statuses = tasks.map_index(20, _ => key.firm.admin.delete(key.controller.key_path).status())
    expect statuses.sorted() == [204] + List.filled(19, 404)
    expect_just_the_live_keys([Issued { ..copy key, is_live: false }] + issued[1..])
  })
}
