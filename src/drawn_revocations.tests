// Compares drawn revocations with a plain list of the keys that are live. Whichever cell and key
// are named, the reply has to say what became of the key.
import keys
import random
import tasks
import server/scenarios
import ./draws { pick }
import ./scenes { Station, add_station, with_server }

with scenarios, Keys, keys.KeyChecks = scenes.database_password()

fn Station.key_id(self) -> Text { @controller.key_id() }
fn Station.cell_keys(self) -> Text { @firm.keys_of(@controller) }

// A station for each key. One of the cells has two.
fn issue_keys(name: Str) -> List<Station> {
  weld = add_station(name)
  [weld.with_new_key(), weld.in_new_cell("Volt", "glue"), weld]
}

fn expect_just_the_live_keys(issued: [Station], live: [Text]) {
  for station in issued {
    is_live = live.has(station.key_id())
    expect station.submit(0, 0).status() == if is_live { 201 } else { 401 }
    expect station.firm.admin.get(station.cell_keys()).contains(station.key_id()) == is_live
  }
}

test "a revocation succeeds exactly when it ends a key, and all refusals are alike" (seed: u64) {
  set_time_limit(2m)
  with_server(() => {
    var rng = random.new(seed)
    var issued = issue_keys("acme") + issue_keys("bolt"), refusals = Set<Text>()
    var live = issued.map(station => station.key_id())
    for _ in 0..10 {
      (named, at) = (pick(edit rng, issued), rng.below(issued.size))
      real = issued[at].key_id()
      id = if rng.chance(0.8) { real } else { pick(edit rng, ["nope", "%27", "%25", "{real}%20"]) }
      reply = named.firm.admin.delete("{named.cell_keys()}/{id}")
      if id == real and live.has(id) and issued[at].cell_keys() == named.cell_keys() {
        expect reply.status() == 204
        live.retain(other => other != id)
      } else {
        expect reply.status() == 404
        refusals.add(reply.body)
      }

      expect refusals.size <= 1
      expect_just_the_live_keys(issued, live)
    }
  })
}

// There are more of them than the server has connections.
test "of many who revoke a key at once, just one succeeds" {
  with_server(() => {
    issued = issue_keys("acme")
    statuses = tasks.map_index(20, _ => issued[0].revoke_key().status())
    expect statuses.sorted() == [204] + List.filled(19, 404)
    expect_just_the_live_keys(issued, issued[1..].map(station => station.key_id()))
  })
}
