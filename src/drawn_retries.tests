// Compares drawn runs of poses with a plain model of retries. The model only knows what a pose
// means, and each request spells it in a way of its own.
import json
import keys
import random { Rng }
import server/scenarios { day, move_clock }
import server/test_db
import ./draws { pick }
import ./scenes { add_station, with_server }

with scenarios, Keys, keys.KeyChecks = scenes.database_password()

data Pose {
  model_id: Text,
  elbow: Int = -1,
  wrist: Int = 0,
  label: Text? = none,
  second: Int? = none,
}

// Each differs from the first in just one way.
fn near_poses(model_id: Text, other_model_id: Text) -> List<Pose> {
  [
    Pose { model_id },
    Pose { model_id: other_model_id },
    Pose { model_id, elbow: 0, wrist: -1 },
    Pose { model_id, label: "P1" },
    Pose { model_id, second: 1 },
  ]
}

fn Pose.spelled(self, edit rng: Rng) -> Text {
  angles =
    spelled_object(edit rng, [("shoulder", "0"), ("elbow", "{@elbow}"), ("wrist", "{@wrist}")])
  model_id = pick(edit rng, [copy @model_id, @model_id.upper_ascii()])
  var members: List<(Text, Text)> = [("model_id", json.quote(model_id)), ("angles", angles)]
  if @label is not none or rng.chance(0.5) { members.push(("label", json.encode(@label))) }
  if @second is some(second) {
    times: List<Text> = ["2027-02-01T10:00:0{second}Z", "2027-02-01T11:00:0{second}.000+01:00"]
    members.push(("recorded_at", json.quote(pick(edit rng, times))))
  }

  spelled_object(edit rng, members)
}

fn spelled_object(edit rng: Rng, take members: List<(Text, Text)>) -> Text {
  rng.shuffle(edit members)
  gap = pick(edit rng, ["", " "])
  "\{" + members.map(((name, value)) => "{json.quote(name)}:{gap}{value}").join(",{gap}") + "}"
}

test "a pose is recorded once under each idempotency key, however it's spelled" (seed: u64) {
  set_time_limit(5m)
  with_server(() => {
    var rng = random.new(seed)
    weld = add_station("acme")
    poses = near_poses(weld.model, weld.firm.add_model("arm-7"))
    stations = [weld.with_new_key(), weld.in_new_cell("Volt", "glue"), weld]

    var receipts = Map<(Text, Text, Pose), Text>()  // By the cell and the idempotency key.
    var used_today = Map<(Text, Text), Pose>()  // By the controller's key and the idempotency key.
    for _ in 0..60 {
      if rng.chance(0.15) {
        move_clock(day * 2)
        used_today = Map()
      }

      (station, pose) = (pick(edit rng, stations), pick(edit rng, poses))
      key: Text = pick(edit rng, ["P7", "P8"])
      reply = station.post_under(key, pose.spelled(edit rng))
      if used_today.get_or_insert((station.controller.key_path, key), pose) != pose {
        expect reply.status() == 409 and reply.text_at("code") == "key_reused"
      } else {
        first = receipts.get_or_insert((station.controller.cell_id, key, pose), reply.body)
        expect reply.status() == 201 and reply.body == first
      }

      expect test_db.rows("select id from pose").size == receipts.size
    }
  })
}
