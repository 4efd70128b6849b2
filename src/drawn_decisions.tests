// Compares drawn runs of teachings and decisions with the model in plain_status.tests. There are
// few points, angles and times, so that they often meet, and two integrators use the same ones.
import json
import keys
import random { Rng }
import time
import server/scenarios { TestClient, move_clock }
import ./draws { pick }
import ./plain_status { Decision, History, Standing, Teaching }
import ./replies { page_field }
import ./scenes { Station, Taught, add_station, decision_json, with_server }

with scenarios, Keys, keys.KeyChecks = scenes.database_password()

// The scene begins at 09:00 on that day, and may get past the third and the fourth.
const times = [
  "2027-02-01T00:00:00Z",
  "2027-02-01T00:00:00.000001Z",
  "2027-03-01T10:30:00Z",
  "2027-03-01T12:30:00Z",
  "2099-01-01T00:00:00Z",
]

// The elbow's angle and the wrist's. The first two have the same violation of the elbow.
const angles = [(-1, 130_000), (-1, 0), (0, 0)]

// `receipts` has the first reply to each pose, by its id.
data Run {
  stations: List<Station>,
  people: List<TestClient>,
  history: History = History {},
  receipts: Map<Text, Text> = Map(),
}

fn new_run(name: Str) -> Run {
  weld = add_station(name)
  Run {
    people: [weld.firm.admin, weld.firm.hire("{name}-quality", "quality").client],
    stations: [copy weld, weld.in_new_cell("Volt", "weld-2"), weld.with_new_model("arm-7")],
  }
}

fn Run.teach(edit self, edit rng: Rng) {
  station = if rng.chance(0.8) { copy @stations[0] } else { pick(edit rng, @stations) }
  label: Text? = pick(edit rng, [some("P1"), some("P1"), some("P1"), some("p1"), none])
  (at, (elbow, wrist)) = (pick(edit rng, times), pick(edit rng, angles))
  receipt = station.send(Taught { at, label, elbow, wrist })
  @receipts[receipt.text_at("id")] = receipt.body
  @history.poses.push(Teaching {
    id: receipt.text_at("id"),
    cell_id: station.controller.cell_id,
    model_id: station.model,
    label,
    at: time.parse(at) else panic("it's RFC 3339"),
    angles: (elbow, wrist),
  })
}

fn Run.decide(edit self, edit rng: Rng, reason: Str) {
  (person, pose) = (pick(edit rng, @people), pick(edit rng, @history.poses))
  (action, joint) =
    (pick(edit rng, ["waive", "waive", "reopen"]), pick(edit rng, ["elbow", "wrist"]))
  reply = @stations[0].decide(person, pose.id, decision_json(action, reason, joint))
  if not @receipts[pose.id].contains(joint) {
    expect reply.status() == 400
  } else if not @history.allows(action, pose, joint) {
    expect reply.status() == 409
  } else {
    @history.decisions.push(Decision {
      id: reply.text_at("id"),
      pose,
      joint,
      action,
      by: person.name,
      reason,
    })
  }
}

fn standing_in(violation: json.Node) -> Standing {
  Standing {
    status: violation.at("status").text(),
    waived_by: violation.at("waived_by").opt_text(),
    waiver_reason: violation.at("waiver_reason").opt_text(),
  }
}

fn Run.expect_statuses(self) {
  page = json.parse(@stations[0].get("violations").body)
  for violation in page.at("items").items() {
    id = violation.at("pose_id").text()
    pose = @history.poses.first_where(pose => pose.id == id) else panic("it's the integrator's")
    expect standing_in(violation) == @history.standing(pose, violation.at("joint").text())
  }
}

data Verdict is json.Json { flagged: Bool, margin: Int, violations: Set<Recorded> }
data Recorded { joint: Text, angle: Int, lower: Int, upper: Int, margin: Int }

// Whatever has happened since, it has the verdict that its controller was given.
fn Run.expect_pose(self, pose: Teaching) {
  stored = @stations[0].get("poses/{pose.id}")
  expect json.decode<Verdict>(stored.body) == json.decode<Verdict>(@receipts[pose.id])
  expect stored.json_at("superseded") == "{@history.is_superseded(pose)}"
  doc = json.parse(stored.body)
  for violation in doc.at("violations").items() {
    expect standing_in(violation) == @history.standing(pose, violation.at("joint").text())
  }

  list = @stations[0].get("poses/{pose.id}/decisions")
  expect page_field<Text>(list, "id") == @history.covering(pose).map(made => copy made.id)
}

test "statuses agree with a plain history of teachings and decisions" (seed: u64) {
  set_time_limit(5m)
  with_server(() => {
    var rng = random.new(seed)
    var runs = [new_run("acme"), new_run("bolt")]
    for step in 0..100 {
      if step % 25 == 24 { move_clock(1h) }
      edit run = runs[if rng.chance(0.8) { 0 } else { 1 }]
      if run.history.poses.is_empty() or rng.chance(0.25) {
        run.teach(edit rng)
      } else {
        run.decide(edit rng, "reason {step}")
      }

      run.expect_statuses()
    }

    for run in runs {
      for pose in run.history.poses { run.expect_pose(pose) }
    }
  })
}
