// A retry is the same pose from the same cell under the same idempotency key. It isn't stored
// again.
import error
import json
import sha256
import server/db { Tx }
import server/http { SignedIn }
import server/repeats
import server/row
import server/row_ids { Id }
import ./access { Controller, Poses }
import ./poses { NewPose }

// A request that has an idempotency key. `key` keeps a different pose from using it for a day, and
// `hash` is stored with the pose, so it finds a retry however late and under any of the cell's
// keys. Poses from earlier builds were stored with `hash_as_sent`.
pub type Attempt { key: repeats.Key, hash: Hash, hash_as_sent: Hash }

pub type Hash = [u8; 32]

// Returns none if the request has no idempotency key.
pub fn attempt_of(request: http.Request, caller: SignedIn<Text>, new: NewPose) -> Attempt? {
  text = try request.header("idempotency-key")
  if text.is_empty() {
    fail error.with_field(error.bad_request("can't be empty", code: "odd_key"), "idempotency-key")
  }

  // The order of a JSON object's members means nothing, and a retry's may differ.
  angles = Map.of(new.angles.keys().sorted(), joint => (copy joint, new.angles[joint]))
  sorted = NewPose { ..copy new, angles }
  Attempt {
    key: repeats.key(request, whose: caller.id, text, compared: sorted),
    hash: hash_of(text, sorted),
    hash_as_sent: hash_of(text, new),
  }
}

fn hash_of(key: Str, new: NewPose) -> Hash { sha256.sha256(json.quote(key) + json.encode(new)) }

// Returns the id of a retry's first try, or else of the pose that `insert` adds. That has to store
// the hash with the pose, and return none if the cell already has a pose with it.
pub fn insert_once(
  controller: Controller,
  edit tx: Tx,
  keyed: Attempt?,
  insert: fn(edit Tx, Hash?) -> Id<Poses>? fails error.Error,
) -> Id<Poses> {
  attempt = keyed else return row.required(insert(edit tx, none))
  match tx.claim_key(attempt.key) {
    :first | :lapsed => {
      // A twin under another of the cell's keys can be stored between the look and the insert.
      id = first_try(controller, edit tx, attempt)
        else insert(edit tx, attempt.hash)
        else row.required(first_try(controller, edit tx, attempt))

      // This marks the key as used, without which the library wouldn't commit. There's no reply to
      // keep with it, since a retry finds its pose by the hash, even after the key has lapsed.
      tx.remember("")
      id
    }
    :same(_) => row.required(first_try(controller, edit tx, attempt))
    :different(key_reused) => fail key_reused
    :running => fail repeats.still_running()
    :unsettled => fail repeats.unsettled()
  }
}

// An earlier build may have stored it under both hashes, and then its reply had the one as sent.
fn first_try(controller: Controller, edit tx: Tx, attempt: Attempt) -> Id<Poses>? {
  tx.one<Id<Poses>>("""
    select id from {controller.poses()}
    where cell_id = {controller.cell_id} and request_hash in ({attempt.hash}, {attempt.hash_as_sent})
    order by request_hash = {attempt.hash_as_sent} desc limit 1
    """)
}
