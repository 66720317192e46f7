// The tests in this folder break each rule on purpose. The mutations never do, so nothing else
// would notice if a rule were weakened or removed. Each asks who may make an edit, which runs all
// of `State.rules`.
import server/saved_state
import ../../share/film { Camera }
import ../../share/stages { Stage }
import ../../share/turns { Wish }
import ../helpers/swaps { pentax }
import ../pairing { Pairing, Seat }
import ../roles { Role }
import ../roll { Departure, Roll, Step }
import ../state { KitItem, Request, State }

// Returns whether the rules let `user_id` make this edit. The user "lab" is staff.
fn is_allowed(before: State, user_id: Str, make_edit: fn(edit State, Str)) -> Bool {
  role = if user_id == "lab" { Role.staff } else { Role.member }
  var after = copy before, tx = saved_state.fake_tx(user_id, Moment.epoch(), role.rank())
  make_edit(edit after, user_id)
  saved_state.run_rules(before, after, edit tx)
  tx.broken_rule is none
}

// Returns which of three photographers and the lab may make this edit, which is told who is trying.
pub fn who_may_in_own_name(before: State, make_edit: fn(edit State, Str)) -> Text {
  ["ann", "bo", "cy", "lab"].filter(user_id => is_allowed(before, user_id, make_edit)).join(" ")
}

pub fn who_may(before: State, make_edit: fn(edit State)) -> Text {
  who_may_in_own_name(before, (db, _) => make_edit(edit db))
}

pub fn who_may_change(was: Roll, roll: Roll) -> Text {
  var before = State {}
  before.rolls.put("roll", was)
  who_may(before, db => db.rolls.put("roll", roll))
}

// Ann is waiting to go first.
pub fn who_may_start(roll: Roll) -> Text {
  who_may(with_queue(["ann"]), db => {
    db.rolls.put("roll", roll)
    db.requests.remove("ann")
  })
}

// ## Rows to start from

pub const another_day = Moment.epoch() + 24h

pub fn request(wish: Wish, camera: Camera = pentax) -> Request {
  Request { wish, cameras: [camera], since: Moment.epoch(), ticket: "1" }
}

// Ann goes first, on a roll of 24 frames.
pub fn sample_roll(stage: Stage, second_id: Str = "bo", first_id: Str = "ann") -> Roll {
  first = Seat { user_id: first_id, wish: :first, camera: pentax }
  second = Seat { user_id: second_id, wish: :second, camera: pentax }
  pairing = Pairing { first, second, size: :size_135, speed: 400 }
  Roll { number: 1, pairing, paired_at: Moment.epoch(), frame_bound: 24, stage }
}

pub fn unconfirmed(stage: Stage = :with_first) -> Roll {
  Roll { ..sample_roll(stage), has_confirmed_second: false }
}

pub fn vacant(departures: List<Departure>, stage: Stage = :with_first) -> Roll {
  roll = unconfirmed(stage)
  Roll { ..roll, pairing: Pairing { ..roll.pairing, second: none }, departures }
}

// Cy has taken Bo's place.
pub fn refilled(is_confirmed: Bool, first_id: Str = "ann") -> Roll {
  roll = sample_roll(:with_first, "cy", first_id)
  Roll {
    ..roll,
    has_confirmed_second: is_confirmed,
    departures: [departure("bo")],
    replaced_at: Moment.epoch(),
  }
}

pub fn departure(by_id: Str) -> Departure {
  now = Moment.epoch()
  Departure { user_id: "bo", joined_at: now, left_at: now, by_id, reason: "Sorry.", ticket: "1" }
}

pub fn step(stage: Stage, user_id: Str) -> Step {
  Step { stage, at: Moment.epoch(), user_id, message: "Because." }
}

pub fn with_roll(stage: Stage) -> State {
  var db = State {}
  db.rolls.put("roll", sample_roll(stage))
  db
}

// Each of them is waiting to go first. All the photographers own a Pentax.
pub fn with_queue(user_ids: [Str]) -> State {
  var db = State {}
  for user_id in ["ann", "bo", "cy"] { db.cameras.put((user_id, "1"), KitItem { camera: pentax }) }
  for i, user_id in user_ids {
    db.requests.put(user_id, Request { ..request(:first), ticket: "{i + 1}" })
  }

  db
}
