import system { FakeDisk }
import server/rules
import ../../share/stages { Stage }
import ../helpers/swaps { olympus, pentax }
import ../pairing { Pairing }
import ../roll { Departure }
import ../state { KitItem, Request, database, store_options }
import ./trials {
  another_day, departure, refilled, request, sample_roll, vacant, who_may, who_may_start,
  with_queue, with_roll,
}

fn who_may_pair(anns_request: Request?, removes_it: Bool = true) -> Text {
  var before = with_queue([])
  if anns_request is some(waiting) { before.requests.put("ann", waiting) }
  who_may(before, db => {
    db.rolls.put("roll", sample_roll(:with_first))
    if removes_it { db.requests.remove("ann") }
  })
}

test "a request gets one roll, on its own terms" {
  expect who_may_pair(request(:first)) == "bo"
  expect who_may_pair(request(:first), removes_it: false) == ""
  expect who_may_pair(request(:second)) == ""
  expect who_may_pair(request(:first, olympus)) == ""
  expect who_may_pair(none) == ""
}

const another_camera = Camera { ..pentax, name: "Someone else's" }

test "the one who asks brings a camera of their own, and doesn't wait as well" {
  roll = sample_roll(:with_first)
  borrowed = Seat { user_id: "bo", wish: :second, camera: another_camera }
  expect who_may_start(Roll { ..roll, pairing: Pairing { ..roll.pairing, second: borrowed } }) == ""

  also_waiting = who_may(with_queue(["ann"]), db => {
    db.rolls.put("roll", roll)
    db.requests.remove("ann")
    db.requests.put("bo", request(:second))
  })

  expect also_waiting == ""
}

test "one change puts nobody on two rolls" {
  var before = with_queue([])
  before.requests.put("cy", request(:second))
  for first_id in ["ann", "di"] {
    roll = refilled(false, first_id)
    before.rolls.put(first_id, Roll { ..roll, pairing: Pairing { ..roll.pairing, second: none } })
  }

  allowed = who_may(before, db => {
    for first_id in ["ann", "di"] { db.rolls.put(first_id, refilled(false, first_id)) }
    db.requests.remove("cy")
  })

  expect allowed == ""
}

test "a roll isn't erased, and no photographer or camera is simply swapped for another" {
  before = with_roll(:with_first)
  expect who_may(before, db => db.rolls.put("roll", sample_roll(:with_first, "cy"))) == ""
  expect who_may(before, db => db.rolls.put("roll", sample_roll(:with_first, "bo", "cy"))) == ""
  expect who_may(before, db => db.rolls.remove("roll")) == ""

  roll = sample_roll(:with_first)
  (first, second) = (roll.pairing.first, roll.pairing.second else panic("it has one"))
  changed = each(
    Pairing { ..roll.pairing, first: Seat { ..first, camera: another_camera } },
    Pairing { ..roll.pairing, second: Seat { ..second, camera: another_camera } },
  )
  expect who_may(before, db => db.rolls.put("roll", Roll { ..roll, pairing: changed })) == ""
}

test "a posted roll keeps its second, even if the change is otherwise in order" {
  var before = with_queue([])
  before.cameras.put(("lab", "1"), KitItem { camera: pentax })
  for (stage, allowed) in [(Stage.with_first, "lab"), (Stage.to_second, "")] {
    before.rolls.put("roll", sample_roll(stage))
    taken_over = Roll {
      ..sample_roll(stage, "lab"),
      departures: [departure("lab")],
      replaced_at: Moment.epoch(),
    }

    expect who_may(before, db => db.rolls.put("roll", taken_over)) == allowed
  }
}

test "a roll gets the next number and the date, for good" {
  roll = sample_roll(:with_first)
  expect who_may_start(roll) == "bo"
  for wrong in [Roll { ..roll, number: 2 }, Roll { ..roll, paired_at: another_day }] {
    expect who_may_start(wrong) == ""
    expect who_may(with_roll(:with_first), db => db.rolls.put("roll", wrong)) == ""
  }
}

test "one change can't start two rolls, which would share a number and a request" {
  allowed = who_may(with_queue(["ann", "cy"]), db => {
    for user_id in ["ann", "cy"] {
      db.rolls.put(user_id, sample_roll(:with_first, "bo", user_id))
      db.requests.remove(user_id)
    }
  })

  expect allowed == ""
}

// ## In a real store, since it's an index and not a rule that refuses a second roll

fn change_as(user_id: Str, make_edit: pure fn(edit State, Moment)) {
  database.change(rules.no_caller(), (db, tx) => {
    tx.skip_proof()
    saved_state.act_as(edit tx, user_id)
    make_edit(edit db, tx.now)
  })
}

// Saves a roll as `queue.ask` would, but without asking whether the two have met.
fn force_pairing(first_id: Str, second_id: Str) {
  change_as(first_id, (db, now) => db.requests.put(first_id, Request {
    ..request(:first),
    since: now,
  }))

  change_as(second_id, (db, _) => db.cameras.put((second_id, "1"), KitItem { camera: pentax }))
  change_as(second_id, (db, now) => {
    (roll, number) = (sample_roll(:with_first, second_id, first_id), db.rolls.size() + 1)
    db.rolls.insert("{number}", Roll { ..roll, number, paired_at: now })
    db.requests.remove(first_id)
  })
}

test "the store refuses a second roll for the same two people, in either order"
    with Fs, Disk, FileInfo, FileControl = FakeDisk.new() {
  (first_id, second_id) = each(("ann", "bo"), ("bo", "ann"))
  with saved_state.Store = database.open_in("data", store_options) {
    force_pairing("ann", "bo")
    force_pairing("ann", "cy")
    expect force_pairing(first_id, second_id) fails e and e.status == 409
    expect database.state().rolls.size() == 2
  }
}

test "the store refuses a second roll for two people, even once one has left their first"
    with Fs, Disk, FileInfo, FileControl = FakeDisk.new() {
  (first_id, second_id) = each(("ann", "bo"), ("bo", "ann"))
  with saved_state.Store = database.open_in("data", store_options) {
    force_pairing("ann", "bo")
    change_as("bo", (db, now) => {
      paired_at = db.rolls.get("1")?.paired_at else panic("it has been saved")
      left = Departure { ..departure("bo"), joined_at: paired_at, left_at: now }
      db.rolls.put("1", Roll { ..vacant([left]), paired_at })
    })

    expect force_pairing(first_id, second_id) fails e and e.status == 409
  }
}
