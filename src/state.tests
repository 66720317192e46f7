// These tests break each rule in `State.rules` on purpose. The mutations never do, so nothing else
// would notice if a rule were weakened or removed.
import system { FakeDisk }
import server/attachments
import server/rules
import ../share/stages { Stage }
import ./cameras { olympus, pentax }
import ./pairing { Pairing, Seat }
import ./roll { Departure, Step }

// Returns whether the rules let `user_id` make this edit. The user "lab" is staff.
fn is_allowed(before: State, user_id: Str, make_edit: fn(edit State, Str)) -> Bool {
  role = if user_id == "lab" { Role.staff } else { Role.member }
  var after = copy before, tx = saved_state.fake_tx(user_id, Moment.epoch(), role.rank())
  make_edit(edit after, user_id)
  saved_state.run_rules(before, after, edit tx)
  tx.broken_rule is none
}

// Returns which of three photographers and the lab may make this edit, which is told who is trying.
fn who_may_in_own_name(before: State, make_edit: fn(edit State, Str)) -> Text {
  ["ann", "bo", "cy", "lab"].filter(user_id => is_allowed(before, user_id, make_edit)).join(" ")
}

fn who_may(before: State, make_edit: fn(edit State)) -> Text {
  who_may_in_own_name(before, (db, _) => make_edit(edit db))
}

test "only staff can set someone else's name" {
  expect who_may(State {}, db => db.names.put("ann", "Ann")) == "ann lab"
}

test "only its owner lists or changes a camera" {
  var before = State {}
  before.cameras.put(("ann", "1"), KitItem { camera: pentax })
  expect who_may(before, db => db.cameras.put(("ann", "2"), KitItem { camera: pentax })) == "ann"
  expect who_may(before, db => db.cameras.remove(("ann", "1"))) == "ann"
}

test "only its owner changes an address" {
  expect who_may(State {}, db => db.addresses.put("ann", Private("ann", "1 Quay Street"))) == "ann"
  expect who_may(State {}, db => db.addresses.put("ann", Private("bo", "1 Quay Street"))) == ""
}

// Who may change Bo's address, or leave it as it is, while warning this roll's first or not.
fn who_may_move(rows: State, address: Address, warns: Bool) -> Text {
  var before = copy rows
  before.addresses.put("bo", Private("bo", "1 Quay Street"))
  who_may(before, db => {
    if address != "1 Quay Street" { db.addresses.put("bo", Private("bo", address)) }
    if warns { db.address_changes.put(("roll", "bo"), ()) }
  })
}

test "each first who may see an address is warned of a change, and nobody else" {
  shown = with_roll(:with_first)
  expect who_may_move(shown, "9 New Road", true) == "bo"
  expect who_may_move(shown, "9 New Road", false) == ""
  expect who_may_move(shown, "1 Quay Street", true) == ""

  var withheld = Stage.all[1..].map(with_roll)
  for roll in [unconfirmed(), vacant([departure("bo")]), sample_roll(:with_first, "ann", "bo")] {
    var db = State {}
    db.rolls.put("roll", roll)
    withheld.push(db)
  }

  var disabled = copy shown
  disabled.disabled.put("bo", ())
  for before in withheld + [disabled] {
    expect who_may_move(before, "9 New Road", true) == ""
    expect who_may_move(before, "9 New Road", false) == "bo"
  }
}

test "no warning of a changed address is erased" {
  var before = with_roll(:with_first)
  before.address_changes.put(("roll", "bo"), ())
  expect who_may(before, db => db.address_changes.remove(("roll", "bo"))) == ""
}

fn request(wish: Wish, camera: Camera = pentax) -> Request {
  Request { wish, cameras: [camera], since: Moment.epoch(), ticket: "1" }
}

// Ann goes first, on a roll of 24 frames.
fn sample_roll(stage: Stage, second_id: Str = "bo", first_id: Str = "ann") -> Roll {
  first = Seat { user_id: first_id, wish: :first, camera: pentax }
  second = Seat { user_id: second_id, wish: :second, camera: pentax }
  pairing = Pairing { first, second, size: :size_135, speed: 400 }
  Roll { number: 1, pairing, paired_at: Moment.epoch(), frame_bound: 24, stage }
}

fn with_roll(stage: Stage) -> State {
  var db = State {}
  db.rolls.put("roll", sample_roll(stage))
  db
}

// Each of them is waiting to go first. All the photographers own a Pentax.
fn with_queue(user_ids: [Str]) -> State {
  var db = State {}
  for user_id in ["ann", "bo", "cy"] { db.cameras.put((user_id, "1"), KitItem { camera: pentax }) }
  for i, user_id in user_ids {
    db.requests.put(user_id, Request { ..request(:first), ticket: "{i + 1}" })
  }

  db
}

test "a request is its owner's, and is never rewritten" {
  expect who_may(State {}, db => db.requests.put("ann", request(:first))) == "ann"
  misdated = Request { ..request(:first), since: another_day }
  expect who_may(State {}, db => db.requests.put("ann", misdated)) == ""
  expect who_may(with_queue(["ann"]), db => db.requests.put("ann", request(:second))) == ""
}

test "a request joins the back of the queue" {
  for (ticket, allowed) in [("0", ""), ("2", ""), ("3", "cy")] {
    joining = Request { ..request(:first), ticket }
    expect who_may(with_queue(["ann", "bo"]), db => db.requests.put("cy", joining)) == allowed
  }
}

test "nobody is taken out of the queue with no roll to show for it" {
  expect who_may(with_queue(["ann"]), db => db.requests.remove("ann")) == "ann"

  // Neither someone else's new roll nor an old one of their own will do.
  with_a_bystander = who_may(with_queue(["ann", "cy"]), db => {
    db.rolls.put("roll", sample_roll(:with_first))
    for user_id in ["ann", "cy"] { db.requests.remove(user_id) }
  })

  expect with_a_bystander == ""

  var before = with_roll(:with_first)
  before.requests.put("bo", request(:first))
  with_an_old_roll = who_may(before, db => {
    db.rolls.put("roll", Roll { ..sample_roll(:with_first), stock: "Portra" })
    db.requests.remove("bo")
  })

  expect with_an_old_roll == ""
}

test "the lab, and nobody else, ends a request by disabling its account" {
  (role, is_disabled) = (each(Role.member, Role.staff), each(true, false))
  var tx = saved_state.fake_tx("someone", Moment.epoch(), role.rank())
  id = copy members.add_account(edit tx, "ann@example.com", members.no_password(), database).id
  if is_disabled {
    members.disable(edit tx, id, members.allowed_by_app(), database)
  }

  before = with_queue([id])
  var after = copy before
  after.requests.remove(id)
  saved_state.run_rules(before, after, edit tx)
  expect (tx.broken_rule is none) == (role is :staff and is_disabled)
}

test "the list of disabled accounts only changes to match them" {
  (is_disabled, is_listed) = (each(true, false), each(true, false))
  var tx = saved_state.fake_tx("lab", Moment.epoch(), Role.staff.rank())
  id = copy members.add_account(edit tx, "ann@example.com", members.no_password(), database).id
  if is_disabled {
    members.disable(edit tx, id, members.allowed_by_app(), database)
  }

  var listed = State {}
  listed.disabled.put(id, ())
  (before, after) = if is_listed { (State {}, listed) } else { (listed, State {}) }
  saved_state.run_rules(before, after, edit tx)
  expect (tx.broken_rule is none) == (is_listed == is_disabled)
}

fn who_may_pair(anns_request: Request?, removes_it: Bool = true) -> Text {
  var before = with_queue([])
  if anns_request is some(waiting) { before.requests.put("ann", waiting) }
  who_may(before, db => {
    db.rolls.put("roll", sample_roll(:with_first))
    if removes_it { db.requests.remove("ann") }
  })
}

test "a request gets one roll, on its own terms" {
  expect who_may_pair(request(:first)) == "bo"
  expect who_may_pair(request(:first), removes_it: false) == ""
  expect who_may_pair(request(:second)) == ""
  expect who_may_pair(request(:first, olympus)) == ""
  expect who_may_pair(none) == ""
}

// Ann is waiting to go first.
fn who_may_start(roll: Roll) -> Text {
  who_may(with_queue(["ann"]), db => {
    db.rolls.put("roll", roll)
    db.requests.remove("ann")
  })
}

const another_camera = Camera { ..pentax, name: "Someone else's" }

test "the one who asks brings a camera of their own, and doesn't wait as well" {
  roll = sample_roll(:with_first)
  borrowed = Seat { user_id: "bo", wish: :second, camera: another_camera }
  expect who_may_start(Roll { ..roll, pairing: Pairing { ..roll.pairing, second: borrowed } }) == ""

  also_waiting = who_may(with_queue(["ann"]), db => {
    db.rolls.put("roll", roll)
    db.requests.remove("ann")
    db.requests.put("bo", request(:second))
  })

  expect also_waiting == ""
}

const another_day = Moment.epoch() + 24h

test "a roll gets the next number and the date, for good" {
  roll = sample_roll(:with_first)
  expect who_may_start(roll) == "bo"
  for wrong in [Roll { ..roll, number: 2 }, Roll { ..roll, paired_at: another_day }] {
    expect who_may_start(wrong) == ""
    expect who_may(with_roll(:with_first), db => db.rolls.put("roll", wrong)) == ""
  }
}

test "one change can't start two rolls, which would share a number and a request" {
  allowed = who_may(with_queue(["ann", "cy"]), db => {
    for user_id in ["ann", "cy"] {
      db.rolls.put(user_id, sample_roll(:with_first, "bo", user_id))
      db.requests.remove(user_id)
    }
  })

  expect allowed == ""
}

test "a roll keeps its people and cameras" {
  before = with_roll(:with_first)
  expect who_may(before, db => db.rolls.put("roll", sample_roll(:with_first, "cy"))) == ""
  expect who_may(before, db => db.rolls.put("roll", sample_roll(:with_first, "bo", "cy"))) == ""
  expect who_may(before, db => db.rolls.remove("roll")) == ""

  roll = sample_roll(:with_first)
  (first, second) = (roll.pairing.first, roll.pairing.second else panic("it has one"))
  changed = each(
    Pairing { ..roll.pairing, first: Seat { ..first, camera: another_camera } },
    Pairing { ..roll.pairing, second: Seat { ..second, camera: another_camera } },
  )
  expect who_may(before, db => db.rolls.put("roll", Roll { ..roll, pairing: changed })) == ""
}

fn unconfirmed(stage: Stage = :with_first) -> Roll {
  Roll { ..sample_roll(stage), has_confirmed_second: false }
}

fn who_may_change(was: Roll, roll: Roll) -> Text {
  var before = State {}
  before.rolls.put("roll", was)
  who_may(before, db => db.rolls.put("roll", roll))
}

test "a second from the queue confirms for themselves, before the roll is sent" {
  expect who_may_change(unconfirmed(), sample_roll(:with_first)) == "bo"
  expect who_may_change(sample_roll(:with_first), unconfirmed()) == ""
  expect who_may_change(unconfirmed(:called_off), sample_roll(:called_off)) == ""
  sent = Roll { ..sample_roll(:to_second), steps: [step(:to_second, "ann")] }
  expect who_may_change(unconfirmed(), sent) == ""
  expect who_may_start(unconfirmed()) == ""

  var before = with_queue([])
  before.requests.put("bo", request(:second))
  for (roll, allowed) in [(unconfirmed(), "ann"), (sample_roll(:with_first), "")] {
    from_the_queue = who_may(before, db => {
      db.rolls.put("roll", roll)
      db.requests.remove("bo")
    })

    expect from_the_queue == allowed
  }
}

fn departure(by_id: Str) -> Departure {
  now = Moment.epoch()
  Departure { user_id: "bo", joined_at: now, left_at: now, by_id, reason: "Sorry.", ticket: "1" }
}

fn vacant(departures: List<Departure>, stage: Stage = :with_first) -> Roll {
  roll = unconfirmed(stage)
  Roll { ..roll, pairing: Pairing { ..roll.pairing, second: none }, departures }
}

fn who_may_remove_bo(before: State, stage: Stage = :with_first) -> Text {
  who_may_in_own_name(
    before,
    (db, by_id) => db.rolls.put("roll", vacant([departure(by_id)], stage)),
  )
}

test "a second only leaves an unposted roll, and by the right hands" {
  var before = with_roll(:with_first)
  expect who_may_remove_bo(before) == "bo lab"
  before.disabled.put("bo", ())
  expect who_may_remove_bo(before) == "ann bo lab"
  expect who_may_remove_bo(with_roll(:called_off), :called_off) == ""
}

test "a first, even on the staff, only releases a second who is unconfirmed after seven days" {
  (first_id, is_confirmed, waited) = (each("ann", "lab"), each(true, false), each(168h - 1ms, 168h))
  paired_at = Moment.epoch() - waited
  roll = Roll {
    ..sample_roll(:with_first, "bo", first_id),
    paired_at,
    has_confirmed_second: is_confirmed,
  }

  released = Roll {
    ..roll,
    pairing: Pairing { ..roll.pairing, second: none },
    has_confirmed_second: false,
    departures: [Departure { ..departure(first_id), joined_at: paired_at }],
  }

  expect who_may_change(roll, released)
    == if waited == 168h and not is_confirmed { first_id } else { "" }
}

test "whoever leaves is recorded for good, with a reason" {
  (roll, left) = (sample_roll(:with_first), departure("bo"))
  expect who_may_change(roll, vacant([left])) == "bo"
  untrue: List<List<Departure>> = [
    [],
    [left, left],
    [Departure { ..left, user_id: "cy" }],
    [Departure { ..left, by_id: "nobody" }],
    [Departure { ..left, joined_at: another_day }],
    [Departure { ..left, left_at: another_day }],
    [Departure { ..left, reason: " " }],
  ]

  for departures in untrue {
    expect who_may_change(roll, vacant(departures)) == ""
    expect who_may_change(vacant([left]), vacant(departures)) == ""
  }

  expect who_may_start(Roll { ..roll, departures: [Departure { ..left, user_id: "cy" }] }) == ""
}

// Cy has taken Bo's place.
fn refilled(is_confirmed: Bool, first_id: Str = "ann") -> Roll {
  roll = sample_roll(:with_first, "cy", first_id)
  Roll {
    ..roll,
    has_confirmed_second: is_confirmed,
    departures: [departure("bo")],
    replaced_at: Moment.epoch(),
  }
}

fn who_may_refill(roll: Roll, cys_request: Request?, removes_it: Bool = true) -> Text {
  var before = with_queue([])
  before.rolls.put("roll", vacant([departure("bo")]))
  if cys_request is some(waiting) { before.requests.put("cy", waiting) }
  who_may(before, db => {
    db.rolls.put("roll", roll)
    if removes_it { db.requests.remove("cy") }
  })
}

test "a new second has either just asked, or is taken from the queue and has to confirm" {
  expect who_may_refill(refilled(true), none) == "cy"
  expect who_may_refill(refilled(false), none) == ""
  expect who_may_refill(refilled(true), request(:second)) == "cy"
  expect who_may_refill(refilled(false), request(:second)) == "ann bo cy lab"
  expect who_may_refill(refilled(false), request(:second), removes_it: false) == ""
  expect who_may_refill(refilled(false), each(request(:first), request(:second, olympus))) == ""
  for replaced_at in [none, some(another_day)] {
    expect who_may_refill(Roll { ..refilled(true), replaced_at }, none) == ""
    expect who_may_change(refilled(true), Roll { ..refilled(true), replaced_at }) == ""
  }
}

test "a roll that three seconds have left gets no other, but keeps one that it has" {
  count = each(2, 3, 8)
  departures = List.filled_by(count, i => Departure { ..departure("lab"), user_id: "leaver {i}" })
  roll = Roll { ..refilled(true), departures }
  var before = with_queue([])
  before.rolls.put("roll", vacant(departures))
  expect who_may(before, db => db.rolls.put("roll", roll)) == if count == 2 { "cy" } else { "" }
  expect who_may_change(Roll { ..roll, has_confirmed_second: false }, roll) == "cy"
}

test "one change puts nobody on two rolls" {
  var before = with_queue([])
  before.requests.put("cy", request(:second))
  for first_id in ["ann", "di"] {
    roll = refilled(false, first_id)
    before.rolls.put(first_id, Roll { ..roll, pairing: Pairing { ..roll.pairing, second: none } })
  }

  allowed = who_may(before, db => {
    for first_id in ["ann", "di"] { db.rolls.put(first_id, refilled(false, first_id)) }
    db.requests.remove("cy")
  })

  expect allowed == ""
}

test "a posted roll keeps its second, even if the change is otherwise in order" {
  var before = with_queue([])
  before.cameras.put(("lab", "1"), KitItem { camera: pentax })
  for (stage, allowed) in [(Stage.with_first, "lab"), (Stage.to_second, "")] {
    before.rolls.put("roll", sample_roll(stage))
    taken_over = Roll {
      ..sample_roll(stage, "lab"),
      departures: [departure("lab")],
      replaced_at: Moment.epoch(),
    }

    expect who_may(before, db => db.rolls.put("roll", taken_over)) == allowed
  }
}

table movers(from: Stage, to: Stage) -> Str {
  :with_first                           | :to_second   => "ann"
  :to_second                            | :with_second => "bo"
  :with_second                          | :to_lab      => "bo"
  :to_second or :with_second or :to_lab | :at_lab      => "lab"
  :at_lab                               | :developed   => "lab"
  :with_first                           | :called_off  => "ann lab"
  :with_second                          | :called_off  => "bo lab"
  :to_second or :to_lab or :at_lab      | :called_off  => "lab"
  _                                     | _            => ""
}

test "a roll moves in order, by the right hands" {
  for from in Stage.all {
    for to in Stage.all.filter(it => it != from) {
      allowed = who_may_in_own_name(with_roll(from), (db, user_id) => {
        db.rolls.put("roll", Roll { ..sample_roll(to), steps: [step(to, user_id)] })
      })

      expect allowed == movers(from, to)
    }

    expect who_may_start(sample_roll(from)) == if from is :with_first { "bo" } else { "" }
  }
}

fn step(stage: Stage, user_id: Str) -> Step {
  Step { stage, at: Moment.epoch(), user_id, message: "Because." }
}

test "checking in a roll that isn't marked sent takes a reason, and makes up no step" {
  (sent, checked_in) = (step(:to_lab, "bo"), step(:at_lab, "lab"))
  unexplained = Step { ..checked_in, message: " " }
  expect who_may_record(with_roll(:to_lab), :at_lab, [unexplained]) == "lab"

  before = with_roll(each(Stage.to_second, Stage.with_second))
  expect who_may_record(before, :at_lab, [checked_in]) == "lab"
  expect who_may_record(before, :at_lab, [unexplained]) == ""
  expect who_may_record(before, :at_lab, [sent, checked_in]) == ""
}

test "each move adds one true step, and none is rewritten" {
  (posted, arrived) = (step(:to_second, "ann"), step(:with_second, "bo"))
  var before = State {}
  before.rolls.put("roll", Roll { ..sample_roll(:to_second), steps: [posted] })
  reworded = Step { ..posted, message: "I never posted it." }

  expect who_may_record(before, :with_second, [posted, arrived]) == "bo"
  expect who_may_record(before, :with_second, [posted]) == ""
  expect who_may_record(before, :with_second, []) == ""
  expect who_may_record(before, :with_second, [arrived]) == ""
  expect who_may_record(before, :with_second, [reworded, arrived]) == ""
  expect who_may_record(before, :with_second, [posted, arrived, arrived]) == ""
  expect who_may_record(before, :with_second, [posted, step(:with_second, "ann")]) == ""
  expect who_may_record(before, :with_second, [posted, step(:to_lab, "bo")]) == ""
  expect who_may_record(before, :with_second, [posted, Step { ..arrived, at: another_day }]) == ""

  expect who_may_record(before, :to_second, [reworded]) == ""
  expect who_may_record(before, :to_second, []) == ""
  expect who_may_record(before, :to_second, [posted, arrived]) == ""
  expect who_may_start(Roll { ..sample_roll(:with_first), steps: [posted] }) == ""
}

fn who_may_record(before: State, stage: Stage, steps: List<Step>) -> Text {
  who_may(before, db => db.rolls.put("roll", Roll { ..sample_roll(stage), steps }))
}

fn who_may_write(stage: Stage, author_id: Str, number: Int = 24) -> Text {
  who_may(
    with_roll(stage),
    db => db.notes.put(("roll", author_id, number), Private(author_id, "Gulls")),
  )
}

test "only its author changes a note, and only in time" {
  for stage in [Stage.with_first, :to_second] {
    expect who_may_write(stage, "ann") == "ann" and who_may_write(stage, "bo") == ""
  }

  expect who_may_write(:at_lab, "bo") == "bo" and who_may_write(:at_lab, "cy") == ""
  expect who_may_write(each(:developed, :called_off), "ann") == ""
  expect who_may_write(:with_first, "ann", each(0, 25)) == ""
}

test "only its author erases a note, and it can't be saved as someone else's" {
  for stage in Stage.all {
    expect who_may(with_note(stage, 1), db => db.notes.remove(("roll", "ann", 1)))
      == if stage.is_finished() { "" } else { "ann" }
  }

  misfiled = Private<Note>("bo", "Gulls")
  expect who_may(with_roll(:at_lab), db => db.notes.put(("roll", "ann", 1), misfiled)) == ""
}

fn with_note(stage: Stage, number: Int) -> State {
  var db = with_roll(stage)
  db.notes.put(("roll", "ann", number), Private("ann", "Gulls"))
  db
}

test "a roll isn't shortened past a note" {
  shortened = Roll { ..sample_roll(:with_first), frame_bound: 12 }
  expect who_may(with_note(:with_first, 12), db => db.rolls.put("roll", shortened)) == "ann"
  for number in [13, 24] {
    expect who_may(with_note(:with_first, number), db => db.rolls.put("roll", shortened)) == ""
  }

  both_at_once = who_may(with_roll(:with_first), db => {
    db.notes.put(("roll", "ann", 13), Private("ann", "Gulls"))
    db.rolls.put("roll", shortened)
  })

  expect both_at_once == ""
}

test "the first photographer chooses the film before posting" {
  for stage in Stage.all {
    roll = sample_roll(stage)
    changed = [
      Roll { ..roll, frame_bound: 12 },
      Roll { ..roll, stock: "Portra" },
      Roll { ..roll, pairing: Pairing { ..roll.pairing, speed: 100 } },
    ]

    for loaded in changed {
      allowed = who_may(with_roll(stage), db => db.rolls.put("roll", loaded))
      expect allowed == if stage is :with_first { "ann" } else { "" }
    }
  }
}

test "only staff who aren't on a roll correct its frames, once it's there" {
  (first_id, second_id) = each(("ann", "bo"), ("ann", "lab"), ("lab", "bo"))
  for stage in Stage.all {
    roll = sample_roll(stage, second_id, first_id)
    is_open = stage is :at_lab | :developed and roll.turn_of("lab") is none
    allowed = if is_open { "lab" } else { "" }
    counted = Roll { ..roll, corrections: if stage is :with_first { 0 } else { 1 } }
    (longer, shorter) = (
      Roll { ..counted, frame_bound: 25, counted_frames: 25 },
      Roll { ..counted, counted_frames: 12 },
    )
    expect who_may_change(roll, longer) == allowed and who_may_change(roll, shorter) == allowed
    expect who_may_change(Roll { ..shorter, corrections: 0 }, counted) == allowed
    expect who_may_change(roll, Roll { ..counted, frame_bound: 25 })
      == if stage is :with_first { first_id } else { allowed }
  }
}

test "a correction changes nothing else about the film, and a new roll has none" {
  roll = sample_roll(:at_lab)
  corrected = Roll { ..roll, counted_frames: 12, corrections: 1 }
  with_more = each(
    Roll { ..corrected, frame_bound: 12 },
    Roll { ..corrected, stock: "Portra" },
    Roll { ..corrected, pairing: Pairing { ..roll.pairing, speed: 100 } },
  )
  expect who_may_change(roll, with_more) == ""
  expect who_may_start(Roll { ..sample_roll(:with_first), counted_frames: 12 }) == ""
}

test "a posted roll counts each change to its frames" {
  roll = Roll { ..sample_roll(:at_lab), counted_frames: 12, corrections: 1 }
  (count, corrections) = (each(12, 24), each(0..4))
  is_true = corrections == if count == 12 { 1 } else { 2 }
  allowed = who_may_change(roll, Roll { ..roll, counted_frames: count, corrections })
  expect allowed.contains("lab") == is_true
}

test "only the lab changes its address" {
  expect who_may(State {}, db => { db.lab_address = "My house" }) == "lab"
}

fn scan(version: Text) -> Scan {
  file = SavedFile { file: attachments.fake_file(), name: "1.gif", media_type: "image/gif" }
  Scan { file, version }
}

test "only the lab scans a roll, once it's there" {
  for stage in Stage.all {
    var before = with_roll(stage)
    before.scans.put(("roll", 1), scan("old"))
    allowed = if stage is :at_lab | :developed { "lab" } else { "" }
    expect who_may(before, db => db.scans.put(("roll", 2), scan("new"))) == allowed
    expect who_may(before, db => db.scans.put(("roll", 1), scan("new"))) == allowed
    expect who_may(before, db => db.scans.remove(("roll", 1)))
      == if stage is :called_off { "lab" } else { allowed }
    expect who_may(before, db => db.scans.put(("no such roll", 1), scan("new"))) == ""
  }
}

test "staff who are on a roll can call it off, and do none of the lab's other work on it" {
  (first_id, second_id) = each(("ann", "lab"), ("lab", "bo"))
  check_ins = [Stage.to_second, :with_second, :to_lab].map(from => (from, Stage.at_lab))
  for (from, to) in check_ins + [(:at_lab, :developed), (:at_lab, :called_off)] {
    var before = State {}
    before.rolls.put("roll", sample_roll(from, second_id, first_id))
    moved = Roll { ..sample_roll(to, second_id, first_id), steps: [step(to, "lab")] }
    expect who_may(before, db => db.rolls.put("roll", moved))
      == if to is :called_off { "lab" } else { "" }
  }

  for stage in Stage.all {
    var before = State {}
    before.rolls.put("roll", sample_roll(stage, second_id, first_id))
    before.scans.put(("roll", 1), scan("old"))
    expect who_may(before, db => db.scans.put(("roll", 2), scan("new"))) == ""
    expect who_may(before, db => db.scans.remove(("roll", 1))) == ""
  }
}

// ## In a real store, since it's an index and not a rule that refuses a second roll

fn change_as(user_id: Str, make_edit: pure fn(edit State, Moment)) {
  database.change(rules.no_caller(), (db, tx) => {
    tx.skip_proof()
    saved_state.act_as(edit tx, user_id)
    make_edit(edit db, tx.now)
  })
}

// Saves a roll as `queue.ask` would, but without asking whether the two have met.
fn force_pairing(first_id: Str, second_id: Str) {
  change_as(first_id, (db, now) => db.requests.put(first_id, Request {
    ..request(:first),
    since: now,
  }))

  change_as(second_id, (db, _) => db.cameras.put((second_id, "1"), KitItem { camera: pentax }))
  change_as(second_id, (db, now) => {
    (roll, number) = (sample_roll(:with_first, second_id, first_id), db.rolls.size() + 1)
    db.rolls.insert("{number}", Roll { ..roll, number, paired_at: now })
    db.requests.remove(first_id)
  })
}

test "the store refuses a second roll for the same two people, in either order"
    with Fs, Disk, FileInfo, FileControl = FakeDisk.new() {
  (first_id, second_id) = each(("ann", "bo"), ("bo", "ann"))
  with saved_state.Store = database.open_in("data", store_options) {
    force_pairing("ann", "bo")
    force_pairing("ann", "cy")
    expect force_pairing(first_id, second_id) fails e and e.status == 409
    expect database.state().rolls.size() == 2
  }
}

test "the store refuses a second roll for two people, even once one has left their first"
    with Fs, Disk, FileInfo, FileControl = FakeDisk.new() {
  (first_id, second_id) = each(("ann", "bo"), ("bo", "ann"))
  with saved_state.Store = database.open_in("data", store_options) {
    force_pairing("ann", "bo")
    change_as("bo", (db, now) => {
      paired_at = db.rolls.get("1")?.paired_at else panic("it has been saved")
      left = Departure { ..departure("bo"), joined_at: paired_at, left_at: now }
      db.rolls.put("1", Roll { ..vacant([left]), paired_at })
    })

    expect force_pairing(first_id, second_id) fails e and e.status == 409
  }
}
