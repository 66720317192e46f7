import ../../share/stages { Stage }
import ../helpers/swaps { olympus }
import ../pairing { Pairing }
import ../roll { Departure }
import ../state { Request }
import ./trials {
  another_day, departure, refilled, request, sample_roll, step, unconfirmed, vacant, who_may,
  who_may_change, who_may_in_own_name, who_may_start, with_queue, with_roll,
}

test "a second from the queue confirms for themselves, before the roll is sent" {
  expect who_may_change(unconfirmed(), sample_roll(:with_first)) == "bo"
  expect who_may_change(sample_roll(:with_first), unconfirmed()) == ""
  expect who_may_change(unconfirmed(:called_off), sample_roll(:called_off)) == ""
  sent = Roll { ..sample_roll(:to_second), steps: [step(:to_second, "ann")] }
  expect who_may_change(unconfirmed(), sent) == ""
  expect who_may_start(unconfirmed()) == ""

  var before = with_queue([])
  before.requests.put("bo", request(:second))
  for (roll, allowed) in [(unconfirmed(), "ann"), (sample_roll(:with_first), "")] {
    from_the_queue = who_may(before, db => {
      db.rolls.put("roll", roll)
      db.requests.remove("bo")
    })

    expect from_the_queue == allowed
  }
}

fn who_may_remove_bo(before: State, stage: Stage = :with_first) -> Text {
  who_may_in_own_name(
    before,
    (db, by_id) => db.rolls.put("roll", vacant([departure(by_id)], stage)),
  )
}

test "a second only leaves an unposted roll, and by the right hands" {
  var before = with_roll(:with_first)
  expect who_may_remove_bo(before) == "bo lab"
  before.disabled.put("bo", ())
  expect who_may_remove_bo(before) == "ann bo lab"
  expect who_may_remove_bo(with_roll(:called_off), :called_off) == ""
}

test "a first, even on the staff, only releases a second who is unconfirmed after seven days" {
  (first_id, is_confirmed, waited) = (each("ann", "lab"), each(true, false), each(168h - 1ms, 168h))
  paired_at = Moment.epoch() - waited
  roll = Roll {
    ..sample_roll(:with_first, "bo", first_id),
    paired_at,
    has_confirmed_second: is_confirmed,
  }

  released = Roll {
    ..roll,
    pairing: Pairing { ..roll.pairing, second: none },
    has_confirmed_second: false,
    departures: [Departure { ..departure(first_id), joined_at: paired_at }],
  }

  expect who_may_change(roll, released)
    == if waited == 168h and not is_confirmed { first_id } else { "" }
}

test "whoever leaves is recorded for good, with a reason" {
  (roll, left) = (sample_roll(:with_first), departure("bo"))
  expect who_may_change(roll, vacant([left])) == "bo"
  untrue: List<List<Departure>> = [
    [],
    [left, left],
    [Departure { ..left, user_id: "cy" }],
    [Departure { ..left, by_id: "nobody" }],
    [Departure { ..left, joined_at: another_day }],
    [Departure { ..left, left_at: another_day }],
    [Departure { ..left, reason: " " }],
  ]

  for departures in untrue {
    expect who_may_change(roll, vacant(departures)) == ""
    expect who_may_change(vacant([left]), vacant(departures)) == ""
  }

  expect who_may_start(Roll { ..roll, departures: [Departure { ..left, user_id: "cy" }] }) == ""
}

fn who_may_refill(roll: Roll, cys_request: Request?, removes_it: Bool = true) -> Text {
  var before = with_queue([])
  before.rolls.put("roll", vacant([departure("bo")]))
  if cys_request is some(waiting) { before.requests.put("cy", waiting) }
  who_may(before, db => {
    db.rolls.put("roll", roll)
    if removes_it { db.requests.remove("cy") }
  })
}

test "a new second has either just asked, or is taken from the queue and has to confirm" {
  expect who_may_refill(refilled(true), none) == "cy"
  expect who_may_refill(refilled(false), none) == ""
  expect who_may_refill(refilled(true), request(:second)) == "cy"
  expect who_may_refill(refilled(false), request(:second)) == "ann bo cy lab"
  expect who_may_refill(refilled(false), request(:second), removes_it: false) == ""
  expect who_may_refill(refilled(false), each(request(:first), request(:second, olympus))) == ""
  for replaced_at in [none, some(another_day)] {
    expect who_may_refill(Roll { ..refilled(true), replaced_at }, none) == ""
    expect who_may_change(refilled(true), Roll { ..refilled(true), replaced_at }) == ""
  }
}

test "a roll that three seconds have left gets no other, but keeps one that it has" {
  count = each(2, 3, 8)
  departures = List.filled_by(count, i => Departure { ..departure("lab"), user_id: "leaver {i}" })
  roll = Roll { ..refilled(true), departures }
  var before = with_queue([])
  before.rolls.put("roll", vacant(departures))
  expect who_may(before, db => db.rolls.put("roll", roll)) == if count == 2 { "cy" } else { "" }
  expect who_may_change(Roll { ..roll, has_confirmed_second: false }, roll) == "cy"
}
