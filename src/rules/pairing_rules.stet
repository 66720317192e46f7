// The store's rules for starting a roll, and for who is put on one.
import server/saved_state { Tx }
import ../../share/film { Camera }
import ../pairing { Seat }
import ../roll { Roll }
import ../state { State }

pub fn enforce(before: State, after: State, edit tx: Tx) {
  are_volunteers = tx.keeps_rule(
    "a request gets one roll, on its own terms",
    pairs_only_volunteers(before, after, tx.user_id),
  )
  proved require are_volunteers

  is_seated_once =
    tx.keeps_rule("one change puts nobody on two rolls", seats_each_once(before, after))
  proved require is_seated_once

  are_seats_kept = tx.keeps_rule(
    "a roll keeps its first, and its second once it's posted",
    keeps_seats(before, after),
  )
  proved require are_seats_kept

  is_numbered = tx.keeps_rule(
    "a roll gets the next number and the date, for good",
    keeps_numbers(before, after, tx.now),
  )
  proved require is_numbered
}

// The caller's own request is the one that's being answered, so it was never in the queue.
fn pairs_only_volunteers(before: State, after: State, caller_id: Str) -> Bool {
  after.rolls.all_changes(before.rolls, (_, old_roll, new_roll) => {
    roll = new_roll else return true
    if old_roll is some(was) {
      seat = new_second(was, roll) else return true
      return if roll.has_confirmed_second {
        is_asking(before, after, seat, caller_id)
      } else {
        uses_up_request(before, after, seat)
      }
    }

    first = roll.pairing.first
    second = roll.pairing.second else return false
    (is_asking(before, after, first, caller_id) and uses_up_request(before, after, second))
      or (is_asking(before, after, second, caller_id) and uses_up_request(before, after, first))
  })
}

// The store can't see which turn and cameras the caller asked for, so `queue.ask` has a claim.
fn is_asking(before: State, after: State, seat: Seat, caller_id: Str) -> Bool {
  seat.user_id == caller_id
    and owns(before, caller_id, seat.camera)
    and not after.requests.has(caller_id)
}

fn owns(db: State, user_id: Str, camera: Camera) -> Bool {
  claim every id: Text { result or db.cameras.row((user_id, id))?.camera != camera }

  db.cameras.all().under(user_id).values().any(item => item.camera == camera)
}

fn uses_up_request(before: State, after: State, seat: Seat) -> Bool {
  request = before.requests.get(seat.user_id) else return false
  request.wish == seat.wish
    and request.cameras.has(seat.camera)
    and not after.requests.has(seat.user_id)
}

// A change may fill several rolls, but not with one request.
fn seats_each_once(before: State, after: State) -> Bool {
  after.rolls.all_changes(before.rolls, (id, old_roll, new_roll) => {
    was = old_roll else return true
    roll = new_roll else return true
    seat = new_second(was, roll) else return true
    after.rolls.all_changes(
      before.rolls,
      (other_id, old_other, new_other) => other_id == id
        or not gains(old_other, new_other, seat.user_id),
    )
  })
}

fn keeps_seats(before: State, after: State) -> Bool {
  after.rolls.all_changes(before.rolls, (_, old_roll, new_roll) => {
    was = old_roll else return true
    roll = new_roll else return false
    roll.pairing.first == was.pairing.first
      and (roll.pairing.second == was.pairing.second
        or (was.stage is :with_first and roll.stage is :with_first))
  })
}

// A change adds at most one roll, so no two get the same number.
fn keeps_numbers(before: State, after: State, now: Moment) -> Bool {
  next_number = before.rolls.size() + 1
  after.rolls.size() <= next_number
    and after.rolls.all_changes(before.rolls, (_, old_roll, new_roll) => {
      roll = new_roll else return true
      was = old_roll else return roll.number == next_number and roll.paired_at == now
      roll.number == was.number and roll.paired_at == was.paired_at
    })
}

pub fn new_second(was: Roll, roll: Roll) -> Seat? {
  if roll.pairing.second == was.pairing.second { none } else { roll.pairing.second }
}

// Whether this change puts the person on the roll.
pub fn gains(old_roll: Roll?, new_roll: Roll?, user_id: Str) -> Bool {
  new_roll?.turn_of(user_id) is not none and old_roll?.turn_of(user_id) is none
}
