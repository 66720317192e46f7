// The longer tests behind `State.rules`. Each compares the State before a change with the one after
// it. They don't call access.stet, so that one mistake can't get past both.
import ../share/film { Camera }
import ./pairing { Seat }
import ./roll { Roll }
import ./state { State }

// The caller's own request is the one that's being answered, so it was never in the queue.
pub fn pairs_only_volunteers(before: State, after: State, caller_id: Str) -> Bool {
  after.rolls.all_changes(before.rolls, (_, old_roll, new_roll) => {
    roll = new_roll else return true
    if old_roll is some(was) {
      seat = new_second(was, roll) else return true
      return if roll.has_confirmed_second {
        is_asking(before, after, seat, caller_id)
      } else {
        uses_up_request(before, after, seat)
      }
    }

    first = roll.pairing.first
    second = roll.pairing.second else return false
    (is_asking(before, after, first, caller_id) and uses_up_request(before, after, second))
      or (is_asking(before, after, second, caller_id) and uses_up_request(before, after, first))
  })
}

fn new_second(was: Roll, roll: Roll) -> Seat? {
  if roll.pairing.second == was.pairing.second { none } else { roll.pairing.second }
}

// Whether this change puts the person on the roll.
pub fn gains(old_roll: Roll?, new_roll: Roll?, user_id: Str) -> Bool {
  new_roll?.turn_of(user_id) is not none and old_roll?.turn_of(user_id) is none
}

// A change may fill several rolls, but not with one request.
pub fn seats_each_once(before: State, after: State) -> Bool {
  after.rolls.all_changes(before.rolls, (id, old_roll, new_roll) => {
    was = old_roll else return true
    roll = new_roll else return true
    seat = new_second(was, roll) else return true
    after.rolls.all_changes(
      before.rolls,
      (other_id, old_other, new_other) => other_id == id
        or not gains(old_other, new_other, seat.user_id),
    )
  })
}

// The store can't see which turn and cameras the caller asked for, so `queue.ask` has a claim.
fn is_asking(before: State, after: State, seat: Seat, caller_id: Str) -> Bool {
  seat.user_id == caller_id
    and owns(before, caller_id, seat.camera)
    and not after.requests.has(caller_id)
}

fn owns(db: State, user_id: Str, camera: Camera) -> Bool {
  claim every id: Text { result or db.cameras.row((user_id, id))?.camera != camera }

  db.cameras.all().under(user_id).values().any(item => item.camera == camera)
}

fn uses_up_request(before: State, after: State, seat: Seat) -> Bool {
  request = before.requests.get(seat.user_id) else return false
  request.wish == seat.wish
    and request.cameras.has(seat.camera)
    and not after.requests.has(seat.user_id)
}

pub fn keeps_seats(before: State, after: State) -> Bool {
  after.rolls.all_changes(before.rolls, (_, old_roll, new_roll) => {
    was = old_roll else return true
    roll = new_roll else return false
    roll.pairing.first == was.pairing.first
      and (roll.pairing.second == was.pairing.second
        or (was.stage is :with_first and roll.stage is :with_first))
  })
}

// An earlier release had no limit, so a roll may still have a later second, whom it keeps.
pub fn seats_three_at_most(before: State, after: State) -> Bool {
  after.rolls.all_changes(before.rolls, (_, old_roll, new_roll) => {
    was = old_roll else return true
    roll = new_roll else return true
    new_second(was, roll) is none or roll.departures.size < 3
  })
}

// A second who didn't ask in this very change starts out unconfirmed.
pub fn only_second_confirms(before: State, after: State, caller_id: Str) -> Bool {
  after.rolls.all_changes(before.rolls, (_, old_roll, new_roll) => {
    roll = new_roll else return true
    was = old_roll else return roll.has_confirmed_second == (roll.second_id() == caller_id)
    if roll.pairing.second != was.pairing.second {
      return not roll.has_confirmed_second or roll.second_id() == caller_id
    }

    roll.has_confirmed_second == was.has_confirmed_second
      or (roll.has_confirmed_second and was.stage is :with_first and roll.second_id() == caller_id)
  })
}

pub fn dates_replacements(before: State, after: State, now: Moment) -> Bool {
  after.rolls.all_changes(before.rolls, (_, old_roll, new_roll) => {
    roll = new_roll else return true
    was = old_roll else return roll.replaced_at is none
    roll.replaced_at == if new_second(was, roll) is none { was.replaced_at } else { some(now) }
  })
}

pub fn records_departures(before: State, after: State, caller_id: Str, now: Moment) -> Bool {
  after.rolls.all_changes(before.rolls, (_, old_roll, new_roll) => {
    roll = new_roll else return true
    was = old_roll else return roll.departures.is_empty()
    if not loses_second(was, roll) { return roll.departures == was.departures }
    departure = roll.departures.last() else return false
    roll.departures[..roll.departures.size - 1] == was.departures
      and departure.user_id == was.second_id()
      and departure.joined_at == was.second_since()
      and departure.left_at == now
      and departure.by_id == caller_id
      and not departure.reason.is_blank()
  })
}

fn loses_second(was: Roll, roll: Roll) -> Bool {
  was.pairing.second is not none and roll.pairing.second != was.pairing.second
}

pub fn removes_rightfully(
  before: State,
  after: State,
  caller_id: Str,
  is_lab: Bool,
  now: Moment,
) -> Bool {
  after.rolls.all_changes(before.rolls, (_, old_roll, new_roll) => {
    was = old_roll else return true
    roll = new_roll else return true
    second_id = was.second_id() else return true
    if not loses_second(was, roll) or caller_id == second_id { return true }
    if caller_id != was.first_id() { return is_lab }
    before.disabled.has(second_id)
      or (not was.has_confirmed_second and now >= was.second_since() + 168h)
  })
}

// A change adds at most one roll, so no two get the same number.
pub fn keeps_numbers(before: State, after: State, now: Moment) -> Bool {
  next_number = before.rolls.size() + 1
  after.rolls.size() <= next_number
    and after.rolls.all_changes(before.rolls, (_, old_roll, new_roll) => {
      roll = new_roll else return true
      was = old_roll else return roll.number == next_number and roll.paired_at == now
      roll.number == was.number and roll.paired_at == was.paired_at
    })
}

pub fn keeps_history(before: State, after: State, caller_id: Str, now: Moment) -> Bool {
  after.rolls.all_changes(before.rolls, (_, old_roll, new_roll) => {
    roll = new_roll else return true
    was = old_roll else return roll.steps.is_empty()
    if roll.stage == was.stage { return roll.steps == was.steps }
    step = roll.steps.last() else return false
    roll.steps[..roll.steps.size - 1] == was.steps
      and step.stage == roll.stage
      and step.user_id == caller_id
      and step.at == now
  })
}

pub fn only_first_loads(before: State, after: State, caller_id: Str) -> Bool {
  after.rolls.all_changes(before.rolls, (_, old_roll, new_roll) => {
    was = old_roll else return true
    roll = new_roll else return true
    is_same_film = roll.stock == was.stock
      and (roll.frame_bound == was.frame_bound or was.stage is not :with_first)
      and roll.pairing.speed == was.pairing.speed
    is_same_film or (was.stage is :with_first and was.first_id() == caller_id)
  })
}

// This takes over the number of frames from `only_first_loads`, once a roll is posted.
pub fn only_lab_corrects(before: State, after: State, caller_id: Str, is_lab: Bool) -> Bool {
  after.rolls.all_changes(before.rolls, (_, old_roll, new_roll) => {
    roll = new_roll else return true
    was = old_roll else return roll.counted_frames is none
    is_same_number = roll.counted_frames == was.counted_frames
      and (roll.frame_bound == was.frame_bound or was.stage is :with_first)
    if is_same_number { return true }
    is_lab
      and was.turn_of(caller_id) is none
      and was.stage is :at_lab | :developed
      and roll.frame_bound >= was.frame_bound
  })
}

pub fn counts_corrections(before: State, after: State) -> Bool {
  after.rolls.all_changes(before.rolls, (_, old_roll, new_roll) => {
    was = old_roll else return true
    roll = new_roll else return true
    is_corrected = was.stage is not :with_first and roll.frame_count() != was.frame_count()
    roll.corrections == if is_corrected { was.corrections + 1 } else { was.corrections }
  })
}

pub fn moves_in_order(before: State, after: State, caller_id: Str, is_lab: Bool) -> Bool {
  after.rolls.all_changes(before.rolls, (_, old_roll, new_roll) => {
    roll = new_roll else return true
    was = old_roll else return roll.stage is :with_first
    roll.stage == was.stage or is_rightful_move(was, roll, caller_id, is_lab)
  })
}

fn is_rightful_move(was: Roll, roll: Roll, caller_id: Str, is_lab: Bool) -> Bool {
  is_first = caller_id == was.pairing.first.user_id
  is_second = caller_id == was.pairing.second?.user_id
  match (was.stage, roll.stage) {
    (:developed | :called_off, _) => false
    (:with_first, :to_second) => is_first and was.has_confirmed_second
    (:to_second, :with_second) | (:with_second, :to_lab) => is_second
    (:to_second | :with_second | :to_lab, :at_lab) | (:at_lab, :developed) =>
      is_lab and not is_first and not is_second
    (:with_first, :called_off) => is_first or is_lab
    (:with_second, :called_off) => is_second or is_lab
    (_, :called_off) => is_lab
    else => false
  }
}

pub fn explains_skips(before: State, after: State) -> Bool {
  after.rolls.all_changes(before.rolls, (_, old_roll, new_roll) => {
    was = old_roll else return true
    roll = new_roll else return true
    if roll.stage is not :at_lab or was.stage is :to_lab | :at_lab { return true }
    roll.steps.last() is some(step) and not step.message.is_blank()
  })
}

pub fn may_change_scan(
  before: State,
  roll_id: Str,
  is_removal: Bool,
  caller_id: Str,
  is_lab: Bool,
) -> Bool {
  roll = before.rolls.get(roll_id) else return false
  is_lab
    and caller_id != roll.first_id()
    and caller_id != roll.second_id()
    and (roll.stage is :at_lab | :developed or (roll.stage is :called_off and is_removal))
}

pub fn may_change_note(before: State, key: (Text, Text, Int), caller_id: Str) -> Bool {
  (roll_id, author_id, number) = key
  roll = before.rolls.get(roll_id) else return false
  has_reached_them = author_id == roll.first_id()
    or (author_id == roll.second_id() and roll.stage is not :with_first | :to_second)
  author_id == caller_id
    and has_reached_them
    and roll.stage is not :developed | :called_off
    and 1 <= number <= roll.frame_bound
}

// A roll can only be shortened while it's with the first photographer, so the second has no notes.
pub fn strands_no_note(before: State, after: State) -> Bool {
  after.rolls.all_changes(before.rolls, (id, old_roll, new_roll) => {
    was = old_roll else return true
    roll = new_roll else return true
    roll.frame_bound >= was.frame_bound
      or was.numbers_to_bound().all(
        number => number <= roll.frame_bound or not after.notes.has((id, roll.first_id(), number))
      )
  })
}
