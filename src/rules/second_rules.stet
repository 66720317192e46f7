// The store's rules for how a second confirms, leaves and is replaced.
import server/saved_state { Tx }
import ../roll { Roll }
import ../state { State }
import ./pairing_rules { new_second }

pub fn enforce(before: State, after: State, edit tx: Tx, is_lab: Bool) {
  is_within_limit = tx.keeps_rule(
    "a roll that three seconds have left gets no other",
    seats_three_at_most(before, after),
  )
  proved require is_within_limit

  is_own_confirmation = tx.keeps_rule(
    "a second from the queue confirms for themselves",
    only_second_confirms(before, after, tx.user_id),
  )
  proved require is_own_confirmation

  is_joining_dated = tx.keeps_rule(
    "a roll says truly when its new second joined",
    dates_replacements(before, after, tx.now),
  )
  proved require is_joining_dated

  is_leaving_recorded = tx.keeps_rule(
    "whoever leaves is recorded for good, with a reason",
    records_departures(before, after, tx.user_id, tx.now),
  )
  proved require is_leaving_recorded

  is_leaving_rightful = tx.keeps_rule(
    "a second only leaves by the right hands",
    removes_rightfully(before, after, tx.user_id, is_lab, tx.now),
  )
  proved require is_leaving_rightful
}

// An earlier release had no limit, so a roll may still have a later second, whom it keeps.
fn seats_three_at_most(before: State, after: State) -> Bool {
  after.rolls.all_changes(before.rolls, (_, old_roll, new_roll) => {
    was = old_roll else return true
    roll = new_roll else return true
    new_second(was, roll) is none or roll.departures.size < 3
  })
}

// A second who didn't ask in this very change starts out unconfirmed.
fn only_second_confirms(before: State, after: State, caller_id: Str) -> Bool {
  after.rolls.all_changes(before.rolls, (_, old_roll, new_roll) => {
    roll = new_roll else return true
    was = old_roll else return roll.has_confirmed_second == (roll.second_id() == caller_id)
    if roll.pairing.second != was.pairing.second {
      return not roll.has_confirmed_second or roll.second_id() == caller_id
    }

    roll.has_confirmed_second == was.has_confirmed_second
      or (roll.has_confirmed_second and was.stage is :with_first and roll.second_id() == caller_id)
  })
}

fn dates_replacements(before: State, after: State, now: Moment) -> Bool {
  after.rolls.all_changes(before.rolls, (_, old_roll, new_roll) => {
    roll = new_roll else return true
    was = old_roll else return roll.replaced_at is none
    roll.replaced_at == if new_second(was, roll) is none { was.replaced_at } else { some(now) }
  })
}

fn records_departures(before: State, after: State, caller_id: Str, now: Moment) -> Bool {
  after.rolls.all_changes(before.rolls, (_, old_roll, new_roll) => {
    roll = new_roll else return true
    was = old_roll else return roll.departures.is_empty()
    if not loses_second(was, roll) { return roll.departures == was.departures }
    departure = roll.departures.last() else return false
    roll.departures[..roll.departures.size - 1] == was.departures
      and departure.user_id == was.second_id()
      and departure.joined_at == was.second_since()
      and departure.left_at == now
      and departure.by_id == caller_id
      and not departure.reason.is_blank()
  })
}

fn removes_rightfully(
  before: State,
  after: State,
  caller_id: Str,
  is_lab: Bool,
  now: Moment,
) -> Bool {
  after.rolls.all_changes(before.rolls, (_, old_roll, new_roll) => {
    was = old_roll else return true
    roll = new_roll else return true
    second_id = was.second_id() else return true
    if not loses_second(was, roll) or caller_id == second_id { return true }
    if caller_id != was.first_id() { return is_lab }
    before.disabled.has(second_id)
      or (not was.has_confirmed_second and now >= was.second_since() + 168h)
  })
}

fn loses_second(was: Roll, roll: Roll) -> Bool {
  was.pairing.second is not none and roll.pairing.second != was.pairing.second
}
