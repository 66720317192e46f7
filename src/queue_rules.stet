// The tests behind the rules for the queue in `State.rules`. Like those in roll_rules.stet, they
// don't call access.stet.
import ./roll_rules { gains }
import ./state { State }

pub fn asks_in_own_name(before: State, after: State, caller_id: Str, now: Moment) -> Bool {
  after.requests.all_changes(before.requests, (user_id, old_request, new_request) => {
    request = new_request else return true
    old_request is none and user_id == caller_id and request.since == now
  })
}

pub fn joins_at_the_back(before: State, after: State) -> Bool {
  after.requests.all_new_values(
    before.requests,
    request => request.ticket,
    ticket => after.requests.all_by(it => it.ticket).from(ticket).count() == 1,
  )
}

// Whoever leaves the queue has chosen to, has been given a roll, or passes `may_drop`.
pub fn drops_only(before: State, after: State, caller_id: Str, may_drop: fn(Str) -> Bool) -> Bool {
  after.requests.all_changes(before.requests, (user_id, _, request) => {
    request is not none
      or user_id == caller_id
      or gets_a_roll(before, after, user_id)
      or may_drop(user_id)
  })
}

fn gets_a_roll(before: State, after: State, user_id: Str) -> Bool {
  claim every id: Text {
    result or not gains(before.rolls.row(id), after.rolls.row(id), user_id)
  }

  ids = after.rolls.all_with_key(it => it.photographer, user_id).keys()
  ids.any(id => gains(before.rolls.get(id), after.rolls.get(id), user_id))
}
