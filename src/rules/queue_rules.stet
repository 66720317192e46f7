// The store's rules for joining the queue and leaving it.
import server/saved_state { Tx }
import ../state { State }
import ./pairing_rules { gains }

pub fn enforce(before: State, after: State, edit tx: Tx, is_lab: Bool) {
  is_own_request = tx.keeps_rule(
    "a request is its owner's, and is never rewritten",
    asks_in_own_name(before, after, tx.user_id, tx.now),
  )
  proved require is_own_request

  // A proof doesn't know that each new id sorts after the last.
  tx.guard_rule("a request joins the back of the queue", joins_at_the_back(before, after))

  is_nobody_dropped = tx.keeps_rule(
    "only its owner, a roll or the lab ends a request",
    drops_only(before, after, tx.user_id, _ => is_lab),
  )
  proved require is_nobody_dropped

  // A proof doesn't know what `members.disable` does.
  tx.guard_rule(
    "the lab only ends a disabled account's request",
    drops_only(before, after, tx.user_id, id => tx.members.get(id)?.disabled == true),
  )
}

fn asks_in_own_name(before: State, after: State, caller_id: Str, now: Moment) -> Bool {
  after.requests.all_changes(before.requests, (user_id, old_request, new_request) => {
    request = new_request else return true
    old_request is none and user_id == caller_id and request.since == now
  })
}

fn joins_at_the_back(before: State, after: State) -> Bool {
  after.requests.all_new_values(
    before.requests,
    request => request.ticket,
    ticket => after.requests.all_by(it => it.ticket).from(ticket).count() == 1,
  )
}

// Whoever leaves the queue has chosen to, has been given a roll, or passes `may_drop`.
fn drops_only(before: State, after: State, caller_id: Str, may_drop: fn(Str) -> Bool) -> Bool {
  after.requests.all_changes(before.requests, (user_id, _, request) => {
    request is not none
      or user_id == caller_id
      or gets_a_roll(before, after, user_id)
      or may_drop(user_id)
  })
}

fn gets_a_roll(before: State, after: State, user_id: Str) -> Bool {
  claim every id: Text {
    result or not gains(before.rolls.row(id), after.rolls.row(id), user_id)
  }

  ids = after.rolls.all_with_key(it => it.photographer, user_id).keys()
  ids.any(id => gains(before.rolls.get(id), after.rolls.get(id), user_id))
}
