// The store's rules for moving a roll, and for its history.
import server/saved_state { Tx }
import ../roll { Roll }
import ../state { State }

pub fn enforce(before: State, after: State, edit tx: Tx, is_lab: Bool) {
  is_history_true = tx.keeps_rule(
    "each move adds one true step, and none is rewritten",
    keeps_history(before, after, tx.user_id, tx.now),
  )
  proved require is_history_true

  is_in_order = tx.keeps_rule(
    "a roll moves in order, by the right hands",
    moves_in_order(before, after, tx.user_id, is_lab),
  )
  proved require is_in_order

  is_skip_explained = tx.keeps_rule(
    "checking in a roll that isn't marked sent takes a reason",
    explains_skips(before, after),
  )
  proved require is_skip_explained
}

fn keeps_history(before: State, after: State, caller_id: Str, now: Moment) -> Bool {
  after.rolls.all_changes(before.rolls, (_, old_roll, new_roll) => {
    roll = new_roll else return true
    was = old_roll else return roll.steps.is_empty()
    if roll.stage == was.stage { return roll.steps == was.steps }
    step = roll.steps.last() else return false
    roll.steps[..roll.steps.size - 1] == was.steps
      and step.stage == roll.stage
      and step.user_id == caller_id
      and step.at == now
  })
}

fn moves_in_order(before: State, after: State, caller_id: Str, is_lab: Bool) -> Bool {
  after.rolls.all_changes(before.rolls, (_, old_roll, new_roll) => {
    roll = new_roll else return true
    was = old_roll else return roll.stage is :with_first
    roll.stage == was.stage or is_rightful_move(was, roll, caller_id, is_lab)
  })
}

fn is_rightful_move(was: Roll, roll: Roll, caller_id: Str, is_lab: Bool) -> Bool {
  is_first = caller_id == was.pairing.first.user_id
  is_second = caller_id == was.pairing.second?.user_id
  match (was.stage, roll.stage) {
    (:developed | :called_off, _) => false
    (:with_first, :to_second) => is_first and was.has_confirmed_second
    (:to_second, :with_second) | (:with_second, :to_lab) => is_second
    (:to_second | :with_second | :to_lab, :at_lab) | (:at_lab, :developed) =>
      is_lab and not is_first and not is_second
    (:with_first, :called_off) => is_first or is_lab
    (:with_second, :called_off) => is_second or is_lab
    (_, :called_off) => is_lab
    else => false
  }
}

fn explains_skips(before: State, after: State) -> Bool {
  after.rolls.all_changes(before.rolls, (_, old_roll, new_roll) => {
    was = old_roll else return true
    roll = new_roll else return true
    if roll.stage is not :at_lab or was.stage is :to_lab | :at_lab { return true }
    roll.steps.last() is some(step) and not step.message.is_blank()
  })
}
