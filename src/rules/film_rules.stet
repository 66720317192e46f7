// The store's rules for a roll's film, and its number of frames.
import server/saved_state { Tx }
import ../roll { Roll }
import ../state { State }

pub fn enforce(before: State, after: State, edit tx: Tx, is_lab: Bool) {
  is_loaded_by_first = tx.keeps_rule(
    "before posting, only the first changes the film",
    only_first_loads(before, after, tx.user_id),
  )
  proved require is_loaded_by_first

  is_corrected_by_lab = tx.keeps_rule(
    "after posting, only the frames change, by staff who aren't on the roll",
    only_lab_corrects(before, after, tx.user_id, is_lab),
  )
  proved require is_corrected_by_lab

  is_correction_counted = tx.keeps_rule(
    "a posted roll counts each change to its frames",
    counts_corrections(before, after),
  )
  proved require is_correction_counted
}

// Until a roll is posted, the lab has no count of it, and only its first changes the film.
fn only_first_loads(before: State, after: State, caller_id: Str) -> Bool {
  after.rolls.all_changes(before.rolls, (_, old_roll, new_roll) => {
    roll = new_roll else return true
    was = old_roll else return roll.counted_frames is none
    if was.stage is not :with_first { return true }
    is_same_film = is_same_stock_and_speed(was, roll) and roll.frame_bound == was.frame_bound
    roll.counted_frames == was.counted_frames and (is_same_film or was.first_id() == caller_id)
  })
}

// From then on, only its frames change. The lab does that, and never lowers their bound.
fn only_lab_corrects(before: State, after: State, caller_id: Str, is_lab: Bool) -> Bool {
  after.rolls.all_changes(before.rolls, (_, old_roll, new_roll) => {
    was = old_roll else return true
    roll = new_roll else return true
    if was.stage is :with_first { return true }
    if not is_same_stock_and_speed(was, roll) { return false }
    if roll.counted_frames == was.counted_frames and roll.frame_bound == was.frame_bound {
      return true
    }

    is_lab
      and was.turn_of(caller_id) is none
      and was.stage is :at_lab | :developed
      and roll.frame_bound >= was.frame_bound
  })
}

fn is_same_stock_and_speed(was: Roll, roll: Roll) -> Bool {
  roll.stock == was.stock and roll.pairing.speed == was.pairing.speed
}

fn counts_corrections(before: State, after: State) -> Bool {
  after.rolls.all_changes(before.rolls, (_, old_roll, new_roll) => {
    was = old_roll else return true
    roll = new_roll else return true
    is_corrected = was.stage is not :with_first and roll.frame_count() != was.frame_count()
    roll.corrections == if is_corrected { was.corrections + 1 } else { was.corrections }
  })
}
