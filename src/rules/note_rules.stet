// The store's rules for notes.
import server/saved_state { Tx }
import ../state { State, is_own }

pub fn enforce(before: State, after: State, edit tx: Tx) {
  is_written_by_author = tx.keeps_rule(
    "only its author changes a note, and only in time",
    only_author_writes(before, after, tx.user_id),
  )
  proved require is_written_by_author

  is_no_note_stranded =
    tx.keeps_rule("a roll isn't shortened past a note", strands_no_note(before, after))
  proved require is_no_note_stranded
}

fn only_author_writes(before: State, after: State, caller_id: Str) -> Bool {
  after.notes.all_changes(
    before.notes,
    (key, _, note) => may_change_note(before, key, caller_id) and is_own(note, caller_id),
  )
}

fn may_change_note(before: State, key: (Text, Text, Int), caller_id: Str) -> Bool {
  (roll_id, author_id, number) = key
  roll = before.rolls.get(roll_id) else return false
  has_reached_them = author_id == roll.first_id()
    or (author_id == roll.second_id() and roll.stage is not :with_first | :to_second)
  author_id == caller_id
    and has_reached_them
    and roll.stage is not :developed | :called_off
    and 1 <= number <= roll.frame_bound
}

// A roll can only be shortened while it's with the first photographer, so the second has no notes.
fn strands_no_note(before: State, after: State) -> Bool {
  after.rolls.all_changes(before.rolls, (id, old_roll, new_roll) => {
    was = old_roll else return true
    roll = new_roll else return true
    roll.frame_bound >= was.frame_bound
      or was.numbers_to_bound().all(
        number => number <= roll.frame_bound or not after.notes.has((id, roll.first_id(), number))
      )
  })
}
