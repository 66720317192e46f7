// What's always true of the saved rows taken together. None of this runs. A new server starts out
// this way, and `State.rules` proves that every change keeps it so.
import ./state { State }

// Every note is by one of its roll's photographers, whom the roll has reached, and is on a frame
// that the roll still has.
pub spec fn notes_are_on_frames(db: State) -> Bool {
  every key: (Text, Text, Int) { db.notes.row(key) is none or is_on_a_frame(db, key) }
}

spec fn is_on_a_frame(db: State, key: (Text, Text, Int)) -> Bool {
  (roll_id, author_id, number) = key
  db.rolls.row(roll_id) is some(roll)
    and 1 <= number <= roll.frames
    and (author_id == roll.pairing.first.user_id
      or (author_id == roll.pairing.second.user_id and roll.stage is not :with_first | :to_second))
}

pub proof fn a_new_server_is_in_order() { claim notes_are_on_frames(State {}) }
