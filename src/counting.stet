// The lab has the negatives, so it's the first to know how many frames a roll really has.
import calls
import server/backend { User }
import ./access
import ./roll { Roll }
import ./state { State }

// `shown` is the number that the roll had when the form was opened. This never looks at the notes,
// or the lab could find them by trying each number. `access.last_frame` keeps them on the roll.
export mutation correct(user: User, edit db: State, id: Text, shown: Int, count: Int) {
  roll = access.roll_to_correct(db, user, id)
  if roll.frame_count() != shown {
    fail calls.invalid(
      "A colleague has set the number to {roll.frame_count()}, so nothing was changed. Open the form again."
    )
  }

  size = roll.pairing.size
  if count < 1 or count > size.most_frames { fail calls.invalid(size.range_text(), field: "count") }
  for number in reverse count + 1..=roll.frames {
    if access.scan(db, user, id, roll, number) is not none {
      fail calls.invalid("Frame {number} has a scan. Remove that first.", field: "count")
    }
  }

  db.rolls.put(id, Roll { ..roll, frames: max(roll.frames, count), counted_frames: count })
}
