// The lab has the negatives, so it's the first to know how many frames a roll really has.
import calls
import server/backend { User }
import ./access
import ./roll { Roll }
import ./roles { Role }
import ./state { State }

// `corrections` is how many the roll had when the form was opened. This never looks at the notes,
// or the lab could find them by trying each number. `access.last_frame_shown` keeps them on the
// roll.
export mutation correct(user: User, edit db: State, id: Text, corrections: Int, count: Int) {
  claim succeeds
    == ((old db).rolls.row(id) is some(was)
      and user.role >= Role.staff.rank()
      and not access.is_on(was, user)
      and was.stage is :at_lab | :developed
      and corrections == was.corrections
      and 1 <= count <= was.pairing.size.most_frames
      and every number in count + 1..=was.frame_bound { (old db).scans.row((id, number)) is none })

  // No scan or note is lost or moved, and nothing changes about the roll but its frames.
  claim identical(db, State { ..old db, rolls: db.rolls })
  claim db.rolls.differs_only_at(old db.rolls, id)
  claim if succeeds {
    (old db).rolls.row(id) is some(was)
      and db.rolls.row(id) is some(roll)
      and if count == (was.counted_frames else was.frame_bound) {
        identical(roll, was)
      } else {
        identical(roll, Roll {
          ..was,
          frame_bound: max(was.frame_bound, count),
          counted_frames: count,
          corrections: corrections + 1,
        })
      }
  }

  roll = access.roll_to_correct(db, user, id)
  if roll.corrections != corrections {
    fail calls.invalid(
      "A colleague has set the number to {roll.frame_count()} since you opened this form, so nothing was changed. Open it again."
    )
  }

  roll.pairing.size.check_frame_count(count, "count")
  if access.last_scanned(db, user, id, roll) is some(number) and number > count {
    fail calls.invalid("Frame {number} has a scan. Remove that first.", field: "count")
  }

  if count == roll.frame_count() { return }
  db.rolls.put(id, Roll {
    ..roll,
    frame_bound: max(roll.frame_bound, count),
    counted_frames: count,
    corrections: corrections + 1,
  })
}
