// What each photographer wrote about each frame.
import calls { Edit }
import server/backend { User }
import server/private_rows { Private }
import ./access
import ./always { has_left }
import ./roll { Roll, check_has_frame }
import ./state { State }

pub type Note = state.Note

// A note that's missing and one that's still secret are both blank. `scan` is the version of the
// frame's scan, if there's one that the user may see.
pub data Frame { key number: Int, first: Note, second: Note, scan: Text? }

pub data Sheet { frames: List<Frame>, may_write: Bool, may_add_scans: Bool, may_remove_scans: Bool }

export query sheet(user: User, db: State, id: Text) -> Sheet {
  claim succeeds == access.may_look_up(db, user, id)

  // Whoever has left a roll sees none of its notes, even if they're staff and it's developed.
  claim if succeeds and db.rolls.row(id) is some(saved) and has_left(saved, user.id) {
    every shown in result.frames { shown.first == "" and shown.second == "" }
  }

  // Whatever the lab has counted, the sheet reaches each of the user's notes, and their partner's
  // once it's developed.
  claim if succeeds and db.rolls.row(id) is some(saved) {
    every author_id: Text {
      if author_id == user.id or are_open_to(saved, user, author_id) {
        every n in result.frames.size + 1..=saved.frame_bound {
          db.notes.row((id, author_id, n)) is none
        }
      }
    }
  }

  // It has all the frames that the lab counted, and so every scan.
  claim if succeeds and db.rolls.row(id) is some(saved) {
    result.frames.size >= (saved.counted_frames else saved.frame_bound)
  }

  roll = access.visible_roll(db, user, id)
  var frames = roll.numbers_to_bound().map(number => frame(db, user, id, roll, number))
  frames.truncate(access.last_frame_shown(db, user, id, roll))
  Sheet {
    frames,
    may_write: access.writing_refusal(user, roll) is none,
    may_add_scans: access.may_add_scans(user, roll),
    may_remove_scans: access.may_remove_scans(user, roll),
  }
}

spec fn are_open_to(roll: Roll, user: User, author_id: Str) -> Bool {
  roll.stage is :developed
    and access.is_on(roll, user)
    and (author_id == roll.pairing.first.user_id or author_id == roll.pairing.second?.user_id)
}

fn frame(db: State, user: User, id: Str, roll: Roll, number: Int) -> Frame {
  Frame {
    number,
    first: access.note(db, user, id, roll.first_id(), number),
    second: if roll.second_id() is some(second_id) {
      access.note(db, user, id, second_id, number)
    } else {
      ""
    },
    scan: access.scan(db, user, id, roll, number)?.version,
  }
}

// A blank note erases the old one.
export mutation write(user: User, edit db: State, id: Text, number: Int, note: Edit<Note>) -> Note {
  // No other row shows that a note was written.
  claim identical(db, State { ..old db, notes: db.notes })
  claim db.notes.differs_only_at(old db.notes, (id, user.id, number))

  // A note only goes past the lab's count if its author has one that's at least as far along.
  claim if succeeds and db.rolls.row(id) is some(saved) and number > saved.frame_count() {
    any n in number..=saved.frame_bound { (old db).notes.row((id, user.id, n)) is not none }
  }

  roll = access.roll_to_write_on(db, user, id)
  check_has_frame(access.last_frame_shown(db, user, id, roll), number)
  written = note.over(access.note(db, user, id, user.id, number))
  if written.is_blank() {
    db.notes.remove((id, user.id, number))
    return ""
  }

  db.notes.put((id, user.id, number), Private(user.id, written))
  written
}
