// What each photographer wrote about each frame.
import calls { Edit }
import server/backend { User }
import server/private_rows { Private }
import ./access
import ./always { has_left }
import ./roll { Roll, check_has_frame }
import ./state { State }

pub type Note = state.Note

// A note that's missing and one that's still secret are both blank. `scan` is the version of the
// frame's scan, if there's one that the user may see.
pub data Frame { key number: Int, first: Note, second: Note, scan: Text? }

pub data Sheet { frames: List<Frame>, may_write: Bool, may_add_scans: Bool, may_remove_scans: Bool }

export query sheet(user: User, db: State, id: Text) -> Sheet {
  claim succeeds == access.may_look_up(db, user, id)

  // Whoever has left a roll sees none of its notes, even if they're staff and it's developed.
  claim if succeeds and db.rolls.row(id) is some(saved) and has_left(saved, user.id) {
    every shown in result.frames { shown.first == "" and shown.second == "" }
  }

  roll = access.visible_roll(db, user, id)
  numbers = List.filled_by(access.last_frame(db, user, id, roll), i => i + 1)
  frames = numbers.map(number => frame(db, user, id, roll, number))
  Sheet {
    frames,
    may_write: access.writing_refusal(user, roll) is none,
    may_add_scans: access.may_add_scans(user, roll),
    may_remove_scans: access.may_remove_scans(user, roll),
  }
}

fn frame(db: State, user: User, id: Str, roll: Roll, number: Int) -> Frame {
  Frame {
    number,
    first: access.note(db, user, id, roll.first_id(), number),
    second: if roll.second_id() is some(second_id) {
      access.note(db, user, id, second_id, number)
    } else {
      ""
    },
    scan: access.scan(db, user, id, roll, number)?.version,
  }
}

// A blank note erases the old one.
export mutation write(user: User, edit db: State, id: Text, number: Int, note: Edit<Note>) -> Note {
  // No other row shows that a note was written.
  claim identical(db, State { ..old db, notes: db.notes })
  claim db.notes.differs_only_at(old db.notes, (id, user.id, number))

  roll = access.roll_to_write_on(db, user, id)
  check_has_frame(access.last_frame(db, user, id, roll), number)
  written = note.over(access.note(db, user, id, user.id, number))
  if written.is_blank() {
    db.notes.remove((id, user.id, number))
    return ""
  }

  db.notes.put((id, user.id, number), Private(user.id, written))
  written
}
