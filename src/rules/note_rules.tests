import server/private_rows { Private }
import ../../share/stages { Stage }
import ../roll { Roll }
import ../state { Note }
import ./trials { sample_roll, who_may, with_roll }

fn who_may_write(stage: Stage, author_id: Str, number: Int = 24) -> Text {
  who_may(
    with_roll(stage),
    db => db.notes.put(("roll", author_id, number), Private(author_id, "Gulls")),
  )
}

fn with_note(stage: Stage, number: Int) -> State {
  var db = with_roll(stage)
  db.notes.put(("roll", "ann", number), Private("ann", "Gulls"))
  db
}

test "only its author changes a note, and only in time" {
  for stage in [Stage.with_first, :to_second] {
    expect who_may_write(stage, "ann") == "ann" and who_may_write(stage, "bo") == ""
  }

  expect who_may_write(:at_lab, "bo") == "bo" and who_may_write(:at_lab, "cy") == ""
  expect who_may_write(each(:developed, :called_off), "ann") == ""
  expect who_may_write(:with_first, "ann", each(0, 25)) == ""
}

test "only its author erases a note, and it can't be saved as someone else's" {
  for stage in Stage.all {
    expect who_may(with_note(stage, 1), db => db.notes.remove(("roll", "ann", 1)))
      == if stage.is_finished() { "" } else { "ann" }
  }

  misfiled = Private<Note>("bo", "Gulls")
  expect who_may(with_roll(:at_lab), db => db.notes.put(("roll", "ann", 1), misfiled)) == ""
}

test "a roll isn't shortened past a note" {
  shortened = Roll { ..sample_roll(:with_first), frame_bound: 12 }
  expect who_may(with_note(:with_first, 12), db => db.rolls.put("roll", shortened)) == "ann"
  for number in [13, 24] {
    expect who_may(with_note(:with_first, number), db => db.rolls.put("roll", shortened)) == ""
  }

  both_at_once = who_may(with_roll(:with_first), db => {
    db.notes.put(("roll", "ann", 13), Private("ann", "Gulls"))
    db.rolls.put("roll", shortened)
  })

  expect both_at_once == ""
}
