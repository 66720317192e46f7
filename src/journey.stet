// Moving a roll from one holder to the next.
import calls { Seen }
import server/backend { Tx, User }
import ../share/stages { Move, Stage }
import ./access
import ./roll { Message, Step }
import ./roll_mail
import ./state { State }

// Where a roll was when someone chose to move it.
pub data Position { id: Text, stage: Stage }

export mutation advance(
  user: User,
  edit db: State,
  edit tx: Tx,
  seen: Seen<Position>,
  partner_number: Int,
  move: Move,
  message: Message = "",
) {
  // The roll has the partner that the page showed, both before and after.
  claim if succeeds {
    (old db).rolls.row(seen.value.id) is some(was)
      and was.partner_number() == partner_number
      and db.rolls.row(seen.value.id) is some(roll)
      and identical(roll.pairing, was.pairing)
  }

  id = seen.value.id
  var moved = access.roll_to_move(db, user, id, partner_number, move)
  seen.check_unchanged(Position { id, stage: moved.stage })
  if (move is :call_off or moved.stage.skips_ahead(move)) and message.is_blank() {
    fail calls.invalid("Say why, so that nobody is left wondering.", field: "message")
  }

  moved.stage = moved.stage.after(move) else panic("roll_to_move has allowed this move")
  moved.steps.push(Step { stage: moved.stage, at: tx.now, user_id: user.id, message })
  roll_mail.announce_move(edit db.outbox, edit tx, id, moved)
  db.rolls.put(id, moved)
}
