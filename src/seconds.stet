// What can become of a roll's second photographer before it's posted.
import server/backend { Tx, User }
import ./access
import ./roll { Roll }
import ./roll_mail
import ./state { State }

// People forget that they queued, so nothing is posted to them until they've done this.
export mutation confirm(user: User, edit db: State, edit tx: Tx, id: Text) {
  confirmed = Roll { ..access.roll_to_confirm(db, user, id), is_confirmed: true }
  roll_mail.announce_confirmation(edit tx, id, confirmed)
  db.rolls.put(id, confirmed)
}
