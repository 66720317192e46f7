// What can become of a roll's second photographer before it's posted.
import calls
import server/backend { Tx, User }
import ./access
import ./pairing { Pairing }
import ./roll { Departure, Message, Roll }
import ./roll_mail
import ./state { State }
import ./vacancies

// People forget that they queued, so nothing is posted to them until they've done this.
export mutation confirm(user: User, edit db: State, edit tx: Tx, id: Text, partner_number: Int) {
  claim if succeeds { (old db).rolls.row(id)?.partner_number() == partner_number }

  confirmed = Roll {
    ..access.roll_to_confirm(db, user, id, partner_number),
    has_confirmed_second: true,
  }

  roll_mail.announce_confirmation(edit db.outbox, edit tx, id, confirmed)
  db.rolls.put(id, confirmed)
}

export mutation step_out(
  user: User,
  edit db: State,
  edit tx: Tx,
  id: Text,
  partner_number: Int,
  reason: Message,
) {
  claim if succeeds { (old db).rolls.row(id)?.partner_number() == partner_number }

  roll = access.roll_to_step_out_of(db, user, id, partner_number)
  changed = remove_second(edit db, edit tx, user, id, roll, reason)
  roll_mail.announce_departure(edit db.outbox, edit tx, id, changed)
}

export mutation release(
  user: User,
  edit db: State,
  edit tx: Tx,
  id: Text,
  partner_number: Int,
  reason: Message,
) {
  claim if succeeds { (old db).rolls.row(id)?.partner_number() == partner_number }

  roll = access.roll_to_release_from(db, user, id, partner_number, tx.now)
  changed = remove_second(edit db, edit tx, user, id, roll, reason)
  roll_mail.announce_departure(edit db.outbox, edit tx, id, changed)
}

// Returns the roll, which may already have a new second. This leaves the mail to its caller, since
// secrecy.stet's proof can't follow a job being added.
fn remove_second(
  edit db: State,
  edit tx: Tx,
  user: User,
  id: Str,
  roll: Roll,
  reason: Message,
) -> Roll {
  if reason.is_blank() {
    fail calls.invalid("Say why, so that nobody is left wondering.", field: "reason")
  }

  departure = Departure {
    user_id: roll.second_id() else panic("access.stet has allowed this"),
    joined_at: roll.second_since(),
    left_at: tx.now,
    by_id: user.id,
    reason,
    ticket: tx.new_id(),
  }

  vacant = Roll {
    ..roll,
    pairing: Pairing { ..roll.pairing, second: none },
    has_confirmed_second: false,
    departures: roll.departures + [departure],
  }

  db.rolls.put(id, vacant)
  _ = db.with_pairing_tables(part => vacancies.fill_from_queue(edit part, id, tx.now))
  db.rolls.get(id) else panic("it has just been saved")
}
