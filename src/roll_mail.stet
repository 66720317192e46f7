// Weeks can pass between a roll's steps, so photographers are emailed about those that concern
// them.
import server/saved_state { Tx }
import ../share/stages { Stage }
import ./outbox { Letter, Outbox }
import ./roll { Roll }
import ./state { State }

table headline(stage: Stage, was_sent_to_lab: Bool) -> Str? {
  :to_second  | _     => "it's in the post to you"
  :at_lab     | false => "the lab has checked it in, though it wasn't marked sent to them"
  :developed  | _     => "it's developed, and your notes are open"
  :called_off | _     => "it has been called off"
  _           | _     => none
}

// Call this in the change that moves a roll to its stage.
pub fn announce(edit mail: Outbox, edit tx: Tx, roll_id: Str, roll: Roll) {
  news = headline(roll.stage, roll.stages_reached().has(:to_lab)) else return
  tell(edit mail, edit tx, roll.first_id(), roll_id, roll, news)
  if roll.second_id() is some(second_id) {
    tell(edit mail, edit tx, second_id, roll_id, roll, news)
  }
}

// Call this in the change that gives a roll a second. One who is told was waiting, so has to
// confirm.
pub fn announce_pairing(edit mail: Outbox, edit tx: Tx, roll_id: Str, roll: Roll) {
  partner = if roll.departures.is_empty() { "a partner" } else { "a new partner" }
  tell(edit mail, edit tx, roll.first_id(), roll_id, roll, "we've found you {partner}")
  ask_to_confirm(edit mail, edit tx, roll_id, roll)
}

// Call this in a change that gives new seconds to any number of one first's rolls.
pub fn announce_pairings(edit db: State, edit tx: Tx, ids: [Text]) {
  rolls = ids.map(id => (copy id, db.rolls.get(id) else panic("it has just been saved")))
  (oldest_id, oldest) = rolls.first() else return
  if rolls.size == 1 {
    return announce_pairing(edit db.outbox, edit tx, oldest_id, oldest)
  }

  numbers = rolls.map(((_, roll)) => "{roll.number}").join(", ")
  subject: Text = "Rolls {numbers}: we've found you new partners"
  add_update(edit db.outbox, edit tx, oldest.first_id(), none, subject)
  for (id, roll) in rolls { ask_to_confirm(edit db.outbox, edit tx, id, roll) }
}

fn ask_to_confirm(edit mail: Outbox, edit tx: Tx, roll_id: Str, roll: Roll) {
  news = "we've found you a partner, so please confirm that you're still in"
  if roll.second_id() is some(second_id) {
    tell(edit mail, edit tx, second_id, roll_id, roll, news)
  }
}

pub fn announce_confirmation(edit mail: Outbox, edit tx: Tx, roll_id: Str, roll: Roll) {
  news = "your partner has confirmed, so you can post it"
  tell(edit mail, edit tx, roll.first_id(), roll_id, roll, news)
}

// The same change may have found the roll a new second.
pub fn announce_departure(edit mail: Outbox, edit tx: Tx, roll_id: Str, roll: Roll) {
  next = match roll.seconds_place() {
    :needs_partner => "so don't post it"
    :out_of_seconds => "and no partner is coming, so call it off"
    else => "and we've found you a new one, who has yet to confirm"
  }

  tell(edit mail, edit tx, roll.first_id(), roll_id, roll, "your partner has left, {next}")
  ask_to_confirm(edit mail, edit tx, roll_id, roll)
  left = roll.departures.last() else panic("someone has just left")
  news = "you've been released, and are no longer on it"
  tell(edit mail, edit tx, left.user_id, none, roll, news)
}

// Call this in the change that disables an unposted roll's second photographer.
pub fn warn_not_to_post(edit mail: Outbox, edit tx: Tx, roll_id: Str, roll: Roll) {
  news = "your partner is unavailable, so don't post it"
  tell(edit mail, edit tx, roll.first_id(), roll_id, roll, news)
}

// Call this in a change to a second's address, if the roll's first may see it.
pub fn warn_of_new_address(edit mail: Outbox, edit tx: Tx, roll_id: Str, roll: Roll) {
  news = "your partner's address has changed, so check it before you post the roll"
  tell(edit mail, edit tx, roll.first_id(), roll_id, roll, news)
}

fn tell(edit mail: Outbox, edit tx: Tx, user_id: Str, roll_id: Text?, roll: Roll, news: Str) {
  add_update(edit mail, edit tx, user_id, roll_id, "Roll {roll.number}: {news}")
}

fn add_update(edit mail: Outbox, edit tx: Tx, user_id: Str, roll_id: Text?, subject: Str) {
  // Whoever made the change isn't told.
  claim if user_id == old tx.user_id { identical(mail, old mail) and identical(tx, old tx) }

  if user_id != tx.user_id {
    outbox.add(edit mail, edit tx, user_id, Letter { roll_id, subject })
  }
}
