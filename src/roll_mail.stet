// Weeks can pass between a roll's steps, so photographers are emailed about those that concern
// them. Each `pub` function is called in the change that makes its news, with the roll as that
// change leaves it.
import server/saved_state { Tx }
import ../share/stages { Stage }
import ./outbox { Letter, Outbox }
import ./roll { Roll }

table headline(stage: Stage, was_sent_to_lab: Bool) -> Str? {
  :to_second  | _     => "it's in the post to you"
  :at_lab     | false => "the lab has checked it in, though it wasn't marked sent to them"
  :developed  | _     => "it's developed, and your notes are open"
  :called_off | _     => "it has been called off"
  _           | _     => none
}

pub fn announce_move(edit mail: Outbox, edit tx: Tx, roll_id: Str, roll: Roll) {
  news = headline(roll.stage, roll.stages_reached().has(:to_lab)) else return
  tell(edit mail, edit tx, roll.first_id(), roll_id, roll, news)
  if roll.second_id() is some(second_id) {
    tell(edit mail, edit tx, second_id, roll_id, roll, news)
  }
}

// A second who is told of this was waiting, so has to confirm.
pub fn announce_pairing(edit mail: Outbox, edit tx: Tx, roll_id: Str, roll: Roll) {
  partner = if roll.departures.is_empty() { "a partner" } else { "a new partner" }
  tell(edit mail, edit tx, roll.first_id(), roll_id, roll, "we've found you {partner}")
  ask_to_confirm(edit mail, edit tx, roll_id, roll)
}

// For any number of one first's rolls, each with its id. That first gets one email about them all.
pub fn announce_pairings(edit mail: Outbox, edit tx: Tx, rolls: [(Text, Roll)]) {
  (oldest_id, oldest) = rolls.first() else return
  if rolls.size == 1 {
    return announce_pairing(edit mail, edit tx, oldest_id, oldest)
  }

  numbers = rolls.map(((_, roll)) => "{roll.number}").join(", ")
  subject: Text = "Rolls {numbers}: we've found you new partners"
  write_to(edit mail, edit tx, oldest.first_id(), none, subject)
  for (id, roll) in rolls { ask_to_confirm(edit mail, edit tx, id, roll) }
}

fn ask_to_confirm(edit mail: Outbox, edit tx: Tx, roll_id: Str, roll: Roll) {
  news = "we've found you a partner, so please confirm that you're still in"
  if roll.second_id() is some(second_id) {
    tell(edit mail, edit tx, second_id, roll_id, roll, news)
  }
}

pub fn announce_confirmation(edit mail: Outbox, edit tx: Tx, roll_id: Str, roll: Roll) {
  news = "your partner has confirmed, so you can post it"
  tell(edit mail, edit tx, roll.first_id(), roll_id, roll, news)
}

// The same change may have found the roll a new second.
pub fn announce_departure(edit mail: Outbox, edit tx: Tx, roll_id: Str, roll: Roll) {
  next = match roll.seconds_place() {
    :needs_partner => "so don't post it"
    :out_of_seconds => "and no partner is coming, so call it off"
    else => "and we've found you a new one, who has yet to confirm"
  }

  tell(edit mail, edit tx, roll.first_id(), roll_id, roll, "your partner has left, {next}")
  ask_to_confirm(edit mail, edit tx, roll_id, roll)
  left = roll.departures.last() else panic("someone has just left")
  news = "you've been released, and are no longer on it"
  tell(edit mail, edit tx, left.user_id, none, roll, news)
}

// For an unposted roll whose second is being disabled.
pub fn warn_not_to_post(edit mail: Outbox, edit tx: Tx, roll_id: Str, roll: Roll) {
  news = "your partner is unavailable, so don't post it"
  tell(edit mail, edit tx, roll.first_id(), roll_id, roll, news)
}

// For a roll whose first may see the address that's changing.
pub fn warn_of_new_address(edit mail: Outbox, edit tx: Tx, roll_id: Str, roll: Roll) {
  news = "your partner's address has changed, so check it before you post the roll"
  tell(edit mail, edit tx, roll.first_id(), roll_id, roll, news)
}

fn tell(edit mail: Outbox, edit tx: Tx, user_id: Str, roll_id: Text?, roll: Roll, news: Str) {
  write_to(edit mail, edit tx, user_id, roll_id, "Roll {roll.number}: {news}")
}

fn write_to(edit mail: Outbox, edit tx: Tx, user_id: Str, roll_id: Text?, subject: Str) {
  // Whoever made the change isn't told.
  claim if user_id == old tx.user_id { identical(mail, old mail) and identical(tx, old tx) }

  if user_id != tx.user_id {
    outbox.add(edit mail, edit tx, user_id, Letter { roll_id, subject })
  }
}
