// Finding a new second for a roll that has lost its own.
import ./pairing { Offer, Pairing, Seat }
import ./partners { have_met, waiting_strangers }
import ./roll { Roll }
import ./state { State }

// Gives someone who is asking the roll that has waited longest of those they fit, and returns its
// id.
pub fn join_waiting_roll(edit db: State, offer: Offer, now: Moment) -> Text? {
  id = try find_roll(db, offer)
  roll = db.rolls.get(id) else panic("it has just been found")
  seat = roll.pairing.seat_for(offer) else panic("they fit it")
  db.rolls.put(id, with_second(roll, seat, now, is_confirmed: true))
  id
}

fn find_roll(db: State, offer: Offer) -> Text? {
  fitting = waiting_rolls(db).filter(((_, roll)) => is_open_to(db, roll, offer))
  fitting.min_by(((_, roll)) => roll.ticket())?.0
}

fn waiting_rolls(db: State) -> List<(Text, Roll)> {
  db.rolls.all_with_key(it => it.needs_partner, ()).to_list()
}

fn is_open_to(db: State, roll: Roll, offer: Offer) -> Bool {
  is_open(db, roll)
    and roll.pairing.seat_for(offer) is not none
    and not have_met(db, roll.first_id(), offer.user_id)
}

fn is_open(db: State, roll: Roll) -> Bool {
  roll.needs_partner() and not db.disabled.has(roll.first_id())
}

// Call this whenever someone in the queue may have come to fit the roll. It returns whether one
// did.
pub fn fill_from_queue(edit db: State, id: Str, now: Moment) -> Bool {
  roll = db.rolls.get(id) else panic("no roll is erased")
  seat = find_second(db, roll) else return false
  db.rolls.put(id, with_second(roll, seat, now, is_confirmed: false))
  db.requests.remove(seat.user_id)
  true
}

// A first's rolls are passed over while they're disabled, so call this as they're enabled. It
// returns the ids of those that it fills.
pub fn fill_rolls_of(edit db: State, first_id: Str, now: Moment) -> List<Text> {
  ids = waiting_rolls_of(db, first_id)
  var filled = List<Text>()
  for id in ids {
    if fill_from_queue(edit db, id, now) { filled.push(id) }
  }

  filled
}

// Their ids, longest wait first.
fn waiting_rolls_of(db: State, first_id: Str) -> List<Text> {
  own = waiting_rolls(db).filter(((_, roll)) => roll.first_id() == first_id)
  own.sorted_by(((_, roll)) => roll.ticket()).map(((id, _)) => copy id)
}

fn find_second(db: State, roll: Roll) -> Seat? {
  if not is_open(db, roll) { return none }
  for offer in waiting_strangers(db, roll.first_id()) {
    if roll.pairing.seat_for(offer) is some(seat) { return seat }
  }

  none
}

fn with_second(roll: Roll, seat: Seat, now: Moment, is_confirmed: Bool) -> Roll {
  Roll { ..roll, pairing: Pairing { ..roll.pairing, second: seat }, is_confirmed, replaced_at: now }
}
