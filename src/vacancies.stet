// Finding a new second for a roll that has lost its own.
import ./always { fits, forgets_no_pair, nobody_queued_fits, offer_of }
import ./pairing { Offer, Pairing, Seat }
import ./partners { have_met, is_no_later, waiting_strangers }
import ./roll { Roll }
import ./rules/pairing_rules { gains }
import ./state { State }

// Gives someone who is asking the roll that has waited longest of those they fit, and returns its
// id.
pub fn join_waiting_roll(edit db: State, offer: Offer, now: Moment) -> Text? {
  id = try find_roll(db, offer)
  roll = db.rolls.get(id) else panic("it has just been found")
  seat = roll.pairing.seat_for(offer) else panic("they fit it")
  db.rolls.put(id, with_second(roll, seat, now, is_confirmed: true))
  id
}

fn find_roll(db: State, offer: Offer) -> Text? {
  claim (result is none) == (every id: Text {
    not (db.rolls.row(id) is some(roll) and fits(db, roll, offer))
  })

  claim if result is some(id) {
    db.rolls.row(id) is some(roll) and fits(db, roll, offer) and every other_id: Text {
      if db.rolls.row(other_id) is some(other) and fits(db, other, offer) {
        roll.ticket() <= other.ticket()
      }
    }
  }

  fitting = waiting_rolls(db).filter(((_, roll)) => is_open_to(db, roll, offer))
  fitting.min_by(((_, roll)) => roll.ticket())?.0
}

fn waiting_rolls(db: State) -> List<(Text, Roll)> {
  claim every (id, roll) in result {
    identical(db.rolls.row(id), some(roll)) and roll.needs_partner()
  }

  claim every id: Text {
    if db.rolls.row(id) is some(roll) and roll.needs_partner() {
      any entry in result { entry.0 == id }
    }
  }

  db.rolls.all_with_key(it => it.needs_partner, true).to_list()
}

fn is_open_to(db: State, roll: Roll, offer: Offer) -> Bool {
  claim result == fits(db, roll, offer)

  is_open(db, roll)
    and roll.pairing.seat_for(offer) is not none
    and not have_met(db, roll.first_id(), offer.user_id)
}

fn is_open(db: State, roll: Roll) -> Bool {
  roll.needs_partner() and not db.disabled.has(roll.first_id())
}

// Call this whenever someone in the queue may have come to fit the roll. It returns whether one
// did.
pub fn fill_from_queue(edit db: State, id: Str, now: Moment) -> Bool {
  claim only_fills(old db, db, now) and forgets_no_pair(old db, db)
  claim db.rolls.differs_only_at(old db.rolls, id)
  claim db.rolls.row(id) is some(roll) and nobody_queued_fits(db, roll)
  claim if result {
    (old db).rolls.row(id) is some(was)
      and db.rolls.row(id)?.pairing.second is some(seat)
      and is_next_for(old db, was, seat)
  } else {
    identical(db, old db)
  }

  roll = db.rolls.get(id) else panic("no roll is erased")
  seat = find_second(db, roll) else return false
  db.rolls.put(id, with_second(roll, seat, now, is_confirmed: false))
  db.requests.remove(seat.user_id)
  true
}

// A first's rolls are passed over while they're disabled, so call this as they're enabled. It
// returns the ids of those that it fills.
pub fn fill_rolls_of(edit db: State, first_id: Str, now: Moment) -> List<Text> {
  claim only_fills(old db, db, now) and forgets_no_pair(old db, db)
  claim has_no_roll_to_fill(db, first_id)

  // Whoever fills one roll is put on no other. This is worded as `State.rules` needs it.
  claim every id: Text {
    if (old db).rolls.row(id) is some(was)
        and db.rolls.row(id) is some(roll)
        and roll.pairing.second != was.pairing.second
        and roll.pairing.second is some(seat) {
      every other_id: Text {
        other_id == id or not has_taken(old db, db, other_id, seat.user_id)
      }
    }
  }

  ids = waiting_rolls_of(db, first_id)
  var filled = List<Text>()
  for done, id in ids {
    invariant only_fills(old db, db, now) and forgets_no_pair(old db, db)
    invariant every i in 0..done {
      db.rolls.row(ids[i]) is some(roll) and nobody_queued_fits(db, roll)
    }

    if fill_from_queue(edit db, id, now) { filled.push(id) }
  }

  filled
}

// Their ids, longest wait first.
fn waiting_rolls_of(db: State, first_id: Str) -> List<Text> {
  claim every id: Text {
    if db.rolls.row(id) is some(roll) and roll.needs_partner() and roll.first_id() == first_id {
      result.has(id)
    }
  }

  own = waiting_rolls(db).filter(((_, roll)) => roll.first_id() == first_id)
  own.sorted_by(((_, roll)) => roll.ticket()).map(((id, _)) => copy id)
}

fn find_second(db: State, roll: Roll) -> Seat? {
  claim (result is none) == nobody_queued_fits(db, roll)
  claim if result is some(seat) { is_next_for(db, roll, seat) }

  if not is_open(db, roll) { return none }
  for offer in waiting_strangers(db, roll.first_id()) {
    if roll.pairing.seat_for(offer) is some(seat) { return seat }
  }

  none
}

fn with_second(roll: Roll, seat: Seat, now: Moment, is_confirmed: Bool) -> Roll {
  Roll {
    ..roll,
    pairing: Pairing { ..roll.pairing, second: seat },
    has_confirmed_second: is_confirmed,
    replaced_at: now,
  }
}

// ## For the claims

// The seat is on the terms of whoever is furthest ahead in the queue, of all who fit the roll.
spec fn is_next_for(db: State, roll: Roll, seat: Seat) -> Bool {
  offer_of(db, seat.user_id) is some(offer)
    and offer.includes(seat)
    and fits(db, roll, offer)
    and every other_id: Text {
      if offer_of(db, other_id) is some(other) and fits(db, roll, other) {
        is_no_later(db, seat.user_id, other_id)
      }
    }
}

spec fn has_no_roll_to_fill(db: State, first_id: Str) -> Bool {
  every id: Text {
    if db.rolls.row(id) is some(roll) and roll.first_id() == first_id {
      nobody_queued_fits(db, roll)
    }
  }
}

// Nothing has changed, except that some rolls have each taken a different person from the queue.
spec fn only_fills(before: State, after: State, now: Moment) -> Bool {
  identical(after, State { ..before, rolls: after.rolls, requests: after.requests })
    and after.rolls.size() == before.rolls.size()
    and (every id: Text {
      identical(after.rolls.row(id), before.rolls.row(id)) or is_filled(before, after, id, now)
    })
    and (every user_id: Text {
      identical(after.requests.row(user_id), before.requests.row(user_id))
        or (after.requests.row(user_id) is none
          and any id: Text { has_taken(before, after, id, user_id) })
    })
    and every a: Text {
      every b: Text {
        every user_id: Text {
          a == b
            or not (has_taken(before, after, a, user_id) and has_taken(before, after, b, user_id))
        }
      }
    }
}

spec fn has_taken(before: State, after: State, id: Str, user_id: Str) -> Bool {
  gains(before.rolls.row(id), after.rolls.row(id), user_id)
}

spec fn is_filled(before: State, after: State, id: Str, now: Moment) -> Bool {
  before.rolls.row(id) is some(was)
    and was.needs_partner()
    and after.rolls.row(id) is some(roll)
    and roll.pairing.second is some(seat)
    and identical(roll, with_second(was, seat, now, is_confirmed: false))
    and offer_of(before, seat.user_id)?.includes(seat) == true
    and after.requests.row(seat.user_id) is none
}
