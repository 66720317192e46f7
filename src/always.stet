// What's always true of the saved rows taken together. None of this runs. A new server starts out
// this way, and `State.rules` proves that every change keeps it so.
import ./pairing { Offer, are_compatible, could_go_second }
import ./roll { Roll }
import ./state { State }

// No two people in the queue are strangers who suit each other.
pub spec fn nobody_waits_in_vain(db: State) -> Bool {
  every a: Text {
    every b: Text { not (offer_of(db, a) is some(offer) and suits(db, b, offer)) }
  }
}

// Whether this person is in the queue, and could be given a roll with whoever makes the offer.
pub spec fn suits(db: State, waiting_id: Str, offer: Offer) -> Bool {
  offer_of(db, waiting_id) is some(waiting)
    and are_compatible(waiting, offer)
    and are_strangers(db, waiting_id, offer.user_id)
}

// No roll needs a partner while someone who fits it is in the queue, unless its first is disabled.
pub spec fn no_roll_waits_in_vain(db: State) -> Bool {
  every id: Text {
    if db.rolls.row(id) is some(roll) { nobody_queued_fits(db, roll) }
  }
}

pub spec fn nobody_queued_fits(db: State, roll: Roll) -> Bool {
  every user_id: Text {
    not (offer_of(db, user_id) is some(offer) and fits(db, roll, offer))
  }
}

// Whether this roll could take whoever makes the offer as its new second.
pub spec fn fits(db: State, roll: Roll, offer: Offer) -> Bool {
  roll.stage is :with_first
    and roll.pairing.second is none
    and roll.departures.size < 3
    and db.disabled.row(roll.pairing.first.user_id) is none
    and could_go_second(roll.pairing, offer)
    and are_strangers(db, roll.pairing.first.user_id, offer.user_id)
}

pub spec fn offer_of(db: State, user_id: Str) -> Offer? {
  request = try db.requests.row(user_id)
  Offer { user_id, wish: request.wish, cameras: request.cameras }
}

// This looks at every roll, so it would notice a mistake in the index that the code asks.
pub spec fn are_strangers(db: State, a: Str, b: Str) -> Bool {
  every id: Text {
    if db.rolls.row(id) is some(roll) { not has_paired(roll, a, b) and not has_paired(roll, b, a) }
  }
}

// Two people who have been paired never count as strangers again.
pub spec fn forgets_no_pair(before: State, after: State) -> Bool {
  every a: Text {
    every b: Text {
      if are_strangers(after, a, b) { are_strangers(before, a, b) }
    }
  }
}

pub spec fn has_paired(roll: Roll, first_id: Str, second_id: Str) -> Bool {
  roll.pairing.first.user_id == first_id
    and (roll.pairing.second?.user_id == second_id or has_left(roll, second_id))
}

pub spec fn has_left(roll: Roll, user_id: Str) -> Bool {
  any departure in roll.departures { departure.user_id == user_id }
}

// Every note is by one of its roll's photographers, whom the roll has reached, and is on a frame
// that the roll still has.
pub spec fn notes_are_on_frames(db: State) -> Bool {
  every key: (Text, Text, Int) { db.notes.row(key) is none or is_on_a_frame(db, key) }
}

spec fn is_on_a_frame(db: State, key: (Text, Text, Int)) -> Bool {
  (roll_id, author_id, number) = key
  db.rolls.row(roll_id) is some(roll)
    and 1 <= number <= roll.frame_bound
    and (author_id == roll.pairing.first.user_id
      or (author_id == roll.pairing.second?.user_id and roll.stage is not :with_first | :to_second))
}

// Every scan is of a roll that has reached the lab, and is within the lab's count of its frames.
pub spec fn scans_are_on_frames(db: State) -> Bool {
  every key: (Text, Int) {
    db.scans.row(key) is none
      or (db.rolls.row(key.0) is some(roll)
        and roll.stage is :at_lab | :developed | :called_off
        and 1 <= key.1 <= (roll.counted_frames else roll.frame_bound))
  }
}

pub proof fn a_new_server_is_in_order() {
  claim nobody_waits_in_vain(State {}) and no_roll_waits_in_vain(State {})
  claim notes_are_on_frames(State {}) and scans_are_on_frames(State {})
}
