// Searching the saved queue for someone's partner.
import ./always { are_strangers, offer_of, suits }
import ./pairing { Offer, Pairing, find_pairing, joins }
import ./roll { partners_key }
import ./state { State }

pub fn find_partner(db: State, offer: Offer) -> Pairing? {
  claim (result is none) == (every id: Text { not suits(db, id, offer) })
  claim if result is some(found) {
    id = partner_in(found, offer.user_id)
    offer_of(db, id) is some(waiting)
      and joins(found, waiting, offer)
      and suits(db, id, offer)
      and every other_id: Text {
        not suits(db, other_id, offer) or is_no_later(db, id, other_id)
      }
  }

  find_pairing(waiting_strangers(db, offer.user_id), offer)
}

// Those who haven't shared a roll with this user, in the order that they asked.
pub fn waiting_strangers(db: State, user_id: Str) -> List<Offer> {
  claim every offer in result { is_from_a_stranger(db, offer, user_id) }
  claim every id: Text {
    db.requests.row(id) is none or is_listed_if_stranger(db, result, id, user_id)
  }

  claim is_in_order(db, result)

  ids = db.requests.all_by(it => it.ticket).keys()
  prove every id: Text { db.requests.row(id) is none or ids.has(id) }
  prove every j in 0..ids.size {
    every i in 0..j { is_no_later(db, ids[i], ids[j]) }
  }

  var offers = List<Offer>()
  for done, other_id in ids {
    invariant every offer in offers { is_from_a_stranger(db, offer, user_id) }
    invariant every i in 0..done { is_listed_if_stranger(db, offers, ids[i], user_id) }
    invariant is_in_order(db, offers)
    invariant every offer in offers {
      every j in done..ids.size { is_no_later(db, offer.user_id, ids[j]) }
    }

    request = db.requests.get(other_id) else panic("it has just been listed")
    if have_met(db, other_id, user_id) { continue }
    offers.push(Offer { user_id: other_id, wish: request.wish, cameras: request.cameras })
  }

  offers
}

pub fn have_met(db: State, a: Str, b: Str) -> Bool {
  claim result == not are_strangers(db, a, b)

  db.rolls.find(it => it.partners, partners_key(a, b)) is not none
}

// ## For the claims

// Both are in the queue, and `a` isn't behind `b`.
pub spec fn is_no_later(db: State, a: Str, b: Str) -> Bool {
  db.requests.row(a) is some(ahead)
    and db.requests.row(b) is some(behind)
    and ahead.ticket <= behind.ticket
}

pub spec fn partner_in(pairing: Pairing, user_id: Str) -> Text {
  if pairing.first.user_id == user_id and pairing.second is some(second) {
    second.user_id
  } else {
    pairing.first.user_id
  }
}

pub spec fn is_from_a_stranger(db: State, offer: Offer, user_id: Str) -> Bool {
  identical(offer_of(db, offer.user_id), some(offer)) and are_strangers(db, offer.user_id, user_id)
}

pub spec fn is_listed_if_stranger(db: State, offers: [Offer], id: Str, user_id: Str) -> Bool {
  not are_strangers(db, id, user_id) or any offer in offers { offer.user_id == id }
}

pub spec fn is_in_order(db: State, offers: [Offer]) -> Bool {
  every j in 0..offers.size {
    every i in 0..j { is_no_later(db, offers[i].user_id, offers[j].user_id) }
  }
}
