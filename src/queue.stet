// Asking for a partner, and waiting for one.
import calls
import server/backend { Tx, User }
import ../share/film { Camera }
import ../share/turns { Wish }
import ./access
import ./always { fits, suits }
import ./pairing { Offer, Pairing, Seat }
import ./partners { find_partner, is_no_later, partner_in }
import ./roll { Roll }
import ./roll_mail
import ./state { Request, State }
import ./vacancies

const most_rolls_a_week = 3
const week = 24h * 7

pub data OwnRequest { wish: Wish, cameras: List<Camera>, since: Moment }

export query mine(user: User, db: State) -> OwnRequest? {
  request = try access.own_request(db, user)
  OwnRequest { wish: request.wish, cameras: request.cameras, since: request.since }
}

// Returns the id of the caller's roll, or none if the caller has to wait.
export mutation ask(
  user: User,
  edit db: State,
  edit tx: Tx,
  wish: Wish,
  camera_ids: List<Text>,
) -> Text? {
  // The caller gets a turn that they asked for and a camera that they chose, or waits on those
  // terms.
  claim if succeeds and result is some(id) {
    db.rolls.row(id) is some(roll)
      and (is_as_asked(old db, user.id, wish, camera_ids, roll.pairing.first)
        or (roll.pairing.second is some(second)
          and is_as_asked(old db, user.id, wish, camera_ids, second)))
      and db.requests.row(user.id) is none
  }

  claim if succeeds and result is none {
    db.requests.row(user.id) is some(request)
      and request.wish == wish
      and are_just_those_chosen(old db, user.id, camera_ids, request.cameras)
  }

  // Nobody who suits them is passed over for someone who asked later.
  claim if succeeds
      and result is some(id)
      and (old db).rolls.row(id) is none
      and db.rolls.row(id) is some(roll) {
    every other_id: Text {
      if suits_choice(old db, other_id, user.id, wish, camera_ids) {
        is_no_later(old db, partner_in(roll.pairing, user.id), other_id)
      }
    }
  }

  // If they fit any roll that needs a partner, they get the one that has waited longest.
  claim every other_id: Text {
    if succeeds
        and (old db).rolls.row(other_id) is some(other)
        and fits_choice(old db, other, user.id, wish, camera_ids) {
      result is some(id) and (old db).rolls.row(id) is some(was) and was.ticket() <= other.ticket()
    }
  }

  // They only get an old roll if they fit it.
  claim if succeeds and result is some(id) and (old db).rolls.row(id) is some(was) {
    fits_choice(old db, was, user.id, wish, camera_ids)
  }

  check_may_ask(db, user, wish, tx.now)
  offer = Offer { user_id: user.id, wish, cameras: chosen_cameras(db, user, camera_ids) }
  id = try db.with_pairing_tables(part => pair_or_wait(edit part, edit tx, offer))
  roll_mail.announce_pairing(
    edit db.outbox,
    edit tx,
    id,
    db.rolls.get(id) else panic("it has just been saved"),
  )
  id
}

// This leaves the mail to its caller, since secrecy.stet's proof can't follow a job being added.
fn pair_or_wait(edit db: State, edit tx: Tx, offer: Offer) -> Text? {
  if vacancies.join_waiting_roll(edit db, offer, tx.now) is some(id) { return id }
  if find_partner(db, offer) is some(found) {
    return start_roll(edit db, edit tx, offer.user_id, found)
  }

  Offer { user_id, wish, cameras } = offer
  db.requests.insert(user_id, Request { wish, cameras, since: tx.now, ticket: tx.new_id() })
  none
}

export mutation leave(user: User, edit db: State) {
  if access.own_request(db, user) is none {
    fail calls.invalid("You're no longer in the queue. You may have just been paired.")
  }

  db.requests.remove(user.id)
}

fn check_may_ask(db: State, user: User, wish: Wish, now: Moment) {
  if access.own_request(db, user) is not none { fail calls.invalid("You're already in the queue.") }

  if wish.allows(:second) and access.own_address(db, user).is_blank() {
    fail calls.invalid("To go second, add your postal address to your kit.", field: "wish")
  }

  if rolls_this_week(db, user, now) >= most_rolls_a_week {
    fail calls.invalid(
      "You've started {most_rolls_a_week} rolls in a week. Ask again in a few days."
    )
  }
}

// If a roll that someone else called off or released them from counted, strangers could keep a
// person out of the queue.
fn rolls_this_week(db: State, user: User, now: Moment) -> Int {
  kept = access.own_rolls(db, user).count(((_, roll)) => {
    since = if roll.first_id() == user.id { roll.paired_at } else { roll.second_since() }
    now - since < week and (roll.stage is not :called_off or roll.steps.last()?.user_id == user.id)
  })

  kept + access.own_departures(db, user).count(it => it.stepped_out() and now - it.joined_at < week)
}

fn chosen_cameras(db: State, user: User, ids: [Text]) -> List<Camera> {
  claim if succeeds { are_just_those_chosen(db, user.id, ids, result) }

  if ids.is_empty() {
    fail calls.invalid("Choose at least one of your cameras.", field: "camera_ids")
  }

  var chosen = List<Camera>()
  for id in Set.of(ids) {
    invariant every camera in chosen { is_chosen(db, user.id, ids, camera) }

    chosen.push(access.own_camera(db, user, id))
  }

  chosen
}

fn start_roll(edit db: State, edit tx: Tx, caller_id: Str, pairing: Pairing) -> Text {
  claim if succeeds {
    db.rolls.row(result) is some(roll) and identical(roll.pairing, pairing)
  }

  claim if succeeds {
    db.requests.row(pairing.first.user_id) is none
      and pairing.second is some(seat)
      and db.requests.row(seat.user_id) is none
  }

  second = pairing.second else panic("a roll starts with both photographers")
  (id, number) = (tx.new_id(), db.rolls.size() + 1)
  db.rolls.insert(id, Roll {
    number,
    pairing,
    paired_at: tx.now,
    frame_bound: pairing.size.usual_frames,
    has_confirmed_second: second.user_id == caller_id,
  })

  db.requests.remove(pairing.first.user_id)
  db.requests.remove(second.user_id)
  id
}

// ## For the claims

spec fn is_as_asked(db: State, user_id: Str, wish: Wish, camera_ids: [Text], seat: Seat) -> Bool {
  seat.user_id == user_id and seat.wish == wish and is_chosen(db, user_id, camera_ids, seat.camera)
}

spec fn is_chosen(db: State, user_id: Str, camera_ids: [Text], camera: Camera) -> Bool {
  any id in camera_ids { db.cameras.row((user_id, id))?.camera == camera }
}

spec fn are_just_those_chosen(
  db: State,
  user_id: Str,
  camera_ids: [Text],
  cameras: [Camera],
) -> Bool {
  (every camera in cameras { is_chosen(db, user_id, camera_ids, camera) })
    and every id in camera_ids {
      db.cameras.row((user_id, id)) is some(item) and cameras.has(item.camera)
    }
}

spec fn suits_choice(
  db: State,
  waiting_id: Str,
  user_id: Str,
  wish: Wish,
  camera_ids: [Text],
) -> Bool {
  any offer: Offer {
    offer.user_id == user_id
      and offer.wish == wish
      and are_just_those_chosen(db, user_id, camera_ids, offer.cameras)
      and suits(db, waiting_id, offer)
  }
}

spec fn fits_choice(db: State, roll: Roll, user_id: Str, wish: Wish, camera_ids: [Text]) -> Bool {
  any offer: Offer {
    offer.user_id == user_id
      and offer.wish == wish
      and are_just_those_chosen(db, user_id, camera_ids, offer.cameras)
      and fits(db, roll, offer)
  }
}
