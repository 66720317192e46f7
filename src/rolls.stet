// What a roll's photographers and the lab are shown of it.
import server/backend { Now, User }
import ../share/film { FilmSize }
import ../share/stages { Move, Stage }
import ../share/turns { Turn }
import ./access
import ./account
import ./loading { Film, film_shown }
import ./pairing { Seat }
import ./roll { Departure, Roll, Step }
import ./state { State }

pub data Photographer { name: Text, camera: Text }

// The page reads `is_out_of_seconds` and `is_confirmed` through `roll_track.seconds_place`.
pub data Summary {
  key id: Text,
  number: Int,
  first: Photographer,
  second: Photographer?,
  partner_number: Int,
  is_out_of_seconds: Bool,
  size: FilmSize,
  speed: Int,
  stage: Stage,
  reached: List<Stage>,
  is_confirmed: Bool,
  since: Moment,
  my_turn: Turn?,  // It's none for staff who aren't on the roll.
}

pub data Event { key stage: Stage, at: Moment, name: Text = "", message: Text = "" }

// A second who has left. `released_by` is none if they stepped out.
pub data Leaver { name: Text, joined_at: Moment, left_at: Moment, released_by: Text?, reason: Text }

pub data Parcel { name: Text, address: Text }

pub data Details {
  summary: Summary,
  events: List<Event>,
  leavers: List<Leaver>,
  second_since: Moment,
  moves: List<Move>,
  send_to: Parcel?,
  has_address_changed: Bool,
  must_not_post: Bool,
  film: Film,
  frame_count: Int,  // The film only has more if the user can see a note that's past these.
  corrections: Int,
  shared_speeds: List<Int>,
  may_load: Bool,
  may_confirm: Bool,
  may_step_out: Bool,
  may_release: Bool,
  confirmation_deadline: Moment?,
  needs_colleague: Bool,
}

// Unfinished rolls come first.
export query mine(user: User, db: State) -> List<Summary> {
  claim if succeeds {
    every summary in result {
      db.rolls.row(summary.id) is some(roll) and access.is_on(roll, user)
    }
  }

  rolls = access.own_rolls(db, user).map(((id, roll)) => summarize(db, user, id, roll))
  rolls.sorted_by(roll => roll.stage.is_finished())
}

export query one(user: User, db: State, now: Now, id: Text) -> Details {
  claim succeeds == access.may_look_up(db, user, id)
  claim if succeeds {
    db.rolls.row(id)?.partner_number() == result.summary.partner_number
  }

  roll = access.visible_roll(db, user, id)
  Details {
    summary: summarize(db, user, id, roll),
    events: history(db, roll),
    leavers: roll.departures.map(departure => leaver(db, departure)),
    second_since: roll.second_since(),
    moves: Move.all.filter(move => access.may_move(user, roll, move)),
    send_to: parcel(db, user, roll),
    has_address_changed: access.has_address_changed(db, user, id, roll),
    must_not_post: access.must_not_post(db, user, roll),
    film: film_shown(roll, access.last_frame_shown(db, user, id, roll)),
    frame_count: roll.frame_count(),
    corrections: roll.corrections,
    shared_speeds: roll.pairing.shared_speeds(),
    may_load: access.may_load(user, roll),
    may_confirm: access.may_confirm(user, roll),
    may_step_out: access.may_step_out(user, roll),
    may_release: access.may_release(db, user, roll, now),
    confirmation_deadline: access.confirmation_deadline(user, roll),
    needs_colleague: access.needs_colleague(user, roll),
  }
}

fn history(db: State, roll: Roll) -> List<Event> {
  var events: List<Event> = [Event { stage: :with_first, at: roll.paired_at }]
  for Step { stage, at, user_id, message } in roll.steps {
    events.push(Event { stage, at, name: account.name_of(db, user_id), message })
  }

  events
}

fn leaver(db: State, departure: Departure) -> Leaver {
  Leaver {
    name: account.name_of(db, departure.user_id),
    joined_at: departure.joined_at,
    left_at: departure.left_at,
    released_by: if departure.stepped_out() { none } else { account.name_of(db, departure.by_id) },
    reason: departure.reason,
  }
}

fn parcel(db: State, user: User, roll: Roll) -> Parcel? {
  if not access.may_move(user, roll, :send_on) { return none }
  if roll.stage is :with_second { return Parcel { name: "The lab", address: db.lab_address } }
  address = try access.partners_address(db, user, roll)
  Parcel { name: account.name_of(db, try roll.second_id()), address }
}

fn summarize(db: State, user: User, id: Str, roll: Roll) -> Summary {
  Summary {
    id,
    number: roll.number,
    first: introduce(db, roll.pairing.first),
    second: roll.pairing.second.map(seat => introduce(db, seat)),
    partner_number: roll.partner_number(),
    is_out_of_seconds: roll.seconds_place() is :out_of_seconds,
    size: roll.pairing.size,
    speed: roll.pairing.speed,
    stage: roll.stage,
    reached: roll.stages_reached(),
    is_confirmed: roll.has_confirmed_second,
    since: roll.last_moved(),
    my_turn: roll.turn_of(user.id),
  }
}

fn introduce(db: State, seat: Seat) -> Photographer {
  Photographer { name: account.name_of(db, seat.user_id), camera: seat.camera.name }
}
