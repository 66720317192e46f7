// What a roll's photographers and the lab are shown of it.
import server/backend { User }
import ../share/film { FilmSize }
import ../share/stages { Stage }
import ../share/turns { Turn }
import ./access
import ./account
import ./pairing { Seat }
import ./roll { Roll }
import ./state { State }

pub data Photographer { name: Text, camera: Text }

pub data Summary {
  key id: Text,
  number: Int,
  first: Photographer,
  second: Photographer,
  size: FilmSize,
  speed: Int,
  stage: Stage,
  since: Moment,
  my_turn: Turn?,  // It's none for staff who aren't on the roll.
}

// Unfinished rolls come first.
export query mine(user: User, db: State) -> List<Summary> {
  rolls = access.own_rolls(db, user).map(((id, roll)) => summarize(db, user, id, roll))
  rolls.sorted_by(roll => roll.stage.is_finished())
}

fn summarize(db: State, user: User, id: Str, roll: Roll) -> Summary {
  Summary {
    id,
    number: roll.number,
    first: introduce(db, roll.pairing.first),
    second: introduce(db, roll.pairing.second),
    size: roll.pairing.size,
    speed: roll.pairing.speed,
    stage: roll.stage,
    since: roll.last_moved(),
    my_turn: roll.turn_of(user.id),
  }
}

fn introduce(db: State, seat: Seat) -> Photographer {
  Photographer { name: account.name_of(db, seat.user_id), camera: seat.camera.name }
}
