// The film that the first photographer loads.
import calls { Edit }
import server/backend { Tx, User }
import ../share/film { Speed }
import ./access
import ./pairing { Pairing }
import ./roll { Roll, Stock }
import ./roll_mail
import ./state { State }
import ./vacancies

// The film as one person's page shows it, so `frames` is where the roll ends for them.
pub data Film { stock: Stock, speed: Speed, frames: Int }

pub fn film_shown(roll: Roll, last_frame_shown: Int) -> Film {
  Film { stock: roll.stock, speed: roll.pairing.speed, frames: last_frame_shown }
}

export mutation change(
  user: User,
  edit db: State,
  edit tx: Tx,
  id: Text,
  film: Edit<Film>,
) -> Film {
  saved = access.roll_to_load(db, user, id)

  // The lab has yet to correct it, so the roll ends at its count for everyone.
  loaded = film.over(film_shown(saved, saved.frame_count()))
  check_fits(saved, loaded)
  if access.first_own_note(db, user, id, loaded.frames + 1, saved.frame_bound + 1) is some(number) {
    fail calls.invalid("You have a note on frame {number}. Erase that first.", field: "frames")
  }

  pairing = Pairing { ..saved.pairing, speed: loaded.speed }
  db.rolls.put(id, Roll { ..saved, pairing, stock: loaded.stock, frame_bound: loaded.frames })
  if db.with_pairing_tables(part => vacancies.fill_from_queue(edit part, id, tx.now)) {
    roll_mail.announce_pairing(
      edit db.outbox,
      edit tx,
      id,
      db.rolls.get(id) else panic("it has just been saved"),
    )
  }

  loaded
}

fn check_fits(roll: Roll, film: Film) {
  claim if succeeds {
    roll.pairing.shared_speeds().has(film.speed)
      and 1 <= film.frames <= roll.pairing.size.most_frames
  }

  if not roll.pairing.shared_speeds().has(film.speed) {
    camera = if roll.pairing.second is none { "Your camera" } else { "One of your two cameras" }
    fail calls.invalid("{camera} can't take ISO {film.speed}.", field: "speed")
  }

  roll.pairing.size.check_frame_count(film.frames, "frames")
}
