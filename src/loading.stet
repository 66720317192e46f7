// The film that the first photographer loads.
import calls { Edit }
import server/backend { Tx, User }
import ../share/film { Speed }
import ./access
import ./pairing { Pairing }
import ./roll { Roll, Stock }
import ./roll_mail
import ./state { State }
import ./vacancies

pub data Film { stock: Stock, speed: Speed, frames: Int }

pub fn film_of(roll: Roll) -> Film {
  Film { stock: roll.stock, speed: roll.pairing.speed, frames: roll.frames }
}

export mutation change(
  user: User,
  edit db: State,
  edit tx: Tx,
  id: Text,
  film: Edit<Film>,
) -> Film {
  saved = access.roll_to_load(db, user, id)
  loaded = film.over(film_of(saved))
  check_fits(saved, loaded)
  if access.first_own_note(db, user, id, loaded.frames + 1, saved.frames + 1) is some(number) {
    fail calls.invalid("You have a note on frame {number}. Erase that first.", field: "frames")
  }

  pairing = Pairing { ..saved.pairing, speed: loaded.speed }
  db.rolls.put(id, Roll { ..saved, pairing, stock: loaded.stock, frames: loaded.frames })
  if db.with_pairing_tables(part => vacancies.fill_from_queue(edit part, id, tx.now)) {
    roll_mail.announce_pairing(
      edit db.outbox,
      edit tx,
      id,
      db.rolls.get(id) else panic("it has just been saved"),
    )
  }

  loaded
}

fn check_fits(roll: Roll, film: Film) {
  if not roll.pairing.shared_speeds().has(film.speed) {
    camera = if roll.is_vacant() { "Your camera" } else { "One of your two cameras" }
    fail calls.invalid("{camera} can't take ISO {film.speed}.", field: "speed")
  }

  size = roll.pairing.size
  if film.frames < 1 or film.frames > size.most_frames {
    fail calls.invalid(size.range_text(), field: "frames")
  }
}
