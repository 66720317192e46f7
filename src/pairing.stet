// Deciding who shares a roll, with which cameras and on what film. Nothing here reads the store.
import ../share/film { Camera, FilmSize, Speed, speeds }
import ../share/turns { Wish }

// What someone brings to the exchange when they ask for a partner.
pub data Offer { user_id: Text, wish: Wish, cameras: List<Camera> }

// One photographer's place on a roll.
pub data Seat { user_id: Text, wish: Wish, camera: Camera }

// No pairing can be made or saved unless it meets this condition. It has no second once they've
// left, until another is found.
pub data Pairing { first: Seat, second: Seat?, size: FilmSize, speed: Speed }
  where first.wish.allows(:first)
    and first.camera.accepts(size, speed)
    and (second is none
      or (second is some(seat)
        and first.user_id != seat.user_id
        and seat.wish.allows(:second)
        and seat.camera.accepts(size, speed)))

pub fn Pairing.shared_speeds(self) -> List<Int> {
  speeds.filter(
    speed => @first.camera.accepts(@size, speed) and @second?.camera.accepts(@size, speed) != false
  )
}

// This speed is easy to buy, and forgives being exposed twice.
const favorite_speed = 400

pub fn Offer.includes(self, seat: Seat) -> Bool {
  seat.user_id == @user_id and seat.wish == @wish and @cameras.has(seat.camera)
}

// Returns none unless they'd go second, with a camera that accepts the film that's loaded.
pub fn Pairing.seat_for(self, offer: Offer) -> Seat? {
  claim (result is not none) == could_go_second(self, offer)
  claim if result is some(seat) { offer.includes(seat) }

  if offer.user_id == @first.user_id or not offer.wish.allows(:second) { return none }
  camera = try offer.cameras.first_where(camera => camera.accepts(@size, @speed))
  Seat { user_id: offer.user_id, wish: offer.wish, camera }
}

// Pairs the newcomer with the first in `queue` who suits them.
pub fn find_pairing(queue: [Offer], newcomer: Offer) -> Pairing? {
  // Nobody is left waiting beside someone who suits them, and nobody is passed over.
  claim (result is none) == (every waiting in queue { not are_compatible(waiting, newcomer) })
  claim if result is some(found) {
    any i in 0..queue.size {
      joins(found, queue[i], newcomer)
        and every j in 0..i { not are_compatible(queue[j], newcomer) }
    }
  }

  for waiting in queue {
    if pair(waiting, newcomer) is some(pairing) { return pairing }
  }

  none
}

// If both would take either turn, the one who waited goes first.
fn pair(waiting: Offer, newcomer: Offer) -> Pairing? {
  if pair_in_order(waiting, newcomer) is some(pairing) { return pairing }
  pair_in_order(newcomer, waiting)
}

fn pair_in_order(first: Offer, second: Offer) -> Pairing? {
  if first.user_id == second.user_id { return none }
  if not (first.wish.allows(:first) and second.wish.allows(:second)) { return none }

  camera = try first.cameras.first_where(own => second.cameras.any(other => share_film(own, other)))
  other_camera = try second.cameras.first_where(other => share_film(camera, other))
  Pairing {
    first: Seat { user_id: first.user_id, wish: first.wish, camera },
    second: Seat { user_id: second.user_id, wish: second.wish, camera: other_camera },
    size: camera.size,
    speed: best_speed(camera, other_camera),
  }
}

fn share_film(a: Camera, b: Camera) -> Bool {
  a.size == b.size and a.slowest <= b.fastest and b.slowest <= a.fastest
}

fn best_speed(a: Camera, b: Camera) -> Speed {
  favorite_speed.clamp(max(a.slowest, b.slowest), min(a.fastest, b.fastest))
}

// ## The brief's own words, for the claims

pub spec fn are_compatible(a: Offer, b: Offer) -> Bool {
  a.user_id != b.user_id and (a.wish != b.wish or a.wish == :either) and any x in a.cameras {
    any y in b.cameras { some_film_fits(x, y) }
  }
}

spec fn some_film_fits(a: Camera, b: Camera) -> Bool {
  a.size == b.size and any speed: Int {
    a.slowest <= speed <= a.fastest and b.slowest <= speed <= b.fastest
  }
}

pub spec fn could_go_second(pairing: Pairing, offer: Offer) -> Bool {
  offer.user_id != pairing.first.user_id and offer.wish != :first and any camera in offer.cameras {
    camera.size == pairing.size and camera.slowest <= pairing.speed <= camera.fastest
  }
}

pub spec fn joins(pairing: Pairing, a: Offer, b: Offer) -> Bool {
  pairing.second is some(second)
    and ((a.includes(pairing.first) and b.includes(second))
      or (b.includes(pairing.first) and a.includes(second)))
}

// Nobody is sent film that they can't load, or given the turn that they ruled out. This is written
// without the helpers that `Pairing` uses, so that it would notice a mistake in them.
pub proof fn no_pairing_lets_anyone_down(pairing: Pairing) {
  claim pairing.first.camera.size == pairing.size and pairing.first.wish != :second
  claim pairing.first.camera.slowest <= pairing.speed <= pairing.first.camera.fastest
  claim if pairing.second is some(second) {
    second.camera.size == pairing.size
      and second.camera.slowest <= pairing.speed <= second.camera.fastest
      and second.wish != :first
  }
}
