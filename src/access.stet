// Who may see and do what. Queries and mutations get their rows from these functions, and don't
// test the user themselves.
import calls
import server/backend { User }
import server/private_rows
import ../share/film { Camera }
import ./roll { Roll }
import ./state { Address, Request, State }

// ## Cameras

// Each comes with its id, in the order that they were added.
pub fn own_cameras(db: State, user: User) -> List<(Text, Camera)> {
  db.cameras.all().under(user.id).map(row => (row.key().1, row.value().camera))
}

pub fn own_camera(db: State, user: User, id: Str) -> Camera {
  db.cameras.get((user.id, id))?.camera
    else fail calls.not_found("That camera is no longer in your kit.")
}

// ## Addresses

// It's blank if they haven't given one.
pub fn own_address(db: State, user: User) -> Address {
  stored = db.addresses.get(user.id) else return ""
  stored.read(private_rows.read_as(user.id)) else ""
}

// ## The queue

pub fn own_request(db: State, user: User) -> Request? { db.requests.get(user.id) }

// ## Rolls

// Each comes with its id, newest first.
pub fn own_rolls(db: State, user: User) -> List<(Text, Roll)> {
  db.rolls.all_with_key(it => it.photographer, user.id).reversed().to_list()
}

pub fn may_be_sent_a_roll(db: State, user: User) -> Bool {
  if own_request(db, user) is some(request) and request.wish.allows(:second) { return true }
  own_rolls(db, user).any(((_, roll)) => roll.second_id() == user.id and roll.stage is :with_first)
}
