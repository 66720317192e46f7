// Who may see and do what. Queries and mutations get their rows from these functions, and don't
// test the user themselves.
import calls
import server/backend { User }
import server/private_rows
import ../share/film { Camera }
import ./state { Address, State }

// ## Cameras

// Each comes with its id, in the order that they were added.
pub fn own_cameras(db: State, user: User) -> List<(Text, Camera)> {
  db.cameras.all().under(user.id).map(row => (row.key().1, row.value().camera))
}

pub fn own_camera(db: State, user: User, id: Str) -> Camera {
  db.cameras.get((user.id, id))?.camera
    else fail calls.not_found("That camera is no longer in your kit.")
}

// ## Addresses

// It's blank if they haven't given one.
pub fn own_address(db: State, user: User) -> Address {
  stored = db.addresses.get(user.id) else return ""
  stored.read(private_rows.read_as(user.id)) else ""
}
