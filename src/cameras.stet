// A photographer's own cameras.
import calls { Edit, Seen }
import server/backend { Tx, User }
import ../share/film { Camera }
import ./access
import ./state { KitItem, State }

const most_cameras = 20

pub data OwnCamera { key id: Text, camera: Camera }

export query mine(user: User, db: State) -> List<OwnCamera> {
  access.own_cameras(db, user).map(((id, camera)) => OwnCamera { id, camera })
}

export mutation add(user: User, edit db: State, edit tx: Tx, camera: Camera) -> Text {
  if access.own_cameras(db, user).size >= most_cameras {
    fail calls.invalid("You can list up to {most_cameras} cameras. Remove one to make room.")
  }

  id = tx.new_id()
  db.cameras.insert((user.id, id), KitItem { camera })
  id
}

export mutation change(user: User, edit db: State, id: Text, camera: Edit<Camera>) -> Camera {
  changed = camera.over(camera_to_change(db, user, id))
  db.cameras.put((user.id, id), KitItem { camera: changed })
  changed
}

export mutation remove(user: User, edit db: State, seen: Seen<OwnCamera>) {
  id = seen.value.id
  seen.check_unchanged(OwnCamera { id, camera: camera_to_change(db, user, id) })
  db.cameras.remove((user.id, id))
}

// A request holds copies of its cameras, which mustn't go out of date. Cameras that are just alike
// can stand in for each other, so it only needs as many of those as it offers.
fn camera_to_change(db: State, user: User, id: Str) -> Camera {
  camera = access.own_camera(db, user, id)
  request = access.own_request(db, user) else return camera
  owned = access.own_cameras(db, user).count(((_, other)) => other == camera)
  if request.cameras.count(other => other == camera) >= owned {
    fail calls.invalid("You've offered this camera for a swap. Leave the queue first.")
  }

  camera
}
