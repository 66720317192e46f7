// The lab's scan of each frame.
import calls
import server/backend { After, Request, Staff, Tx, User }
import server/backend_uploads { SavedFile }
import server/http
import ./access
import ./state { database, Scan, State }

pub data NewScan { id: Text, number: Int, picture: calls.Upload<10_000_000> }

pub NewScan is backend_uploads.Change {
  fn save(self, staff: Staff, edit db: State, edit tx: Tx, file: SavedFile) {
    // No other row shows that a scan was added.
    claim identical(db, State { ..old db, scans: db.scans })
    claim db.scans.differs_only_at(old db.scans, (@id, @number))

    access.roll_to_scan(db, User.of_staff(staff), @id).check_has_frame(@number)
    if not file.is_picture() {
      fail calls.invalid("A scan has to be a JPEG, PNG, GIF or WebP picture.")
    }

    db.scans.put((@id, @number), Scan { file: copy file, version: tx.new_id() })
  }
}

// Taking `Staff` refuses anyone else before their file is read.
export mutation add(_: Staff, id: Text, picture: calls.Upload<10_000_000>) -> After<NewScan, ()> {
  run in background

  number = frame_named_in(picture.client_file_name)
    else fail calls.invalid("End the file's name with its frame number, as in roll7-12.jpg.")
  After(NewScan { id, number, picture })
}

// The version keeps an old screen from removing a scan that has been replaced since.
export mutation remove(user: User, edit db: State, id: Text, number: Int, version: Text) {
  roll = access.roll_to_scan(db, user, id)
  if access.scan(db, user, id, roll, number)?.version != version {
    fail calls.invalid("That scan has already been replaced or removed.")
  }

  db.scans.remove((id, number))
}

pub fn send(
  caller: http.SignedIn<Text>,
  edit out: http.Stream,
  request: Request,
  id: Str,
  number: Int,
) {
  folder = database.upload_folder()
  backend_uploads.send(
    request,
    caller,
    database.state(),
    folder,
    edit out,
    (db, user) => file_of(db, user, id, number),
  )
}

pub fn file_of(db: State, user: User, id: Str, number: Int) -> SavedFile {
  roll = access.visible_roll(db, user, id)
  access.scan(db, user, id, roll, number)?.file else fail calls.not_found()
}

// Scanners end a file's name with the frame's number.
fn frame_named_in(file_name: Str) -> Int? {
  bytes = file_name.bytes
  end = (try bytes.find_last_where(byte => byte.is_digit())) + 1
  start = (bytes[..end].find_last_where(byte => not byte.is_digit()) else -1) + 1
  (try bytes[start..end].utf8()).to_int()
}
