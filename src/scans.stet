// The lab's scan of each frame.
import calls
import server/backend { After, Request, Staff, Tx, User }
import server/backend_uploads { SavedFile }
import server/http
import ../share/scan_names { frame_named_in }
import ./access
import ./roles { Role }
import ./roll { check_has_frame }
import ./state { database, Scan, State }

// `replacing` is the version of the scan that the lab agreed to replace, if any.
pub data NewScan { id: Text, picture: calls.Upload<10_000_000>, replacing: Text? }

pub NewScan is backend_uploads.Change {
  fn save(self, staff: Staff, edit db: State, edit tx: Tx, file: SavedFile) {
    // No other row shows that a scan was added.
    claim identical(db, State { ..old db, scans: db.scans })

    // The file is saved as the frame that its name gives, which the roll has, and as no other.
    claim if succeeds {
      db.rolls.row(@id) is some(roll)
        and frame_named_in(@picture.client_file_name, roll.number) returns frame
        and 1 <= frame <= roll.frame_count()
        and db.scans.row((@id, frame)) is some(scan)
        and identical(scan.file, file)
        and db.scans.differs_only_at(old db.scans, (@id, frame))
    }

    claim if fails { identical(db.scans, old db.scans) }

    // Every other scan is left as it was.
    claim every key: (Text, Int) {
      if (old db).scans.row(key) is some(was) and @replacing != was.version {
        identical(db.scans.row(key), some(was))
      }
    }

    // The store's rules ask who `tx` is for, and a proof doesn't know that it's the same person.
    user = User.of_staff(staff)
    if user.id != tx.user_id { panic("a change is made for its caller") }

    number = @frame_to_fill(db, user, file) catch refusal {
      fail calls.CallError {
        ..refusal,
        message: "“{@picture.client_file_name}” wasn't added. {refusal.message}",
      }
    }

    db.scans.put((@id, number), Scan { file: copy file, version: tx.new_id() })
  }
}

fn NewScan.frame_to_fill(self, db: State, user: User, file: SavedFile) -> Int {
  roll = access.roll_to_add_scans_to(db, user, @id)
  number = frame_named_in(@picture.client_file_name, roll.number)
  check_has_frame(roll.frame_count(), number)
  if not file.is_picture() {
    fail calls.invalid("A scan has to be a JPEG, PNG, GIF or WebP picture.")
  }

  if access.scan(db, user, @id, roll, number) is some(scan) and @replacing != scan.version {
    fail calls.invalid(
      "Frame {number} has a scan that you weren't asked about. Add the file again to replace it."
    )
  }

  number
}

// Taking `Staff` refuses anyone else before their file is read.
export mutation add(
  _: Staff,
  id: Text,
  picture: calls.Upload<10_000_000>,
  replacing: Text? = none,
) -> After<NewScan, ()> {
  run in background

  After(NewScan { id, picture, replacing })
}

// The version keeps an old screen from removing a scan that has been replaced since.
export mutation remove(user: User, edit db: State, id: Text, number: Int, version: Text) {
  // Whatever becomes of a roll after it's checked in, the lab isn't stuck with a scan.
  claim if (old db).rolls.row(id) is some(roll)
      and roll.stage is :at_lab | :developed | :called_off {
    succeeds
      == (user.role >= Role.staff.rank()
        and not access.is_on(roll, user)
        and (old db).scans.row((id, number))?.version == version)
  }

  claim if succeeds { db.scans.row((id, number)) is none }

  roll = access.roll_to_remove_scans_from(db, user, id)
  if access.scan(db, user, id, roll, number)?.version != version {
    fail calls.invalid("That scan has already been replaced or removed.")
  }

  db.scans.remove((id, number))
}

pub fn send(
  caller: http.SignedIn<Text>,
  edit out: http.Stream,
  request: Request,
  id: Str,
  number: Int,
) {
  folder = database.upload_folder()
  backend_uploads.send(
    request,
    caller,
    database.state(),
    folder,
    edit out,
    (db, user) => file_of(db, user, id, number),
  )
}

pub fn file_of(db: State, user: User, id: Str, number: Int) -> SavedFile {
  roll = access.visible_roll(db, user, id)
  access.scan(db, user, id, roll, number)?.file else fail calls.not_found()
}
