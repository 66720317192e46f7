// Proofs that a secret makes no difference to anything that an outsider is sent. Each runs a real
// export twice, once with the secret changed, and compares the results. Nothing calls this code.
import calls { Edit, Seen }
import server/backend { Now, Staff, Tx, User }
import server/backend_uploads { SavedFile }
import server/private_rows { Private }
import ../share/film { Camera }
import ../share/stages { Move }
import ../share/turns { Wish }
import ./account
import ./addresses
import ./cameras { OwnCamera }
import ./counting
import ./journey { Position }
import ./lab
import ./loading { Film }
import ./notes
import ./outbox { Outbox }
import ./people
import ./queue
import ./roles { Role }
import ./roll { Message }
import ./rolls
import ./scans { NewScan }
import ./seconds
import ./state { Address, Note, Scan, State }

// A row that's added or replaced, or erased if it's none. The outbox is replaced whole.
pub type Secret =
  | note(key: (Text, Text, Int), row: Private<Note>?)
  | address(owner_id: Text, row: Private<Address>?)
  | address_change(key: (Text, Text), row: ()?)
  | scan(key: (Text, Int), row: Scan?)
  | outbox(Outbox)

fn with_secret(take db: State, secret: Secret) -> State {
  match secret {
    :note(key, some(row)) => db.notes.put(key, row)
    :note(key, none) => db.notes.remove(key)
    :address(key, some(row)) => db.addresses.put(key, row)
    :address(key, none) => db.addresses.remove(key)
    :address_change(key, some(row)) => db.address_changes.put(key, row)
    :address_change(key, none) => db.address_changes.remove(key)
    :scan(key, some(row)) => db.scans.put(key, row)
    :scan(key, none) => db.scans.remove(key)
    :outbox(letters) => db.outbox = copy letters
  }

  db
}

// This is NOTES.md's list. It doesn't ask access.stet, or a mistake there would change the claims
// along with the code.
spec fn may_know(db: State, user: User, secret: Secret) -> Bool {
  match secret {
    :note((roll_id, author_id, _), _) => author_id == user.id or is_open_to(db, roll_id, user.id)
    :address(owner_id, _) => owner_id == user.id or has_a_roll_for(db, user.id, owner_id)
    :address_change((roll_id, owner_id), _) => is_to_be_posted(db, roll_id, user.id, owner_id)
    :scan((roll_id, _), _) => works_on(db, roll_id, user) or is_open_to(db, roll_id, user.id)
    :outbox(_) => false
  }
}

spec fn is_open_to(db: State, roll_id: Str, user_id: Str) -> Bool {
  db.rolls.row(roll_id) is some(roll)
    and roll.stage is :developed
    and (user_id == roll.pairing.first.user_id or user_id == roll.pairing.second?.user_id)
}

spec fn works_on(db: State, roll_id: Str, user: User) -> Bool {
  user.role >= Role.staff.rank()
    and db.rolls.row(roll_id) is some(roll)
    and user.id != roll.pairing.first.user_id
    and user.id != roll.pairing.second?.user_id
}

spec fn has_a_roll_for(db: State, sender_id: Str, addressee_id: Str) -> Bool {
  any id: Text {
    is_to_be_posted(db, id, sender_id, addressee_id)
      and db.rolls.row(id)?.has_confirmed_second == true
      and db.disabled.row(addressee_id) is none
  }
}

spec fn is_to_be_posted(db: State, roll_id: Str, sender_id: Str, addressee_id: Str) -> Bool {
  db.rolls.row(roll_id) is some(roll)
    and roll.stage is :with_first
    and roll.pairing.first.user_id == sender_id
    and roll.pairing.second?.user_id == addressee_id
}

pub type IsKept = ProofOnly<Bool>

type Outcome<T, E> = replied(T) | refused(E)

fn outcome<T, E>(call: fn() -> T fails E) -> Outcome<T, E> {
  :replied(call() catch failure { return :refused(failure) })
}

// ## Reads

// Every read that's given the State. Add a case for each new one.
pub type Read =
  | my_name
  | my_address
  | my_cameras
  | my_request
  | my_rolls
  | roll(now: Now, id: Text)
  | sheet(id: Text)
  | scan(id: Text, number: Int)
  | desk(staff: Staff, now: Now)

pub fn no_read_tells(db: State, user: User, secret: Secret, read: Read) -> IsKept fails nothing {
  claim result

  match read {
    :my_name => read_hides(db, user, secret, it => account.my_name(user, it))
    :my_address => read_hides(db, user, secret, it => addresses.mine(user, it))
    :my_cameras => read_hides(db, user, secret, it => cameras.mine(user, it))
    :my_request => read_hides(db, user, secret, it => queue.mine(user, it))
    :my_rolls => read_hides(db, user, secret, it => rolls.mine(user, it))
    :roll(now, id) => open_roll(db, user, secret, now, id)
    :sheet(id) => open_sheet(db, user, secret, id)
    :scan(id, number) => read_hides(db, user, secret, it => scans.file_of(it, user, id, number))
    :desk(staff, now) => read_hides(db, user, secret, it => lab.desk(staff, it, now))
  }
}

// These two look for the last note, and are too slow to prove along with the rest.
fn open_roll(db: State, user: User, secret: Secret, now: Now, id: Text) -> IsKept fails nothing {
  claim result

  read_hides(db, user, secret, it => rolls.one(user, it, now, id))
}

fn open_sheet(db: State, user: User, secret: Secret, id: Text) -> IsKept fails nothing {
  claim result

  read_hides(db, user, secret, it => notes.sheet(user, it, id))
}

// Unless the user may know the secret, they get the same answer or the same refusal either way.
fn read_hides<T: Owned, E>(
  db: State,
  user: User,
  secret: Secret,
  query: fn(State) -> T fails E,
) -> IsKept {
  other = with_secret(copy db, secret)
  (one, two) = (outcome(() => query(db)), outcome(() => query(other)))
  proof_only(may_know(db, user, secret) or identical(one, two))
}

// ## Writes

// Any saved data at all, and a secret to change in it.
pub data Trial { db: State, tx: Tx, user: User, secret: Secret }

// An outsider gets the same answer or refusal either way. And whoever calls, a write that's
// accepted doesn't copy the secret to any other row, where an outsider could read it later.
fn Trial.hides<T: Owned, E>(self, mutation: fn(User, edit State, edit Tx) -> T fails E) -> IsKept {
  var db_one = copy @db, db_two = with_secret(copy @db, @secret)
  var tx_one = copy @tx, tx_two = copy @tx

  // allow(lost-edit): this is a dry run
  one = outcome(() => mutation(@user, edit db_one, edit tx_one))

  // allow(lost-edit): so is this
  two = outcome(() => mutation(@user, edit db_two, edit tx_two))
  proof_only(
    (may_know(@db, @user, @secret) or identical(one, two))
      and (one is :refused(_) or two is :refused(_) or differ_only_in(db_one, db_two, @secret))
  )
}

// Whether an address has changed depends on what it was, so that's a secret too. The outbox may
// differ, since no reply depends on it.
spec fn differ_only_in(a: State, b: State, secret: Secret) -> Bool {
  identical(a, State {
    ..b,
    notes: a.notes,
    addresses: a.addresses,
    address_changes: a.address_changes,
    scans: a.scans,
    outbox: a.outbox,
  })
    and (every key: (Text, Text, Int) {
      (secret is :note(hidden, _) and hidden == key)
        or identical(a.notes.row(key), b.notes.row(key))
    })
    and (every key: Text {
      (secret is :address(hidden, _) and hidden == key)
        or identical(a.addresses.row(key), b.addresses.row(key))
    })
    and (every key: (Text, Text) {
      (secret is :address_change(hidden, _) and hidden == key)
        or (secret is :address(owner_id, _) and owner_id == key.1)
        or identical(a.address_changes.row(key), b.address_changes.row(key))
    })
    and (every key: (Text, Int) {
      (secret is :scan(hidden, _) and hidden == key)
        or identical(a.scans.row(key), b.scans.row(key))
    })
}

// These are all the writes that are given the State, apart from joining and inviting. Add one for
// each new mutation. They're too slow to prove as the cases of one function.

pub fn change_address(trial: Trial, address: Edit<Address>) -> IsKept fails nothing {
  claim result

  trial.hides((user, db, tx) => addresses.change(user, edit db, edit tx, address))
}

pub fn add_camera(trial: Trial, camera: Camera) -> IsKept fails nothing {
  claim result

  trial.hides((user, db, tx) => cameras.add(user, edit db, edit tx, camera))
}

pub fn change_camera(trial: Trial, id: Text, camera: Edit<Camera>) -> IsKept fails nothing {
  claim result

  trial.hides((user, db, _) => cameras.change(user, edit db, id, camera))
}

pub fn remove_camera(trial: Trial, seen: Seen<OwnCamera>) -> IsKept fails nothing {
  claim result

  trial.hides((user, db, _) => cameras.remove(user, edit db, seen))
}

pub fn ask(trial: Trial, wish: Wish, camera_ids: List<Text>) -> IsKept fails nothing {
  claim result

  trial.hides((user, db, tx) => queue.ask(user, edit db, edit tx, wish, camera_ids))
}

pub fn leave(trial: Trial) -> IsKept fails nothing {
  claim result

  trial.hides((user, db, _) => queue.leave(user, edit db))
}

pub fn change_film(trial: Trial, id: Text, film: Edit<Film>) -> IsKept fails nothing {
  claim result

  trial.hides((user, db, tx) => loading.change(user, edit db, edit tx, id, film))
}

pub fn advance(
  trial: Trial,
  seen: Seen<Position>,
  partner: Int,
  move: Move,
  text: Message,
) -> IsKept fails nothing {
  claim result

  trial.hides((user, db, tx) => journey.advance(user, edit db, edit tx, seen, partner, move, text))
}

pub fn confirm(trial: Trial, id: Text, partner: Int) -> IsKept fails nothing {
  claim result

  trial.hides((user, db, tx) => seconds.confirm(user, edit db, edit tx, id, partner))
}

pub fn step_out(trial: Trial, id: Text, partner: Int, reason: Message) -> IsKept fails nothing {
  claim result

  trial.hides((user, db, tx) => seconds.step_out(user, edit db, edit tx, id, partner, reason))
}

pub fn release(trial: Trial, id: Text, partner: Int, reason: Message) -> IsKept fails nothing {
  claim result

  trial.hides((user, db, tx) => seconds.release(user, edit db, edit tx, id, partner, reason))
}

pub fn write_note(trial: Trial, id: Text, number: Int, note: Edit<Note>) -> IsKept fails nothing {
  claim result

  trial.hides((user, db, _) => notes.write(user, edit db, id, number, note))
}

pub fn add_scan(take trial: Trial, staff: Staff, scan: NewScan, file: SavedFile) -> IsKept
    fails nothing {
  claim result

  // Whether it's refused depends on the frame's scan, so the outsider has to be the one who calls.
  by_staff = Trial { ..trial, user: User.of_staff(staff) }
  by_staff.hides((_, db, tx) => scan.save(staff, edit db, edit tx, file))
}

pub fn remove_scan(trial: Trial, id: Text, number: Int, version: Text) -> IsKept fails nothing {
  claim result

  trial.hides((user, db, _) => scans.remove(user, edit db, id, number, version))
}

pub fn correct_frames(trial: Trial, id: Text, corrections: Int, count: Int) -> IsKept
    fails nothing {
  claim result

  trial.hides((user, db, _) => counting.correct(user, edit db, id, corrections, count))
}

pub fn change_lab_address(trial: Trial, staff: Staff, address: Edit<Address>) -> IsKept
    fails nothing {
  claim result

  trial.hides((_, db, _) => lab.change_address(staff, edit db, address))
}

pub fn withdraw(trial: Trial, staff: Staff, id: Text) -> IsKept fails nothing {
  claim result

  trial.hides((_, db, tx) => people.withdraw(staff, edit db, edit tx, id))
}

pub fn set_role(trial: Trial, staff: Staff, id: Text, role: Role) -> IsKept fails nothing {
  claim result

  trial.hides((_, db, tx) => people.set_role(staff, edit db, edit tx, id, role))
}

pub fn set_disabled(trial: Trial, staff: Staff, id: Text, to: Bool) -> IsKept fails nothing {
  claim result

  trial.hides((_, db, tx) => people.set_disabled(staff, edit db, edit tx, id, to))
}
