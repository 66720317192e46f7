// Proofs that a secret makes no difference to anything that an outsider is sent. Each runs a real
// export twice, once with the secret changed, and compares the results. Nothing calls this code.
import server/backend { Now, Staff, User }
import server/private_rows { Private }
import ./account
import ./addresses
import ./cameras
import ./lab
import ./notes
import ./queue
import ./roles { Role }
import ./rolls
import ./scans
import ./state { Address, Note, Scan, State }

// A row that's added or replaced, or erased if it's none.
pub type Secret =
  | note(key: (Text, Text, Int), row: Private<Note>?)
  | address(owner_id: Text, row: Private<Address>?)
  | scan(key: (Text, Int), row: Scan?)

fn with_secret(take db: State, secret: Secret) -> State {
  match secret {
    :note(key, some(row)) => db.notes.put(key, row)
    :note(key, none) => db.notes.remove(key)
    :address(key, some(row)) => db.addresses.put(key, row)
    :address(key, none) => db.addresses.remove(key)
    :scan(key, some(row)) => db.scans.put(key, row)
    :scan(key, none) => db.scans.remove(key)
  }

  db
}

// This is NOTES.md's list. It doesn't ask access.stet, or a mistake there would change the claims
// along with the code.
spec fn may_know(db: State, user: User, secret: Secret) -> Bool {
  match secret {
    :note((roll_id, author_id, _), _) => author_id == user.id or is_open_to(db, roll_id, user.id)
    :address(owner_id, _) => owner_id == user.id or has_a_roll_for(db, user.id, owner_id)
    :scan((roll_id, _), _) => user.role >= Role.staff.rank() or is_open_to(db, roll_id, user.id)
  }
}

spec fn is_open_to(db: State, roll_id: Str, user_id: Str) -> Bool {
  db.rolls.row(roll_id) is some(roll)
    and roll.stage is :developed
    and (user_id == roll.pairing.first.user_id or user_id == roll.pairing.second.user_id)
}

spec fn has_a_roll_for(db: State, sender_id: Str, addressee_id: Str) -> Bool {
  any id: Text {
    db.rolls.row(id) is some(roll)
      and roll.stage is :with_first
      and roll.pairing.first.user_id == sender_id
      and roll.pairing.second.user_id == addressee_id
  }
}

type Outcome<T, E> = replied(T) | refused(E)

fn outcome<T, E>(call: fn() -> T fails E) -> Outcome<T, E> {
  :replied(call() catch failure { return :refused(failure) })
}

// ## Reads

// Every read that's given the State. Add a case for each new one.
pub type Read =
  | my_name
  | my_address
  | my_cameras
  | my_request
  | my_rolls
  | roll(id: Text)
  | sheet(id: Text)
  | scan(id: Text, number: Int)
  | desk(staff: Staff, now: Now)

pub fn no_read_tells(db: State, user: User, secret: Secret, read: Read) -> ProofOnly<Bool>
    fails nothing {
  claim result

  match read {
    :my_name => hides(db, user, secret, it => account.my_name(user, it))
    :my_address => hides(db, user, secret, it => addresses.mine(user, it))
    :my_cameras => hides(db, user, secret, it => cameras.mine(user, it))
    :my_request => hides(db, user, secret, it => queue.mine(user, it))
    :my_rolls => hides(db, user, secret, it => rolls.mine(user, it))
    :roll(id) => hides(db, user, secret, it => rolls.one(user, it, id))
    :sheet(id) => hides(db, user, secret, it => notes.sheet(user, it, id))
    :scan(id, number) => hides(db, user, secret, it => scans.file_of(it, user, id, number))
    :desk(staff, now) => hides(db, user, secret, it => lab.desk(staff, it, now))
  }
}

// Unless the user may know the secret, they get the same answer or the same refusal either way.
fn hides<T: Owned, E>(
  db: State,
  user: User,
  secret: Secret,
  query: fn(State) -> T fails E,
) -> ProofOnly<Bool> {
  other = with_secret(copy db, secret)
  (one, two) = (outcome(() => query(db)), outcome(() => query(other)))
  proof_only(may_know(db, user, secret) or identical(one, two))
}
