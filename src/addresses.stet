// Where a roll should be posted to a photographer.
import calls { Edit }
import server/backend { Tx, User }
import server/private_rows { Private }
import ./access
import ./roll_mail
import ./state { State }

pub type Address = state.Address

export query mine(user: User, db: State) -> Address { access.own_address(db, user) }

export mutation change(user: User, edit db: State, edit tx: Tx, address: Edit<Address>) -> Address {
  // No other row gets a copy.
  claim identical(db, State {
    ..old db,
    addresses: db.addresses,
    address_changes: db.address_changes,
    outbox: db.outbox,
  })

  claim db.addresses.differs_only_at(old db.addresses, user.id)

  saved = access.own_address(db, user)
  changed = address.over(saved)
  if changed.is_blank() and access.may_be_sent_a_roll(db, user) {
    fail calls.invalid("A partner may still need your address, to post you a roll.")
  }

  if changed == saved { return saved }
  warn_firsts(edit db, edit tx, user)
  db.addresses.put(user.id, Private(user.id, changed))
  changed
}

fn warn_firsts(edit db: State, edit tx: Tx, user: User) {
  claim identical(db, State { ..old db, address_changes: db.address_changes, outbox: db.outbox })
  claim every key: (Text, Text) {
    if key.1 == user.id and access.shows_address(old db, key.0, user) {
      db.address_changes.row(key) is not none
    } else {
      identical(db.address_changes.row(key), (old db).address_changes.row(key))
    }
  }

  for (id, roll) in access.rolls_showing_address(db, user) {
    db.address_changes.put((id, user.id), ())
    roll_mail.warn_of_new_address(edit db.outbox, edit tx, id, roll)
  }
}
