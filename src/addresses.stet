// Where a roll should be posted to a photographer.
import calls { Edit }
import server/backend { User }
import server/private_rows { Private }
import ./access
import ./state { State }

pub type Address = state.Address

export query mine(user: User, db: State) -> Address { access.own_address(db, user) }

export mutation change(user: User, edit db: State, address: Edit<Address>) -> Address {
  // No other row gets a copy.
  claim identical(db, State { ..old db, addresses: db.addresses })
  claim db.addresses.differs_only_at(old db.addresses, user.id)

  changed = address.over(access.own_address(db, user))
  if changed.is_blank() and access.may_be_sent_a_roll(db, user) {
    fail calls.invalid("A partner may still need your address, to post you a roll.")
  }

  db.addresses.put(user.id, Private(user.id, changed))
  changed
}
