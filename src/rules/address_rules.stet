// The store's rules for postal addresses, and the warnings that one has changed.
import server/saved_state { Tx }
import ../state { State, is_own }

pub fn enforce(before: State, after: State, edit tx: Tx, is_lab: Bool) {
  is_own_address = tx.keeps_rule(
    "only its owner changes an address",
    changes_own_address(before, after, tx.user_id),
  )
  proved require is_own_address

  are_firsts_warned = tx.keeps_rule(
    "each first who may see an address is warned of a change",
    warns_each_first(before, after),
  )
  proved require are_firsts_warned

  is_nobody_else_warned = tx.keeps_rule(
    "nobody else is warned, and no warning is erased",
    warns_nobody_else(before, after),
  )
  proved require is_nobody_else_warned

  is_changed_by_lab = tx.keeps_rule(
    "only the lab changes its address",
    is_lab or after.lab_address == before.lab_address,
  )
  proved require is_changed_by_lab
}

fn changes_own_address(before: State, after: State, caller_id: Str) -> Bool {
  after.addresses.all_changes(
    before.addresses,
    (user_id, _, address) => user_id == caller_id and is_own(address, user_id),
  )
}

fn warns_each_first(before: State, after: State) -> Bool {
  after.addresses.all_changes(before.addresses, (owner_id, old_address, new_address) => {
    ids = before.rolls.all_with_key(it => it.photographer, owner_id).keys()
    old_address == new_address
      or ids.all(
        id => not shows_address(before, id, owner_id) or after.address_changes.has((id, owner_id))
      )
  })
}

fn warns_nobody_else(before: State, after: State) -> Bool {
  after.address_changes.all_changes(before.address_changes, (key, _, row) => {
    (id, owner_id) = key
    row is not none
      and shows_address(before, id, owner_id)
      and after.addresses.get(owner_id) != before.addresses.get(owner_id)
  })
}

// Whether this roll's first may see the owner's address.
fn shows_address(db: State, roll_id: Str, owner_id: Str) -> Bool {
  roll = db.rolls.get(roll_id) else return false
  roll.stage is :with_first
    and roll.second_id() == owner_id
    and roll.has_confirmed_second
    and not db.disabled.has(owner_id)
}
