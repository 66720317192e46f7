// The tests behind the rules for a change of address in `State.rules`. Like those in
// roll_rules.stet, they don't call access.stet.
import ./state { State }

pub fn warns_each_first(before: State, after: State) -> Bool {
  after.addresses.all_changes(before.addresses, (owner_id, old_address, new_address) => {
    ids = before.rolls.all_with_key(it => it.photographer, owner_id).keys()
    old_address == new_address
      or ids.all(
        id => not shows_address(before, id, owner_id) or after.address_changes.has((id, owner_id))
      )
  })
}

pub fn warns_nobody_else(before: State, after: State) -> Bool {
  after.address_changes.all_changes(before.address_changes, (key, _, row) => {
    (id, owner_id) = key
    row is not none
      and shows_address(before, id, owner_id)
      and after.addresses.get(owner_id) != before.addresses.get(owner_id)
  })
}

// Whether this roll's first may see the owner's address.
fn shows_address(db: State, roll_id: Str, owner_id: Str) -> Bool {
  roll = db.rolls.get(roll_id) else return false
  roll.stage is :with_first
    and roll.second_id() == owner_id
    and roll.has_confirmed_second
    and not db.disabled.has(owner_id)
}
