import server/private_rows { Private }
import ../../share/stages { Stage }
import ../state { Address }
import ./trials { departure, sample_roll, unconfirmed, vacant, who_may, with_roll }

test "only its owner changes an address" {
  expect who_may(State {}, db => db.addresses.put("ann", Private("ann", "1 Quay Street"))) == "ann"
  expect who_may(State {}, db => db.addresses.put("ann", Private("bo", "1 Quay Street"))) == ""
}

// Who may change Bo's address, or leave it as it is, while warning this roll's first or not.
fn who_may_move(rows: State, address: Address, warns: Bool) -> Text {
  var before = copy rows
  before.addresses.put("bo", Private("bo", "1 Quay Street"))
  who_may(before, db => {
    if address != "1 Quay Street" { db.addresses.put("bo", Private("bo", address)) }
    if warns { db.address_changes.put(("roll", "bo"), ()) }
  })
}

test "each first who may see an address is warned of a change, and nobody else" {
  shown = with_roll(:with_first)
  expect who_may_move(shown, "9 New Road", true) == "bo"
  expect who_may_move(shown, "9 New Road", false) == ""
  expect who_may_move(shown, "1 Quay Street", true) == ""

  var withheld = Stage.all.filter(it => it is not :with_first).map(with_roll)
  for roll in [unconfirmed(), vacant([departure("bo")]), sample_roll(:with_first, "ann", "bo")] {
    var db = State {}
    db.rolls.put("roll", roll)
    withheld.push(db)
  }

  var disabled = copy shown
  disabled.disabled.put("bo", ())
  for before in withheld + [disabled] {
    expect who_may_move(before, "9 New Road", true) == ""
    expect who_may_move(before, "9 New Road", false) == "bo"
  }
}

test "no warning of a changed address is erased" {
  var before = with_roll(:with_first)
  before.address_changes.put(("roll", "bo"), ())
  expect who_may(before, db => db.address_changes.remove(("roll", "bo"))) == ""
}

test "only the lab changes its address" {
  expect who_may(State {}, db => { db.lab_address = "My house" }) == "lab"
}
