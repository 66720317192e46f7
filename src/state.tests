// These tests break each rule in `State.rules` on purpose. The mutations never do, so nothing else
// would notice if a rule were weakened or removed.
import ./cameras { pentax }

// Returns whether the rules let `user_id` make this edit. The user "lab" is staff.
fn is_allowed(before: State, user_id: Str, make_edit: fn(edit State)) -> Bool {
  role = if user_id == "lab" { Role.staff } else { Role.member }
  var after = copy before, tx = saved_state.fake_tx(user_id, Moment.epoch(), role.rank())
  make_edit(edit after)
  saved_state.run_rules(before, after, edit tx)
  tx.broken_rule is none
}

// Returns which of three photographers and the lab may make this edit.
fn who_may(before: State, make_edit: fn(edit State)) -> Text {
  ["ann", "bo", "cy", "lab"].filter(user_id => is_allowed(before, user_id, make_edit)).join(" ")
}

test "only staff can set someone else's name" {
  expect who_may(State {}, db => db.names.put("ann", "Ann")) == "ann lab"
}

test "only its owner lists or changes a camera" {
  var before = State {}
  before.cameras.put(("ann", "1"), KitItem { camera: pentax })
  expect who_may(before, db => db.cameras.put(("ann", "2"), KitItem { camera: pentax })) == "ann"
  expect who_may(before, db => db.cameras.remove(("ann", "1"))) == "ann"
}

test "only its owner changes an address" {
  expect who_may(State {}, db => db.addresses.put("ann", Private("ann", "1 Quay Street"))) == "ann"
}
