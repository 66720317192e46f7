import server/members
import ../helpers/swaps { pentax }
import ../roles { Role }
import ../state { KitItem, database }
import ./trials { who_may }

test "only staff can set someone else's name" {
  expect who_may(State {}, db => db.names.put("ann", "Ann")) == "ann lab"
}

test "only its owner lists or changes a camera" {
  var before = State {}
  before.cameras.put(("ann", "1"), KitItem { camera: pentax })
  expect who_may(before, db => db.cameras.put(("ann", "2"), KitItem { camera: pentax })) == "ann"
  expect who_may(before, db => db.cameras.remove(("ann", "1"))) == "ann"
}

test "the list of disabled accounts only changes to match them" {
  (is_disabled, is_listed) = (each(true, false), each(true, false))
  var tx = saved_state.fake_tx("lab", Moment.epoch(), Role.staff.rank())
  id = copy members.add_account(edit tx, "ann@example.com", members.no_password(), database).id
  if is_disabled {
    members.disable(edit tx, id, members.allowed_by_app(), database)
  }

  var listed = State {}
  listed.disabled.put(id, ())
  (before, after) = if is_listed { (State {}, listed) } else { (listed, State {}) }
  saved_state.run_rules(before, after, edit tx)
  expect (tx.broken_rule is none) == (is_listed == is_disabled)
}
