// The store's rules for names, cameras and the list of disabled accounts.
import server/saved_state { Tx }
import ../state { State }

pub fn enforce(before: State, after: State, edit tx: Tx, is_lab: Bool) {
  tx.guard_rule(
    "only staff can set someone else's name",
    changes_own_name(before, after, tx.user_id) or is_lab,
  )

  are_own_cameras = tx.keeps_rule(
    "only its owner lists or changes a camera",
    changes_own_cameras(before, after, tx.user_id),
  )
  proved require are_own_cameras

  tx.guard_rule(
    "the list of disabled accounts only changes to match them",
    lists_the_disabled(before, after, tx),
  )
}

fn changes_own_name(before: State, after: State, caller_id: Str) -> Bool {
  after.names.all_changes(before.names, (member_id, _, _) => member_id == caller_id)
}

fn changes_own_cameras(before: State, after: State, caller_id: Str) -> Bool {
  after.cameras.all_changes(before.cameras, (key, _, _) => key.0 == caller_id)
}

fn lists_the_disabled(before: State, after: State, tx: Tx) -> Bool {
  after.disabled.all_changes(
    before.disabled,
    (id, _, row) => (row is not none) == (tx.members.get(id)?.disabled == true),
  )
}
