// The store's rule for scans.
import server/saved_state { Tx }
import ../state { State }

pub fn enforce(before: State, after: State, edit tx: Tx, is_lab: Bool) {
  is_scanned_by_lab = tx.keeps_rule(
    "only staff who aren't on a roll scan it, once it's there",
    only_lab_scans(before, after, tx.user_id, is_lab),
  )
  proved require is_scanned_by_lab
}

fn only_lab_scans(before: State, after: State, caller_id: Str, is_lab: Bool) -> Bool {
  after.scans.all_changes(before.scans, (key, _, scan) => {
    roll = before.rolls.get(key.0) else return false
    is_lab
      and caller_id != roll.first_id()
      and caller_id != roll.second_id()
      and (roll.stage is :at_lab | :developed or (roll.stage is :called_off and scan is none))
  })
}
