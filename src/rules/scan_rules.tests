import server/attachments
import server/backend_uploads { SavedFile }
import ../../share/stages { Stage }
import ../state { Scan }
import ./trials { sample_roll, who_may, with_roll }

fn scan(version: Text) -> Scan {
  file = SavedFile { file: attachments.fake_file(), name: "1.gif", media_type: "image/gif" }
  Scan { file, version }
}

test "only the lab scans a roll, once it's there" {
  for stage in Stage.all {
    var before = with_roll(stage)
    before.scans.put(("roll", 1), scan("old"))
    allowed = if stage is :at_lab | :developed { "lab" } else { "" }
    expect who_may(before, db => db.scans.put(("roll", 2), scan("new"))) == allowed
    expect who_may(before, db => db.scans.put(("roll", 1), scan("new"))) == allowed
    expect who_may(before, db => db.scans.remove(("roll", 1)))
      == if stage is :called_off { "lab" } else { allowed }
    expect who_may(before, db => db.scans.put(("no such roll", 1), scan("new"))) == ""
  }
}

test "staff who are on a roll can't add or remove its scans" {
  (first_id, second_id) = each(("ann", "lab"), ("lab", "bo"))
  for stage in Stage.all {
    var before = State {}
    before.rolls.put("roll", sample_roll(stage, second_id, first_id))
    before.scans.put(("roll", 1), scan("old"))
    expect who_may(before, db => db.scans.put(("roll", 2), scan("new"))) == ""
    expect who_may(before, db => db.scans.remove(("roll", 1))) == ""
  }
}
