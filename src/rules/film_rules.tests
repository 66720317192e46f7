import ../../share/stages { Stage }
import ../pairing { Pairing }
import ./trials { sample_roll, who_may, who_may_change, who_may_start, with_roll }

test "the first photographer chooses the film before posting" {
  for stage in Stage.all {
    roll = sample_roll(stage)
    changed = [
      Roll { ..roll, frame_bound: 12 },
      Roll { ..roll, stock: "Portra" },
      Roll { ..roll, pairing: Pairing { ..roll.pairing, speed: 100 } },
    ]

    for loaded in changed {
      allowed = who_may(with_roll(stage), db => db.rolls.put("roll", loaded))
      expect allowed == if stage is :with_first { "ann" } else { "" }
    }
  }
}

test "only staff who aren't on a roll correct its frames, once it's there" {
  (first_id, second_id) = each(("ann", "bo"), ("ann", "lab"), ("lab", "bo"))
  for stage in Stage.all {
    roll = sample_roll(stage, second_id, first_id)
    is_open = stage is :at_lab | :developed and roll.turn_of("lab") is none
    allowed = if is_open { "lab" } else { "" }
    counted = Roll { ..roll, corrections: if stage is :with_first { 0 } else { 1 } }
    (longer, shorter) = (
      Roll { ..counted, frame_bound: 25, counted_frames: 25 },
      Roll { ..counted, counted_frames: 12 },
    )
    expect who_may_change(roll, longer) == allowed and who_may_change(roll, shorter) == allowed
    expect who_may_change(Roll { ..shorter, corrections: 0 }, counted) == allowed
    expect who_may_change(roll, Roll { ..counted, frame_bound: 25 })
      == if stage is :with_first { first_id } else { allowed }
  }
}

test "a correction changes nothing else about the film, and a new roll has none" {
  roll = sample_roll(:at_lab)
  corrected = Roll { ..roll, counted_frames: 12, corrections: 1 }
  with_more = each(
    Roll { ..corrected, frame_bound: 12 },
    Roll { ..corrected, stock: "Portra" },
    Roll { ..corrected, pairing: Pairing { ..roll.pairing, speed: 100 } },
  )
  expect who_may_change(roll, with_more) == ""
  expect who_may_start(Roll { ..sample_roll(:with_first), counted_frames: 12 }) == ""
}

test "a posted roll counts each change to its frames" {
  roll = Roll { ..sample_roll(:at_lab), counted_frames: 12, corrections: 1 }
  (count, corrections) = (each(12, 24), each(0..4))
  is_true = corrections == if count == 12 { 1 } else { 2 }
  allowed = who_may_change(roll, Roll { ..roll, counted_frames: count, corrections })
  expect allowed.contains("lab") == is_true
}
