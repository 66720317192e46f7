import ../../share/stages { Stage }
import ../roll { Step }
import ./trials {
  another_day, sample_roll, step, who_may, who_may_in_own_name, who_may_start, with_roll,
}

table movers(from: Stage, to: Stage) -> Str {
  :with_first                           | :to_second   => "ann"
  :to_second                            | :with_second => "bo"
  :with_second                          | :to_lab      => "bo"
  :to_second or :with_second or :to_lab | :at_lab      => "lab"
  :at_lab                               | :developed   => "lab"
  :with_first                           | :called_off  => "ann lab"
  :with_second                          | :called_off  => "bo lab"
  :to_second or :to_lab or :at_lab      | :called_off  => "lab"
  _                                     | _            => ""
}

test "a roll moves in order, by the right hands" {
  for from in Stage.all {
    for to in Stage.all.filter(it => it != from) {
      allowed = who_may_in_own_name(with_roll(from), (db, user_id) => {
        db.rolls.put("roll", Roll { ..sample_roll(to), steps: [step(to, user_id)] })
      })

      expect allowed == movers(from, to)
    }

    expect who_may_start(sample_roll(from)) == if from is :with_first { "bo" } else { "" }
  }
}

test "staff who are on a roll can call it off, but can't check it in or develop it" {
  (first_id, second_id) = each(("ann", "lab"), ("lab", "bo"))
  check_ins = [Stage.to_second, :with_second, :to_lab].map(from => (from, Stage.at_lab))
  for (from, to) in check_ins + [(:at_lab, :developed), (:at_lab, :called_off)] {
    var before = State {}
    before.rolls.put("roll", sample_roll(from, second_id, first_id))
    moved = Roll { ..sample_roll(to, second_id, first_id), steps: [step(to, "lab")] }
    expect who_may(before, db => db.rolls.put("roll", moved))
      == if to is :called_off { "lab" } else { "" }
  }
}

fn who_may_record(before: State, stage: Stage, steps: List<Step>) -> Text {
  who_may(before, db => db.rolls.put("roll", Roll { ..sample_roll(stage), steps }))
}

test "checking in a roll that isn't marked sent takes a reason, and makes up no step" {
  (sent, checked_in) = (step(:to_lab, "bo"), step(:at_lab, "lab"))
  unexplained = Step { ..checked_in, message: " " }
  expect who_may_record(with_roll(:to_lab), :at_lab, [unexplained]) == "lab"

  before = with_roll(each(Stage.to_second, Stage.with_second))
  expect who_may_record(before, :at_lab, [checked_in]) == "lab"
  expect who_may_record(before, :at_lab, [unexplained]) == ""
  expect who_may_record(before, :at_lab, [sent, checked_in]) == ""
}

test "each move adds one true step, and none is rewritten" {
  (posted, arrived) = (step(:to_second, "ann"), step(:with_second, "bo"))
  var before = State {}
  before.rolls.put("roll", Roll { ..sample_roll(:to_second), steps: [posted] })
  reworded = Step { ..posted, message: "I never posted it." }

  expect who_may_record(before, :with_second, [posted, arrived]) == "bo"
  expect who_may_record(before, :with_second, [posted]) == ""
  expect who_may_record(before, :with_second, []) == ""
  expect who_may_record(before, :with_second, [arrived]) == ""
  expect who_may_record(before, :with_second, [reworded, arrived]) == ""
  expect who_may_record(before, :with_second, [posted, arrived, arrived]) == ""
  expect who_may_record(before, :with_second, [posted, step(:with_second, "ann")]) == ""
  expect who_may_record(before, :with_second, [posted, step(:to_lab, "bo")]) == ""
  expect who_may_record(before, :with_second, [posted, Step { ..arrived, at: another_day }]) == ""

  expect who_may_record(before, :to_second, [reworded]) == ""
  expect who_may_record(before, :to_second, []) == ""
  expect who_may_record(before, :to_second, [posted, arrived]) == ""
  expect who_may_start(Roll { ..sample_roll(:with_first), steps: [posted] }) == ""
}
