// Where a roll is on its way through both cameras to the lab.

pub table Stage | label: Str {
  with_first    | "First exposure"
  to_second     | "Posted to partner"
  with_second   | "Second exposure"
  to_lab        | "Posted to the lab"
  at_lab        | "At the lab"
  developed     | "Developed"
  called_off    | "Called off"
}

pub fn Stage.is_finished(self) -> Bool { self is :developed | :called_off }
