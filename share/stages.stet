// Where a roll is on its way through both cameras to the lab.

pub table Stage | label: Str {
  with_first    | "First exposure"
  to_second     | "Posted to partner"
  with_second   | "Second exposure"
  to_lab        | "Posted to the lab"
  at_lab        | "At the lab"
  developed     | "Developed"
  called_off    | "Called off"
}

pub fn Stage.is_finished(self) -> Bool { self is :developed | :called_off }

// `receive` is the second photographer's, and `check_in` is the lab's.
pub type Move = send_on | receive | check_in | develop | call_off

// Returns none if nobody can make this move at this stage.
pub table Stage.after(self, move: Move) -> Stage? {
  :with_first                           | :send_on  => :to_second
  :to_second                            | :receive  => :with_second
  :with_second                          | :send_on  => :to_lab
  :to_second or :with_second or :to_lab | :check_in => :at_lab
  :at_lab                               | :develop  => :developed
  :developed or :called_off             | _         => none
  _                                     | :call_off => :called_off
  _                                     | _         => none
}

// Whether this move checks in a roll that the second photographer hasn't marked sent.
pub fn Stage.skips_ahead(self, move: Move) -> Bool {
  move is :check_in and self is :to_second | :with_second
}
