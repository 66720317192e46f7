// The two turns at a roll, and which of them someone would take.

pub type Turn = first | second

// Or an abandoned roll would take one after another, and show its first each one's address.
pub const most_seconds = 3

pub table Wish | label: Str    | hint: Str {
  first        | "Go first"    | "You supply the film, and post it to your partner."
  second       | "Go second"   | "You shoot over their frames, and send it to the lab."
  either       | "Either turn" | "This usually finds a partner soonest."
}

pub table Wish.allows(self, turn: Turn) -> Bool {
  :either | _       => true
  :first  | :first  => true
  :second | :second => true
  _       | _       => false
}
