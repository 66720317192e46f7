// How the second photographer's place on a roll stands. The server and the page both go by this.
import ./stages { Stage }

// It's `closed` once the roll is posted or called off, when nobody joins, confirms or leaves.
pub type SecondsPlace = needs_partner | out_of_seconds | unconfirmed | confirmed | closed

pub table SecondsPlace.of(
  stage: Stage,
  has_second: Bool,
  is_confirmed: Bool,
  has_lost_too_many: Bool,
) -> SecondsPlace {
  :with_first | false | _     | false => :needs_partner
  :with_first | false | _     | true  => :out_of_seconds
  :with_first | true  | false | _     => :unconfirmed
  :with_first | true  | true  | _     => :confirmed
  _           | _     | _     | _     => :closed
}

// Whether it has a second who could still leave.
pub fn SecondsPlace.can_be_left(self) -> Bool { self is :unconfirmed | :confirmed }
