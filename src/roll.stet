// A roll of film that two people share, as it's saved.
import calls
import server/store
import ../share/seconds_place { SecondsPlace }
import ../share/stages { Stage }
import ../share/turns { Turn, most_seconds }
import ./pairing { Pairing }

pub type Message = Text where it.char_count() <= 500, "Keep the message to 500 characters."

pub type Stock = Text where it.char_count() <= 60, "Keep the name to 60 characters."

// Who moved a roll to a stage, and what they said.
pub data Step { stage: Stage, at: Moment, user_id: Text, message: Message }

// A second who left. `by_id` is their own if they stepped out, and otherwise whoever released them.
// Tickets sort in the order that rolls lost their partners, even within one instant.
pub data Departure {
  user_id: Text,
  joined_at: Moment,
  left_at: Moment,
  by_id: Text,
  reason: Message,
  ticket: Text,
}

pub fn Departure.stepped_out(self) -> Bool { @by_id == @user_id }

pub data Roll {
  number: Int,  // The photographers write this on the film.
  pairing: Pairing,
  paired_at: Moment,
  frame_bound: Int,  // This isn't the number to show. See "Frames", below.
  stock: Stock = "",
  stage: Stage = :with_first,
  steps: List<Step> = [],
  has_confirmed_second: Bool = true,  // One who was paired on asking counts as confirmed.
  departures: List<Departure> = [],
  replaced_at: Moment? = none,  // when it last got a new second
  counted_frames: Int? = none,  // The lab's number, once it has corrected the roll.
  corrections: Int = 0,         // How often it has changed that.
}
  where 1 <= frame_bound <= pairing.size.most_frames
    and 1 <= (counted_frames else frame_bound) <= frame_bound
    and (if has_confirmed_second {
      pairing.second is not none
    } else {
      stage is :with_first | :called_off
    })
    and departures.all(
      it => it.user_id != pairing.first.user_id and it.user_id != pairing.second?.user_id
    )

pub Roll is store.Row {
  frame_bound as "frames"
  has_confirmed_second as "is_confirmed"
}

pub fn Roll.first_id(self) -> Str { @pairing.first.user_id }
pub fn Roll.second_id(self) -> Str? { @pairing.second?.user_id }

pub fn Roll.turn_of(self, user_id: Str) -> Turn? {
  if user_id == @first_id() { :first } else if user_id == @second_id() { :second } else { none }
}

pub fn Roll.last_moved(self) -> Moment { @steps.last()?.at else @paired_at }

// The stages that it has really been marked at. The lab may have checked it in past some others.
pub fn Roll.stages_reached(self) -> List<Stage> {
  [Stage.with_first] + @steps.map(step => step.stage)
}

// ## The second's place

pub fn Roll.seconds_place(self) -> SecondsPlace {
  has_lost_too_many = @departures.size >= most_seconds
  SecondsPlace.of(@stage, @pairing.second is not none, @has_confirmed_second, has_lost_too_many)
}

pub fn Roll.needs_partner(self) -> Bool { @seconds_place() is :needs_partner }

pub fn Roll.second_since(self) -> Moment { @replaced_at else @paired_at }

// Its place among the rolls that need a partner.
pub fn Roll.ticket(self) -> Str { @departures.last()?.ticket else "" }

// Counts its seconds from 1, and is 0 while it has none. A page sends back the one that it showed.
pub fn Roll.partner_number(self) -> Int {
  if @pairing.second is none { 0 } else { @departures.size + 1 }
}

// `State.rules` adds a departure for good whenever a second is replaced, so no number comes back.
pub proof fn numbers_tell_partners_apart(earlier: Roll, later: Roll) {
  require earlier.pairing.second is not none and later.departures.size > earlier.departures.size

  claim later.partner_number() != earlier.partner_number()
}

// ## Frames
//
// A roll has three numbers of frames. All three are what the first photographer loaded, until the
// lab corrects the roll.
// - `frame_count()` is how many frames the film has. Every scan is within it.
// - `frame_bound` is the largest that the count has been since the roll was posted. Every note is
//   within it, so it's how far to look for one. It isn't for showing.
// - `access.last_frame_shown` is where the roll ends for one person. That's the count, or the last
//   note that they may see if it's further. Their page, their sheet and their writing go by this.
//
// So if a roll of 36 has Bo's note on frame 30 and is corrected to 24, its count is 24 and its
// bound is 36. Bo is shown 30 frames. Ann is shown 24 until it's developed, or she'd know of the
// note.

pub fn Roll.frame_count(self) -> Int { @counted_frames else @frame_bound }

pub fn Roll.numbers_to_bound(self) -> List<Int> { List.filled_by(@frame_bound, i => i + 1) }

pub fn check_has_frame(last: Int, number: Int) {
  if number < 1 or number > last {
    fail calls.invalid("There's no frame {number}. This roll's frames run from 1 to {last}.")
  }
}

// ## Indexes

pub data RollIndexes {
  photographer: store.Index<Text>,
  leaver: store.Index<Text>,
  needs_partner: store.Index<Bool>,
  partners: store.Index<(Text, Text)>,
}

pub RollIndexes is store.Indexes<Text, Roll> {
  // `partners` is unique, which makes the store refuse a second roll for the same two people.
  fn add_keys(edit self, _id: Text, roll: Roll) {
    claim every id: Text {
      @photographer.has(id)
        == (old @photographer.has(id) or id == roll.first_id() or id == roll.second_id())
    }

    claim @needs_partner.has(true) == (old @needs_partner.has(true) or roll.needs_partner())
    claim every key: (Text, Text) {
      @partners.has(key)
        == (old @partners.has(key)
          or (roll.second_id() is some(id) and key == partners_key(roll.first_id(), id))
          or any left in roll.departures { key == partners_key(roll.first_id(), left.user_id) })
    }

    @photographer.add(roll.first_id())
    if roll.needs_partner() { @needs_partner.add(true) }
    if roll.second_id() is some(second_id) {
      @photographer.add(second_id)
      @partners.add_unique(partners_key(roll.first_id(), second_id))
    }

    for departure in roll.departures {
      @leaver.add(departure.user_id)
      @partners.add_unique(partners_key(roll.first_id(), departure.user_id))
    }
  }
}

// It's the same whichever of them goes first.
pub fn partners_key(a: Str, b: Str) -> (Text, Text) {
  if a < b { (a, b) } else { (b, a) }
}
