// Who may see and do what. Queries and mutations get their rows from these functions, and don't
// test the user themselves.
import calls
import server/backend { Staff, User }
import server/private_rows
import ../share/film { Camera }
import ../share/stages { Move, Stage }
import ../share/turns { Turn }
import ./roles { Role }
import ./roll { Departure, Roll }
import ./state { Address, Note, Request, Scan, State }

// ## Cameras

// Each comes with its id, in the order that they were added.
pub fn own_cameras(db: State, user: User) -> List<(Text, Camera)> {
  db.cameras.all().under(user.id).map(row => (row.key().1, row.value().camera))
}

pub fn own_camera(db: State, user: User, id: Str) -> Camera {
  db.cameras.get((user.id, id))?.camera
    else fail calls.not_found("That camera is no longer in your kit.")
}

// ## Addresses

// It's blank if they haven't given one.
pub fn own_address(db: State, user: User) -> Address {
  stored = db.addresses.get(user.id) else return ""
  stored.read(private_rows.read_as(user.id)) else ""
}

pub fn must_not_post(db: State, user: User, roll: Roll) -> Bool {
  has_yet_to_post(user, roll) and has_disabled_second(db, roll)
}

fn has_disabled_second(db: State, roll: Roll) -> Bool {
  roll.second_id() is some(second_id) and db.disabled.has(second_id)
}

// Whether this roll's first may see its second's address.
fn is_address_shown(db: State, roll: Roll) -> Bool {
  roll.seconds_place() is :confirmed and not has_disabled_second(db, roll)
}

// Returns none unless the user has a roll to post to their partner, who has confirmed.
pub fn partners_address(db: State, user: User, roll: Roll) -> Address? {
  claim if result is not none {
    roll.stage is :with_first
      and user.id == roll.pairing.first.user_id
      and roll.has_confirmed_second
  }

  if not has_yet_to_post(user, roll) or not is_address_shown(db, roll) { return none }
  second_id = try roll.second_id()
  stored = try db.addresses.get(second_id)
  try stored.read(private_rows.read_as(second_id))
}

// The rolls whose firsts may see the user's address.
pub fn rolls_showing_address(db: State, user: User) -> List<(Text, Roll)> {
  claim every (id, _) in result { shows_address(db, id, user) }
  claim every id: Text {
    if shows_address(db, id, user) {
      any entry in result { entry.0 == id }
    }
  }

  rolls = unposted_rolls_for(db, user.id)
  rolls.filter(((_, roll)) => is_address_shown(db, roll))
}

pub spec fn shows_address(db: State, roll_id: Str, owner: User) -> Bool {
  db.rolls.row(roll_id) is some(roll)
    and roll.stage is :with_first
    and roll.pairing.second?.user_id == owner.id
    and roll.has_confirmed_second
    and db.disabled.row(owner.id) is none
}

// Whether the user has yet to post this roll, and may have written an old address on it. That's
// still so while their partner is disabled.
pub fn has_address_changed(db: State, user: User, id: Str, roll: Roll) -> Bool {
  has_yet_to_post(user, roll)
    and roll.second_id() is some(second_id)
    and db.address_changes.has((id, second_id))
}

// ## The queue

pub fn own_request(db: State, user: User) -> Request? { db.requests.get(user.id) }

// Each comes with its user's id, longest wait first.
pub fn whole_queue(db: State, _staff: Staff) -> List<(Text, Request)> {
  db.requests.all_by(it => it.ticket).to_list()
}

// ## Rolls

pub fn all_rolls(db: State, _staff: Staff) -> List<(Text, Roll)> { db.rolls.all().to_list() }

// Each comes with its id, newest first.
pub fn own_rolls(db: State, user: User) -> List<(Text, Roll)> {
  db.rolls.all_with_key(it => it.photographer, user.id).reversed().to_list()
}

pub fn own_departures(db: State, user: User) -> List<Departure> {
  rolls = db.rolls.all_with_key(it => it.leaver, user.id).values()
  rolls.flat_map(roll => roll.departures.filter(it => it.user_id == user.id))
}

pub fn may_be_sent_a_roll(db: State, user: User) -> Bool {
  if own_request(db, user) is some(request) and request.wish.allows(:second) { return true }
  not unposted_rolls_for(db, user.id).is_empty()
}

// The rolls that this person goes second on, and that haven't been posted to them yet.
pub fn unposted_rolls_for(db: State, second_id: Str) -> List<(Text, Roll)> {
  rolls = db.rolls.all_with_key(it => it.photographer, second_id).to_list()
  rolls.filter(((_, roll)) => roll.second_id() == second_id and roll.stage is :with_first)
}

pub fn is_lab(user: User) -> Bool { user.role >= Role.staff.rank() }

// Staff who are shooting a roll leave the lab's work on it to a colleague, or they could open their
// partner's notes, and see the scans early.
pub fn needs_colleague(user: User, roll: Roll) -> Bool {
  is_lab(user) and roll.turn_of(user.id) is not none
}

fn works_on(user: User, roll: Roll) -> Bool { is_lab(user) and not needs_colleague(user, roll) }

// A stranger can't tell someone else's roll from one that doesn't exist.
pub fn visible_roll(db: State, user: User, id: Str) -> Roll {
  claim succeeds == may_look_up(db, user, id)
  claim if succeeds { identical(db.rolls.row(id), some(result)) }

  if db.rolls.get(id) is some(roll) and (is_lab(user) or roll.turn_of(user.id) is not none) {
    return roll
  }

  fail calls.not_found("We can't find that roll among yours.")
}

// Every change to a roll's journey or partner starts here, with the partner that its page showed.
fn roll_as_shown(db: State, user: User, id: Str, partner_number: Int) -> Roll {
  roll = visible_roll(db, user, id)
  if roll.partner_number() == partner_number { return roll }
  whose = if roll.first_id() == user.id { "Your" } else { "This roll's" }
  fail calls.invalid("{whose} partner has changed, so nothing was done. Look at the roll again.")
}

pub spec fn may_look_up(db: State, user: User, id: Str) -> Bool {
  db.rolls.row(id) is some(roll) and (user.role >= Role.staff.rank() or is_on(roll, user))
}

pub spec fn is_on(roll: Roll, user: User) -> Bool {
  user.id == roll.pairing.first.user_id or user.id == roll.pairing.second?.user_id
}

// Whether the user is this roll's first, and it's neither posted nor called off.
fn has_yet_to_post(user: User, roll: Roll) -> Bool {
  roll.stage is :with_first and roll.first_id() == user.id
}

// ## The film

pub fn may_load(user: User, roll: Roll) -> Bool { has_yet_to_post(user, roll) }

pub fn roll_to_load(db: State, user: User, id: Str) -> Roll {
  roll = visible_roll(db, user, id)
  if may_load(user, roll) { return roll }
  fail calls.forbidden("Only the first photographer can change the film, while they have the roll.")
}

pub fn may_correct_frames(user: User, roll: Roll) -> Bool {
  // The page offers this wherever it offers to add scans.
  claim result == may_add_scans(user, roll)

  works_on(user, roll) and roll.stage is :at_lab | :developed
}

pub fn roll_to_correct(db: State, user: User, id: Str) -> Roll {
  roll = visible_roll(db, user, id)
  if may_correct_frames(user, roll) { return roll }
  check_not_own(user, roll)
  fail calls.forbidden(
    "Only the lab corrects the number of frames, while a roll is at the lab or developed."
  )
}

// ## The second's place

pub fn may_confirm(user: User, roll: Roll) -> Bool {
  roll.second_id() == user.id and roll.seconds_place() is :unconfirmed
}

pub fn roll_to_confirm(db: State, user: User, id: Str, partner_number: Int) -> Roll {
  roll = roll_as_shown(db, user, id, partner_number)
  if may_confirm(user, roll) { return roll }
  fail calls.forbidden("This roll isn't waiting for you to confirm.")
}

pub fn may_step_out(user: User, roll: Roll) -> Bool {
  roll.second_id() == user.id and roll.seconds_place().can_be_left()
}

pub fn roll_to_step_out_of(db: State, user: User, id: Str, partner_number: Int) -> Roll {
  roll = roll_as_shown(db, user, id, partner_number)
  if may_step_out(user, roll) { return roll }
  fail calls.forbidden("Only the second photographer can step out, before the roll is posted.")
}

const time_to_confirm = 24h * 7

// Returns when the user may first release their partner for not confirming, if that may come.
pub fn confirmation_deadline(user: User, roll: Roll) -> Moment? {
  if roll.first_id() != user.id or roll.seconds_place() is not :unconfirmed { return none }
  roll.second_since() + time_to_confirm
}

pub fn may_release(db: State, user: User, roll: Roll, now: Moment) -> Bool {
  if not roll.seconds_place().can_be_left() { return false }
  if roll.first_id() != user.id { return works_on(user, roll) }
  has_disabled_second(db, roll)
    or (confirmation_deadline(user, roll) is some(deadline) and now >= deadline)
}

pub fn roll_to_release_from(
  db: State,
  user: User,
  id: Str,
  partner_number: Int,
  now: Moment,
) -> Roll {
  roll = roll_as_shown(db, user, id, partner_number)
  if may_release(db, user, roll, now) { return roll }
  if not roll.seconds_place().can_be_left() {
    fail calls.forbidden("Only the second on a roll that's yet to be posted can be released.")
  }

  if may_step_out(user, roll) {
    fail calls.forbidden("You can't release yourself. Step out instead.")
  }

  fail calls.forbidden(
    "You can only release a partner who is disabled, or still unconfirmed after seven days."
  )
}

// ## The journey

// The page asks this too, so it offers only what the server would allow.
pub fn may_move(user: User, roll: Roll, move: Move) -> Bool {
  // Whoever holds a roll can send it on, once the second has confirmed, and nobody else ever can.
  claim if move is :send_on {
    result
      == ((roll.stage is :with_first
          and user.id == roll.pairing.first.user_id
          and roll.has_confirmed_second)
        or (roll.stage is :with_second and user.id == roll.pairing.second?.user_id))
  }

  // Once a roll has been posted, the lab can finish it without waiting for either photographer.
  spec is_colleague = user.role >= Role.staff.rank() and not is_on(roll, user)
  claim if move is :check_in {
    result == (is_colleague and roll.stage is :to_second | :with_second | :to_lab)
  }

  claim if move is :develop { result == (is_colleague and roll.stage is :at_lab) }

  roll.stage.after(move) is not none
    and (roll.has_confirmed_second or move is :call_off)
    and is_theirs(move, roll.stage, roll.turn_of(user.id), is_lab(user))
}

// The first row that matches wins.
table is_theirs(move: Move, stage: Stage, turn: Turn?, is_staff: Bool) -> Bool {
  :send_on or :call_off | :with_first  | some(:first)  | _    => true
  :receive              | :to_second   | some(:second) | _    => true
  :send_on or :call_off | :with_second | some(:second) | _    => true
  :check_in or :develop | _            | none          | true => true
  :call_off             | _            | _             | true => true
  _                     | _            | _             | _    => false
}

table refusal(stage: Stage, move: Move) -> Str {
  :called_off | _         => "This roll has been called off."
  :developed  | _         => "This roll has already been developed."
  :at_lab     | :check_in => "This roll has already been checked in."
  :with_first | :call_off => "Only the first photographer or the lab can call this roll off. You can step out."
  _           | :send_on  => "Only the person who has the roll now can send it on."
  _           | :receive  => "This roll isn't in the post to you."
  _           | :check_in => "Only the lab can check a roll in, once the first photographer has marked it sent."
  _           | :develop  => "Only the lab can mark a roll developed, once it's checked in."
  _           | :call_off => "The roll has been posted, so only its holder or the lab can call it off."
}

pub fn roll_to_move(db: State, user: User, id: Str, partner_number: Int, move: Move) -> Roll {
  roll = roll_as_shown(db, user, id, partner_number)
  if may_move(user, roll, move) { return roll }
  if move is :check_in | :develop { check_not_own(user, roll) }
  if move is :send_on and has_yet_to_post(user, roll) {
    fail calls.forbidden("You can't send this roll until a partner has confirmed.")
  }

  fail calls.forbidden(refusal(roll.stage, move))
}

fn check_not_own(user: User, roll: Roll) {
  if needs_colleague(user, roll) {
    fail calls.forbidden("You're one of this roll's photographers, so a colleague has to do that.")
  }
}

// ## Notes

// This is the only way to read a note. It's blank if there's none, or if the user may not see it.
pub fn note(db: State, user: User, roll_id: Str, author_id: Str, number: Int) -> Note {
  roll = db.rolls.get(roll_id) else return ""
  if author_id != user.id and not is_revealed_to(user, roll) { return "" }
  stored = db.notes.get((roll_id, author_id, number)) else return ""
  stored.read(private_rows.read_as(author_id)) else ""
}

// Returns the first frame in `start..end` on which the user has written a note.
pub fn first_own_note(db: State, user: User, roll_id: Str, start: Int, end: Int) -> Int? {
  claim every n in start..(result else end) { db.notes.row((roll_id, user.id, n)) is none }
  claim if result is some(n) {
    start <= n < end and db.notes.row((roll_id, user.id, n)) is not none
  }

  for number in start..end {
    if db.notes.has((roll_id, user.id, number)) { return number }
  }

  none
}

// The lab's count may be short of a note, and the frames beyond it are then only there for those
// who may see the note. roll.stet compares this with the roll's other numbers of frames.
pub fn last_frame_shown(db: State, user: User, id: Str, roll: Roll) -> Int {
  claim roll.frame_count() <= result <= roll.frame_bound
  claim result == roll.frame_count() or can_see_note_on(db, user, id, roll, result)
  claim every n in result + 1..=roll.frame_bound { not can_see_note_on(db, user, id, roll, n) }

  // The secrecy proofs can follow a list's `map` over the notes, but not a loop.
  count = roll.frame_count()
  are_kept = roll.numbers_to_bound().map(n => n > count and can_see_note_on(db, user, id, roll, n))
  if are_kept.find_last_where(it => it) is some(index) { index + 1 } else { count }
}

fn can_see_note_on(db: State, user: User, id: Str, roll: Roll, number: Int) -> Bool {
  if not is_revealed_to(user, roll) { return db.notes.has((id, user.id, number)) }
  db.notes.has((id, roll.first_id(), number))
    or (roll.second_id() is some(second_id) and db.notes.has((id, second_id, number)))
}

fn is_revealed_to(user: User, roll: Roll) -> Bool {
  roll.stage is :developed and roll.turn_of(user.id) is not none
}

// Returns why the user may not write notes on this roll, or none if they may.
pub fn writing_refusal(user: User, roll: Roll) -> Str? {
  writing_rules(roll.turn_of(user.id), roll.stage)
}

table writing_rules(turn: Turn?, stage: Stage) -> Str? {
  none          | _                         => "Only a roll's two photographers write notes on it."
  _             | :developed or :called_off => "This roll is finished, so its notes can't change."
  some(:second) | :with_first or :to_second => "You can write notes once the roll has reached you."
  _             | _                         => none
}

pub fn roll_to_write_on(db: State, user: User, id: Str) -> Roll {
  roll = visible_roll(db, user, id)
  if writing_refusal(user, roll) is some(reason) { fail calls.forbidden(reason) }
  roll
}

// ## Scans

// Returns none if there's no scan, or if the user may not see it yet.
pub fn scan(db: State, user: User, id: Str, roll: Roll, number: Int) -> Scan? {
  if not works_on(user, roll) and not is_revealed_to(user, roll) { return none }
  db.scans.get((id, number))
}

// Returns the last frame that has a scan which the user may see.
pub fn last_scanned(db: State, user: User, id: Str, roll: Roll) -> Int? {
  claim every n in (result else 0) + 1..=roll.frame_bound { scan(db, user, id, roll, n) is none }
  claim if result is some(n) {
    1 <= n <= roll.frame_bound and scan(db, user, id, roll, n) is not none
  }

  for number in reverse 1..=roll.frame_bound {
    if scan(db, user, id, roll, number) is not none { return number }
  }

  none
}

pub fn may_remove_scans(user: User, roll: Roll) -> Bool {
  works_on(user, roll) and roll.stage is :at_lab | :developed | :called_off
}

pub fn may_add_scans(user: User, roll: Roll) -> Bool {
  may_remove_scans(user, roll) and roll.stage is not :called_off
}

pub fn roll_to_remove_scans_from(db: State, user: User, id: Str) -> Roll {
  roll = visible_roll(db, user, id)
  if may_remove_scans(user, roll) { return roll }
  check_not_own(user, roll)
  fail calls.forbidden("Only the lab handles scans, once it has checked the roll in.")
}

pub fn roll_to_add_scans_to(db: State, user: User, id: Str) -> Roll {
  roll = roll_to_remove_scans_from(db, user, id)
  if may_add_scans(user, roll) { return roll }
  fail calls.forbidden("This roll has been called off.")
}
