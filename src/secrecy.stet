// A proof that the frame sheet doesn't give a secret note away. Nothing calls this.
import server/backend { User }
import server/private_rows { Private }
import ./notes
import ./state { Note, State }

type Outcome<T, E> = replied(T) | refused(E)

fn outcome<T, E>(call: fn() -> T fails E) -> Outcome<T, E> {
  :replied(call() catch failure { return :refused(failure) })
}

// Someone else adds, changes or erases a note. Unless that's on a developed roll of the user's own,
// no sheet that the user asks for is any different, and nor is any refusal.
pub fn secret_note_changes_no_sheet(
  edit db: State,
  user: User,
  asked_id: Text,
  key: (Text, Text, Int),
  replacement: Private<Note>?,
) -> ProofOnly<Bool> fails nothing {
  claim result

  // This doesn't ask access.stet, or a mistake there would change the claim along with the code.
  (roll_id, author_id, _) = key
  is_revealed = db.rolls.get(roll_id) is some(roll)
    and roll.stage is :developed
    and (user.id == roll.pairing.first.user_id or user.id == roll.pairing.second.user_id)
  if author_id == user.id or is_revealed { return proof_only(true) }

  before = outcome(() => notes.sheet(user, db, asked_id))
  if replacement is some(note) { db.notes.put(key, note) } else { db.notes.remove(key) }
  after = outcome(() => notes.sheet(user, db, asked_id))
  proof_only(identical(before, after))
}
