// What the server saves, and the rules that it follows. Rows are held in memory, and each change is
// synced to a log on disk before the reply is sent.
import server/backend_uploads { SavedFile }
import server/members
import server/private_rows { Private }
import server/saved_state
import server/store
import ../share/film { Camera }
import ./always
import ./outbox { Outbox }
import ./roles { Role }
import ../share/turns { Wish }
import ./roll { Roll, RollIndexes }
import ./rules/account_rules
import ./rules/address_rules
import ./rules/film_rules
import ./rules/journey_rules
import ./rules/note_rules
import ./rules/pairing_rules
import ./rules/queue_rules
import ./rules/scan_rules
import ./rules/second_rules

// A form shows the message that follows each `where`.
pub type UserName = Text
  where not it.is_blank() and it.char_count() <= 100, "Enter a name of up to 100 characters."

pub type Address = Text where it.char_count() <= 300, "Keep the address to 300 characters."

pub type Note = Text where it.char_count() <= 500, "Keep the note to 500 characters."

pub data Scan { file: SavedFile, version: Text }
pub data KitItem { camera: Camera }

// A place in the queue. Tickets sort in the order that people asked, even within one instant.
pub data Request { wish: Wish, cameras: List<Camera>, since: Moment, ticket: Text }

pub data RequestIndexes { ticket: store.Index<Text> }

pub RequestIndexes is store.Indexes<Text, Request> {
  fn add_keys(edit self, _user_id: Text, request: Request) { @ticket.add(request.ticket) }
}

// access.stet says who may see which of these rows.
pub type State {
  // By user id. Show these to others, and not email addresses.
  pub names: store.Table<Text, UserName> = store.Table(),
  pub cameras: store.Table<(Text, Text), KitItem> = store.Table(),  // by owner and id
  pub addresses: store.Table<Text, Private<Address>> = store.Table(),  // by user id
  pub requests: store.Table<Text, Request, store.InMemory, RequestIndexes> = store.Table(),  // same
  pub rolls: store.Table<Text, Roll, store.InMemory, RollIndexes> = store.Table(),  // by id

  // By roll, author and frame.
  pub notes: store.Table<(Text, Text, Int), Private<Note>> = store.Table(),
  pub scans: store.Table<(Text, Int), Scan> = store.Table(),  // by roll and frame
  pub lab_address: Address = "",

  // The ids of the disabled accounts, since a query that reads the State can't see the members.
  pub disabled: store.Table<Text, ()> = store.Table(),

  // By roll and second. Each changed their address while that roll's first could see it.
  pub address_changes: store.Table<(Text, Text), ()> = store.Table(),
  pub outbox: Outbox = store.Table(),
}

pub State is store.Tables

// Runs a change that pairs people on just the tables that it needs, and keeps its edits to the
// rolls and the requests. None has a secret, which is how secrecy.stet's proofs know that no secret
// sways it. Copying a table doesn't copy its rows.
pub inline fn State.with_pairing_tables<T>(edit self, change: fn(edit State) -> T) -> T {
  var part = State { rolls: copy @rolls, requests: copy @requests, disabled: copy @disabled }
  outcome = change(edit part)
  @rolls = take part.rolls
  @requests = take part.requests
  outcome
}

pub const database = saved_state.Database<State>.new()

// Users sign in with an email address that they've shown is theirs. Their session is in a cookie.
pub const store_options: saved_state.Options = saved_state.Options {
  members: members.Options {
    token_transport: :cookie,
    names: :confirmed_emails,
    // Admins can demote or disable each other, so that one who leaves can be removed.
    top_role: Role.admin.rank(),
  },
}

pub State is saved_state.Stored {
  keeps_members = true
  keeps_jobs = true
  keeps_files = true
  staff_role = Role.staff.rank()  // The lowest rank for an export that takes `Staff`.

  // This runs after every change, whichever mutation, job or sign-up made it. If a rule is broken,
  // nothing is saved. The rules repeat what the mutations check, and never call access.stet, so
  // that one mistake can't get past both.
  fn rules(before: State, after: State, edit tx: saved_state.Tx) {
    // A new table won't compile until it's listed here.
    State {
      names: _,
      cameras: _,
      addresses: _,
      requests: _,
      rolls: _,
      notes: _,
      scans: _,
      lab_address: _,
      disabled: _,
      address_changes: _,
      outbox: _,
    } = after

    is_lab = tx.role >= Role.staff.rank()
    account_rules.enforce(before, after, edit tx, is_lab)
    address_rules.enforce(before, after, edit tx, is_lab)
    queue_rules.enforce(before, after, edit tx, is_lab)
    pairing_rules.enforce(before, after, edit tx)
    second_rules.enforce(before, after, edit tx, is_lab)
    film_rules.enforce(before, after, edit tx, is_lab)
    journey_rules.enforce(before, after, edit tx, is_lab)
    note_rules.enforce(before, after, edit tx)
    scan_rules.enforce(before, after, edit tx, is_lab)

    if not tx.skips_proof {
      proved require always.forgets_no_pair(before, after)
      proved require if always.nobody_waits_in_vain(before) { always.nobody_waits_in_vain(after) }
      proved require if always.no_roll_waits_in_vain(before) { always.no_roll_waits_in_vain(after) }
      proved require if always.notes_are_on_frames(before) { always.notes_are_on_frames(after) }
      proved require if always.scans_are_on_frames(before) { always.scans_are_on_frames(after) }
    }
  }
}

// A private row that's saved under another owner would read as blank.
pub fn is_own<T>(row: Private<T>?, user_id: Str) -> Bool { row is none or row?.owner == user_id }
