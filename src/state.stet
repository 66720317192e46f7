// What the server saves, and the rules that it follows. Rows are held in memory, and each change is
// synced to a log on disk before the reply is sent.
import server/backend_uploads { SavedFile }
import server/members
import server/private_rows { Private }
import server/saved_state
import server/store
import ../share/film { Camera }
import ./address_rules
import ./always
import ./outbox { Outbox }
import ./queue_rules
import ./roles { Role }
import ../share/turns { Wish }
import ./roll { Roll, RollIndexes }
import ./roll_rules

// A form shows the message that follows each `where`.
pub type UserName = Text
  where not it.is_blank() and it.char_count() <= 100, "Enter a name of up to 100 characters."

pub type Address = Text where it.char_count() <= 300, "Keep the address to 300 characters."

pub type Note = Text where it.char_count() <= 500, "Keep the note to 500 characters."

pub data Scan { file: SavedFile, version: Text }
pub data KitItem { camera: Camera }

// A place in the queue. Tickets sort in the order that people asked, even within one instant.
pub data Request { wish: Wish, cameras: List<Camera>, since: Moment, ticket: Text }

pub data RequestIndexes { ticket: store.Index<Text> }

pub RequestIndexes is store.Indexes<Text, Request> {
  fn add_keys(edit self, _user_id: Text, request: Request) { @ticket.add(request.ticket) }
}

// access.stet says who may see which of these rows.
pub type State {
  // By user id. Show these to others, and not email addresses.
  pub names: store.Table<Text, UserName> = store.Table(),
  pub cameras: store.Table<(Text, Text), KitItem> = store.Table(),  // by owner and id
  pub addresses: store.Table<Text, Private<Address>> = store.Table(),  // by user id
  pub requests: store.Table<Text, Request, store.InMemory, RequestIndexes> = store.Table(),  // same
  pub rolls: store.Table<Text, Roll, store.InMemory, RollIndexes> = store.Table(),  // by id

  // By roll, author and frame.
  pub notes: store.Table<(Text, Text, Int), Private<Note>> = store.Table(),
  pub scans: store.Table<(Text, Int), Scan> = store.Table(),  // by roll and frame
  pub lab_address: Address = "",

  // The ids of the disabled accounts, since a query that reads the State can't see the members.
  pub disabled: store.Table<Text, ()> = store.Table(),

  // By roll and second. Each changed their address while that roll's first could see it.
  pub address_changes: store.Table<(Text, Text), ()> = store.Table(),
  pub outbox: Outbox = store.Table(),
}

pub State is store.Tables

// Runs a change that pairs people on just the tables that it needs, and keeps its edits to the
// rolls and the requests. None has a secret, which is how secrecy.stet's proofs know that no secret
// sways it. Copying a table doesn't copy its rows.
pub inline fn State.with_pairing_tables<T>(edit self, change: fn(edit State) -> T) -> T {
  var part = State { rolls: copy @rolls, requests: copy @requests, disabled: copy @disabled }
  outcome = change(edit part)
  @rolls = take part.rolls
  @requests = take part.requests
  outcome
}

pub const database = saved_state.Database<State>.new()

// Users sign in with an email address that they've shown is theirs. Their session is in a cookie.
pub const store_options: saved_state.Options = saved_state.Options {
  members: members.Options {
    token_transport: :cookie,
    names: :confirmed_emails,
    // So that an admin who leaves can be removed by another. Any admin can then demote or disable
    // the rest, so say that in your README.
    top_role: Role.admin.rank(),
  },
}

pub State is saved_state.Stored {
  keeps_members = true
  keeps_jobs = true
  keeps_files = true
  staff_role = Role.staff.rank()  // The lowest rank for an export that takes `Staff`.

  // This runs after every change, whichever mutation, job or sign-up made it. If a rule is broken,
  // nothing is saved.
  fn rules(before: State, after: State, edit tx: saved_state.Tx) {
    // A new table won't compile until it's listed here.
    State {
      names,
      cameras,
      addresses,
      requests: _,
      rolls: _,
      notes,
      scans,
      lab_address,
      disabled,
      address_changes: _,
      outbox: _,
    } = after

    is_lab = tx.role >= Role.staff.rank()

    only_own_name = names.all_changes(before.names, (member_id, _, _) => member_id == tx.user_id)
    tx.guard_rule("only staff can set someone else's name", only_own_name or is_lab)

    own_cameras = cameras.all_changes(before.cameras, (key, _, _) => key.0 == tx.user_id)
    kept_cameras = tx.keeps_rule("only its owner lists or changes a camera", own_cameras)
    proved require kept_cameras

    own_address = addresses.all_changes(
      before.addresses,
      (user_id, _, address) => user_id == tx.user_id and is_own(address, user_id),
    )
    kept_addresses = tx.keeps_rule("only its owner changes an address", own_address)
    proved require kept_addresses

    warned = address_rules.warns_each_first(before, after)
    kept_warnings = tx.keeps_rule("each first who may see an address is warned of a change", warned)
    proved require kept_warnings

    only_firsts = address_rules.warns_nobody_else(before, after)
    kept_quiet = tx.keeps_rule("nobody else is warned, and no warning is erased", only_firsts)
    proved require kept_quiet

    kept_lab_address =
      tx.keeps_rule("only the lab changes its address", is_lab or lab_address == before.lab_address)
    proved require kept_lab_address

    own_request = queue_rules.asks_in_own_name(before, after, tx.user_id, tx.now)
    kept_requests = tx.keeps_rule("a request is its owner's, and is never rewritten", own_request)
    proved require kept_requests

    // A proof doesn't know that each new id sorts after the last.
    tx.guard_rule(
      "a request joins the back of the queue",
      queue_rules.joins_at_the_back(before, after),
    )

    not_dropped = queue_rules.drops_only(before, after, tx.user_id, _ => is_lab)
    kept_places = tx.keeps_rule("only its owner, a roll or the lab ends a request", not_dropped)
    proved require kept_places

    // A proof doesn't know what `members.disable` does.
    only_disabled =
      queue_rules.drops_only(before, after, tx.user_id, id => tx.members.get(id)?.disabled == true)
    tx.guard_rule("the lab only ends a disabled account's request", only_disabled)

    is_true = disabled.all_changes(
      before.disabled,
      (id, _, row) => (row is not none) == (tx.members.get(id)?.disabled == true),
    )
    tx.guard_rule("the list of disabled accounts only changes to match them", is_true)

    only_volunteers = roll_rules.pairs_only_volunteers(before, after, tx.user_id)
    kept_volunteers = tx.keeps_rule("a request gets one roll, on its own terms", only_volunteers)
    proved require kept_volunteers

    seated_once = roll_rules.seats_each_once(before, after)
    kept_once = tx.keeps_rule("one change puts nobody on two rolls", seated_once)
    proved require kept_once

    kept_seats = tx.keeps_rule(
      "a roll keeps its first, and its second once it's posted",
      roll_rules.keeps_seats(before, after),
    )
    proved require kept_seats

    few_enough = roll_rules.seats_three_at_most(before, after)
    kept_limit = tx.keeps_rule("a roll that three seconds have left gets no other", few_enough)
    proved require kept_limit

    confirmed = roll_rules.only_second_confirms(before, after, tx.user_id)
    kept_confirmations = tx.keeps_rule("a second from the queue confirms for themselves", confirmed)
    proved require kept_confirmations

    dated = roll_rules.dates_replacements(before, after, tx.now)
    kept_dates = tx.keeps_rule("a roll says truly when its new second joined", dated)
    proved require kept_dates

    departed = roll_rules.records_departures(before, after, tx.user_id, tx.now)
    kept_departures = tx.keeps_rule("whoever leaves is recorded for good, with a reason", departed)
    proved require kept_departures

    rightful = roll_rules.removes_rightfully(before, after, tx.user_id, is_lab, tx.now)
    kept_seconds = tx.keeps_rule("a second only leaves by the right hands", rightful)
    proved require kept_seconds

    numbered = roll_rules.keeps_numbers(before, after, tx.now)
    kept_numbers = tx.keeps_rule("a roll gets the next number and the date, for good", numbered)
    proved require kept_numbers

    recorded = roll_rules.keeps_history(before, after, tx.user_id, tx.now)
    kept_history = tx.keeps_rule("each move adds one true step, and none is rewritten", recorded)
    proved require kept_history

    only_first = roll_rules.only_first_loads(before, after, tx.user_id)
    kept_film = tx.keeps_rule("the first photographer chooses the film before posting", only_first)
    proved require kept_film

    only_lab = roll_rules.only_lab_corrects(before, after, tx.user_id, is_lab)
    kept_count = tx.keeps_rule("only staff who aren't on a roll correct its frames", only_lab)
    proved require kept_count

    counted = roll_rules.counts_corrections(before, after)
    kept_tally = tx.keeps_rule("a posted roll counts each change to its frames", counted)
    proved require kept_tally

    in_order = roll_rules.moves_in_order(before, after, tx.user_id, is_lab)
    kept_order = tx.keeps_rule("a roll moves in order, by the right hands", in_order)
    proved require kept_order

    explained = roll_rules.explains_skips(before, after)
    kept_reasons =
      tx.keeps_rule("checking in a roll that isn't marked sent takes a reason", explained)
    proved require kept_reasons

    in_time = notes.all_changes(
      before.notes,
      (key, _, note) => roll_rules.may_change_note(before, key, tx.user_id)
        and is_own(note, tx.user_id),
    )
    kept_notes = tx.keeps_rule("only its author changes a note, and only in time", in_time)
    proved require kept_notes

    kept_frames =
      tx.keeps_rule("a roll isn't shortened past a note", roll_rules.strands_no_note(before, after))
    proved require kept_frames

    lab_scans = scans.all_changes(
      before.scans,
      (key, _, scan) => roll_rules.may_change_scan(before, key.0, scan is none, tx.user_id, is_lab),
    )
    kept_scans =
      tx.keeps_rule("only staff who aren't on a roll scan it, once it's there", lab_scans)
    proved require kept_scans

    if not tx.skips_proof {
      proved require always.forgets_no_pair(before, after)
      proved require if always.nobody_waits_in_vain(before) { always.nobody_waits_in_vain(after) }
      proved require if always.no_roll_waits_in_vain(before) { always.no_roll_waits_in_vain(after) }
      proved require if always.notes_are_on_frames(before) { always.notes_are_on_frames(after) }
      proved require if always.scans_are_on_frames(before) { always.scans_are_on_frames(after) }
    }
  }
}

// A private row that's saved under another owner would read as blank.
fn is_own<T>(row: Private<T>?, user_id: Str) -> Bool { row is none or row?.owner == user_id }
