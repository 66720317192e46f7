// Sends each person's emails about rolls in the order that they were written. Jobs run in any
// order, so the emails wait in a table, and each person has one job, which sends their oldest.
import logging
import smtp
import server/jobs
import server/mail
import server/saved_state { Tx }
import server/store
import ./mail_settings
import ./mail_settings { Mailer }
import ./state { database, State }

// This holds nothing that a person typed, so an email can't give a secret away. Without a roll's
// id, it links to the reader's list of rolls.
pub data Letter { roll_id: Text?, subject: Text }

// By reader, and place in their line. One reader's places have no gaps.
pub type Outbox = store.Table<(Text, Int), Letter>

// A job holds its reader's id.
pub data Readers {}
pub Readers is jobs.Queue { name = "roll_mail" }

const longest_wait = 72h

pub fn add(edit outbox: Outbox, edit tx: Tx, user_id: Str, letter: Letter) {
  if outbox.all().under(user_id).reversed().limit(1).keys().first() is some((_, last)) {
    outbox.put((user_id, last + 1), letter)

    // Or this would wait for the oldest's next try, which may be ten minutes away.
    Readers {}.retry_now_for(edit tx, user_id)
  } else {
    outbox.put((user_id, 0), letter)
    Readers {}.add(edit tx, user_id, user_id)
  }
}

// Runs until the server stops. `account_mail.send_links` logs what's wrong with the settings.
pub fn send_letters() {
  mailer = mail_settings.mailer() catch _ { return }
  site_url = mail_settings.site_url() catch _ { return }

  // If the queue gave up on a job, it would strand the rest of that person's line.
  options = jobs.Options { give_up: :not_ever }
  Readers {}.run(
    database,
    :one_peer,
    job => send_oldest(mailer, site_url, job),
    move_on,
    options: options,
  )
}

// Returns its place once it's sent or dropped, and fails if it should be tried again.
fn send_oldest(mailer: Mailer, site_url: Href, job: jobs.Job<Text>) -> Int {
  user_id = job.value
  oldest = database.state().outbox.all().under(user_id).limit(1).to_list()
  [((_, place), letter)] = oldest else panic("a job has a letter to send")
  address = address_of(user_id) else return place

  message = compose(letter, mailer.sender, address, site_url, job.idempotency_key)
  sent = mail.send(mailer.relay, message, mail.Options {})
  retry_or_give_up(job, place, sent)
  place
}

// Returns none if they get no mail.
fn address_of(user_id: Str) -> smtp.Address? {
  member = try database.members().get(user_id)
  if member.disabled { return none }
  smtp.Address.parse_international(member.name)
}

// Each try at a letter has the same `key`, so that a mailbox can hide a second copy.
fn compose(
  letter: Letter,
  sender: smtp.Address,
  reader: smtp.Address,
  site_url: Href,
  key: Str,
) -> smtp.Mail {
  link: Href = if letter.roll_id is some(id) { "{site_url}/rolls/{id}" } else { "{site_url}/" }
  domain = sender.as_str().cut_last('@').1 else panic("an address has a domain")
  smtp.Mail {
    sender: smtp.Mailbox { name: "Two Photographers, One Roll", address: sender },
    to: [smtp.Mailbox { name: "", address: reader }],
    subject: letter.subject,
    text: "{letter.subject}.\n\n{link}\n",
    message_id: "{key}@{domain}",
  }
}

// If the letter wasn't sent, this fails so that it's tried again, or else logs that it's dropped.
fn retry_or_give_up(job: jobs.Job<Text>, place: Int, take sent: mail.SendResult) {
  user_id = job.value

  // Some refusals may only mean a sending limit, and are tried again until another letter waits.
  is_in_the_way = sent is :rejected(_) and database.state().outbox.has((user_id, place + 1))
  verdict = mail.verdict(sent)
  is_last_try =
    verdict is :give_up(_, _) or is_in_the_way or Clock.now() - job.added_at >= longest_wait
  jobs.require_sent(verdict) catch e {
    if not is_last_try { fail e }
    logging.error("gave up on an email to {user_id}: {e}")
  }
}

fn move_on(edit db: State, edit tx: Tx, user_id: Text, place: Int) {
  db.outbox.remove((user_id, place))
  if db.outbox.has((user_id, place + 1)) { Readers {}.add(edit tx, user_id, user_id) }
}
