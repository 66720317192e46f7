// Reading what the simulated mail relay has been sent.
import server/scenarios { Checkpoint, checkpoint, last_as_reply, wait }

// Lets the mail that's on its way go out first.
pub fn checkpoint_after_mail() -> Checkpoint {
  wait(20s)
  checkpoint()
}

// Its lines, or just "-" if they've had none.
pub fn latest_mail(name: Str, since: Checkpoint) -> List<Text> {
  sent = since.outgoing_calls("MAIL {name}@example.com")
  if sent.is_empty() { return ["-"] }
  last_as_reply(sent).body.lines().map(line => Text(line))
}

// Returns the mail that the change sends, which has to be one each at most, to these people only.
pub fn mail_about(names: [Str], change: fn()) -> List<Text> {
  since = checkpoint_after_mail()
  change()
  wait(20s)
  var mail = List<Text>()
  for name in names {
    expect since.outgoing_calls("MAIL {name}@example.com").size <= 1
    subject = copy latest_mail(name, since)[0]
    if subject != "-" { mail.push("{name}: {subject}") }
  }

  expect since.outgoing_calls("MAIL").size == mail.size
  mail
}
