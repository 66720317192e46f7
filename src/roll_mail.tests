import server/scenarios { Checkpoint, checkpoint, last_as_reply, wait }
import ./journey { swap_at }
import ./main { play }

fn latest_mail(name: Str, since: Checkpoint) -> List<Text> {
  sent = since.outgoing_calls("MAIL {name}@example.com")
  if sent.is_empty() { return ["-"] }
  last_as_reply(sent).body.lines().map(line => Text(line))
}

test "each photographer is emailed the steps that concern them" with scenarios {
  play(() => {
    beginning = checkpoint()
    swap = swap_at(:with_first)
    wait(20s)
    expect latest_mail("Ann", beginning)[..3]
      == ["Roll 1: we've found you a partner.", "", "https://app.example/rolls/{swap.id}"]

    var news = List<Text>()
    for stage in Stage.all[..5] {
      since = checkpoint()
      swap.move_on_from(stage)
      wait(20s)
      news.push("{latest_mail("Ann", since)[0]} {latest_mail("Bo", since)[0]}")
    }

    developed = "Roll 1: it's developed, and your notes are open."
    expect news
      == ["- Roll 1: it's in the post to you.", "- -", "- -", "- -", "{developed} {developed}"]
  })
}
