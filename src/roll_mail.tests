import server/scenarios {
  Behavior, Checkpoint, TestClient, becomes_true, checkpoint, kill, move_clock, set_peer,
  set_peer_behavior, start, wait,
}
import ../share/stages { Move }
import ./helpers/accounts { disable }
import ./helpers/emails { checkpoint_after_mail, latest_mail, mail_about }
import ./helpers/frames { new_note }
import ./helpers/swaps {
  Swap, ask_as, move_house, photographer, stages_before, swap_at, unconfirmed_swap,
}
import ./main { play }
import ./seconds

test "each photographer is emailed the steps that concern them" with scenarios {
  play(() => {
    beginning = checkpoint()
    swap = swap_at(:with_first)
    wait(20s)
    expect latest_mail("Ann", beginning)[..3]
      == ["Roll 1: we've found you a partner.", "", "https://app.example/rolls/{swap.id}"]

    var news = List<Text>()
    for stage in stages_before(:developed) {
      since = checkpoint()
      swap.move_on_from(stage)
      wait(20s)
      news.push("{latest_mail("Ann", since)[0]} {latest_mail("Bo", since)[0]}")
    }

    developed = "Roll 1: it's developed, and your notes are open."
    expect news
      == ["- Roll 1: it's in the post to you.", "- -", "- -", "- -", "{developed} {developed}"]
  })
}

test "calling a roll off emails whoever didn't do it" with scenarios {
  by_lab = each(true, false)
  play(() => {
    swap = swap_at(:with_first)
    caller = if by_lab { swap.lab } else { swap.first }
    mail =
      mail_about(["Bo", "Ann"], () => swap.move_as(caller, :with_first, :call_off, "It's jammed."))
    news = "Roll 1: it has been called off."
    expect mail == if by_lab { ["Bo: {news}", "Ann: {news}"] } else { ["Bo: {news}"] }
  })
}

test "no note or address reaches an email or the log" with scenarios {
  ending = each(Move.develop, Move.call_off)
  play(() => {
    since = checkpoint()
    swap = swap_at(:with_first)
    _ = swap.first.send(new_note(swap, 1, "Gulls at dawn"))
    swap.move_along(from: :with_first, to: :at_lab)
    _ = swap.second.send(new_note(swap, 1, "Neon in the rain"))
    swap.move_as(swap.lab, :at_lab, ending, "That's that.")
    wait(20s)
    for secret in ["Gulls at dawn", "Neon in the rain", "1 Ann Street", "1 Bo Street"] {
      expect since.places_reached(secret).is_empty()
    }

    expect since.places_reached("Roll 1: ").size == 2  // so the mail was sent, and is searched
  })
}

// ## When the relay has trouble

const confirmed = "Roll 1: your partner has confirmed, so you can post it"
const left = "Roll 1: your partner has left, so don't post it"
const unavailable = "Roll 1: your partner is unavailable, so don't post it"
const called_off = "Roll 1: it has been called off"

// In the order that the relay took them.
fn subjects(name: Str, since: Checkpoint) -> List<Text> {
  since.outgoing_calls("MAIL {name}@example.com").map(call => call.header("subject"))
}

// The relay takes everyone else's mail.
fn answer_for_ann(status: Int) {
  set_peer_behavior(
    "smtp",
    Behavior { response: :status(status), path: "Ann@example.com" },
    optional: true,
  )
}

fn mend_relay() { set_peer("smtp", :ok, optional: true) }

test "after an outage, a first's last email says not to post the roll" with scenarios {
  (is_disabled, restarts) = (each(false, true), each(false, true))
  play(() => {
    swap = unconfirmed_swap()
    since = checkpoint_after_mail()
    set_peer("smtp", :down)
    swap.second.send(Server.seconds.confirm(swap.id, 1))
    wait(10s)
    if restarts {
      kill()
      start([])
    }

    wait(10s)
    mend_relay()
    if is_disabled { disable(swap.lab, "Bo") } else { swap.step_out() }

    wait(1h)
    expect subjects("Ann", since) == [confirmed, if is_disabled { unavailable } else { left }]
  })
}

test "trouble with one person's mail holds up nobody else's" with scenarios {
  status = each(451, 421, 554)
  play(() => {
    swap = unconfirmed_swap()
    since = checkpoint_after_mail()
    answer_for_ann(status)
    swap.second.send(Server.seconds.confirm(swap.id, 1))
    for number in 2..12 { move_house(swap.second, "{number} Bo Street") }
    wait(each(0s, 20m))
    swap.move_as(swap.lab, :with_first, :call_off, "It's jammed.")
    expect becomes_true(2s, () => subjects("Bo", since) == [called_off])
  })
}

// The mail library takes a 550 as final, but tries a 554 again, since it may mean a sending limit.
test "an email that's refused for good doesn't hold up the next" with scenarios {
  status = each(550, 554)
  play(() => {
    swap = unconfirmed_swap()
    since = checkpoint_after_mail()
    answer_for_ann(status)
    swap.second.send(Server.seconds.confirm(swap.id, 1))
    wait(20s)
    mend_relay()
    swap.step_out()
    expect becomes_true(2s, () => subjects("Ann", since).has(left))
    wait(1h)
    expect subjects("Ann", since).last() == left
  })
}

test "a refusal that may only be a sending limit is tried again, if it holds nothing up"
    with scenarios {
  play(() => {
    swap = unconfirmed_swap()
    since = checkpoint_after_mail()
    answer_for_ann(554)
    swap.second.send(Server.seconds.confirm(swap.id, 1))
    wait(20m)
    mend_relay()
    wait(20m)
    expect subjects("Ann", since) == [confirmed]
  })
}

test "an email that's put off is given up after three days, and the next then has its own three"
    with scenarios {
  set_time_limit(3m)
  hours = each(71, 73)
  play(() => {
    swap = unconfirmed_swap()
    since = checkpoint_after_mail()
    answer_for_ann(451)
    swap.second.send(Server.seconds.confirm(swap.id, 1))
    swap.step_out()
    wait(1h * hours, jumps: 150)
    mend_relay()
    wait(20m)
    expect subjects("Ann", since) == if hours < 72 { [confirmed, left] } else { [left] }
    expect since.was_logged("gave up on an email") == (hours > 72)
  })
}

test "news that comes while an earlier email is being tried again is sent after it, once"
    with scenarios {
  play(() => {
    swap = unconfirmed_swap()
    since = checkpoint_after_mail()
    answer_for_ann(451)
    swap.second.send(Server.seconds.confirm(swap.id, 1))
    wait(20s)
    set_relay(:slow)
    for number in 2..5 {
      move_house(swap.second, "{number} Bo Street")
      wait(1s)
    }

    wait(2m)
    expect lines_heard(since) == [0, 1, 1, 1]
  })
}

type Relay = working | down | stalled | dropping | slow | putting_off | refusing | suspicious
type Pause = no_pause | seconds | minutes | restart | clock_set_back

fn set_relay(relay: Relay) {
  match relay {
    :working => mend_relay()
    :down => set_peer("smtp", :down, optional: true)
    :stalled => set_peer("smtp", :stall, optional: true)
    :dropping => set_peer("smtp", :drop, optional: true)
    :slow => set_peer("smtp", :slow(5s), optional: true)
    :putting_off => answer_for_ann(451)
    :refusing => answer_for_ann(550)
    :suspicious => answer_for_ann(554)
  }
}

fn take_pause(pause: Pause) {
  match pause {
    :no_pause => {}
    :seconds => wait(20s)
    :minutes => wait(4m)
    :restart | :clock_set_back => {
      kill()
      if pause is :clock_set_back { move_clock(-10m) }
      start([])
    }
  }
}

const story: List<Text> = [
  confirmed,
  "Roll 1: your partner's address has changed, so check it before you post the roll",
  unavailable,
  left,
  "Roll 1: we've found you a new partner",
  called_off,
]

// Takes the step that Ann hears of in this line of the story.
fn act_out(line: Int, swap: Swap, cy: TestClient) {
  match line {
    0 => swap.second.send(Server.seconds.confirm(swap.id, 1))
    1 => move_house(swap.second, "9 New Road")
    2 => disable(swap.lab, "Bo")
    3 => swap.release_as(swap.lab)
    4 => { _ = ask_as(cy, :second) }
    else => swap.taken_over_by(cy).move_as(swap.lab, :with_first, :call_off, "It's jammed.")
  }
}

fn lines_heard(since: Checkpoint) -> List<Int> {
  subjects("Ann", since).map(subject => story.find(subject) else panic("it's in the story"))
}

test "whatever the relay does, nobody is sent older news after newer" (
  troubles: [(Relay, Pause); 6],
) with scenarios {
  set_time_limit(5m)
  play(() => {
    (swap, cy) = (unconfirmed_swap(), photographer("Cy"))
    since = checkpoint_after_mail()
    for line, (relay, pause) in troubles {
      set_relay(relay)
      act_out(line, swap, cy)
      take_pause(pause)
    }

    mend_relay()
    wait(1h, jumps: 20)
    heard = lines_heard(since)
    expect heard == heard.sorted()

    // Only an email that the relay refused is lost.
    last_refusal = troubles.find_last_where(((relay, _)) => relay is :refusing | :suspicious)
    for line in (last_refusal else -1) + 1..story.size { expect heard.has(line) }

    // One only comes twice if the server may not have heard that the relay had it.
    may_repeat = troubles.any(
      ((relay, pause)) => relay is :stalled | :dropping or pause is :restart | :clock_set_back
    )
    expect may_repeat or Set.of(heard).size == heard.size
  })
}

test "whatever else fails, each email arrives, in order" with scenarios {
  set_time_limit(5m)
  play(() => {
    (swap, cy) = (unconfirmed_swap(), photographer("Cy"))
    since = checkpoint_after_mail()
    set_relay(:down)
    for line in 0..3 { act_out(line, swap, cy) }
    mend_relay()
    simulate(() => wait(10s))
    wait(1h, jumps: 20)
    heard = lines_heard(since)
    expect heard == heard.sorted() and Set.of(heard).size == 3
  })
}
