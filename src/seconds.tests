import calls { Edit }
import test_tabs { css }
import server/scenarios { becomes_true, checkpoint, last_as_reply, move_clock }
import ../share/stages { Move }
import ../share/turns { Turn }
import ./addresses
import ./helpers/accounts { disable, enable, invited, signed_in }
import ./helpers/emails { mail_about }
import ./helpers/frames { new_note, notes_seen_by }
import ./helpers/pages { search_for }
import ./helpers/races { is_accepted, race }
import ./helpers/swaps {
  ask_as, olympus, photographer, swap_at, swap_between, swap_with_sam, unconfirmed_swap,
}
import ./main { play }
import ./queue
import ./rolls

with scenarios

// ## Confirming

test "a second who is taken from the queue is asked to confirm, and then the first is told" {
  play(() => {
    (ann, bo) = (photographer("Ann"), photographer("Bo"))
    _ = ask_as(bo, :second)
    expect mail_about(["Ann", "Bo"], () => { _ = ask_as(ann, :first) })
      == ["Bo: Roll 1: we've found you a partner, so please confirm that you're still in."]

    confirming = Server.seconds.confirm(ann.send(Server.rolls.mine())[0].id, 1)
    expect mail_about(["Ann", "Bo"], () => bo.send(confirming))
      == ["Ann: Roll 1: your partner has confirmed, so you can post it."]
    expect bo.send(confirming) fails e and e.kind is :forbidden
  })
}

test "until the second confirms, their address is withheld and the roll can't be sent"
    with test_tabs {
  play(() => {
    swap = unconfirmed_swap()
    (ann, bo) = (swap.first.open_tab("/rolls/{swap.id}"), swap.second.open_tab("/"))
    expect ann.has_text(css(".next-step"), "Bo has yet to confirm")
    expect not ann.received_text().contains("1 Bo Street") and not ann.is_visible("Mark as sent")
    expect swap.move_on_from(:with_first) fails e and e.message.contains("has confirmed")
    for other in [swap.first, swap.lab] {
      expect other.send(Server.seconds.confirm(swap.id, 1)) fails e and e.kind is :forbidden
    }

    expect bo.texts(css(".badge.primary")) == ["Confirm that you're still in"]
    bo.visit("/rolls/{swap.id}")
    expect bo.has_text(css(".next-step"), "Are you still in?")
    bo.click("I'm still in")
    expect bo.is_visible("Ann is shooting") and not bo.is_visible("I'm still in")
    expect becomes_true(15s, () => ann.texts(css("address")) == ["1 Bo Street"])
    swap.move_on_from(:with_first)
  })
}

test "a second who is paired on asking needn't confirm" {
  play(() => {
    swap = swap_at(:with_first)
    expect swap.first.send(Server.rolls.one(swap.id)).send_to?.address == "1 Bo Street"
    expect not swap.second.send(Server.rolls.one(swap.id)).may_confirm
  })
}

test "a roll isn't sent to a disabled second who never confirmed" with test_tabs {
  play(() => {
    swap = unconfirmed_swap()
    disable(swap.lab, "Bo")
    ann = swap.first.open_tab("/rolls/{swap.id}")
    expect ann.has_text(css(".next-step"), "Bo is unavailable")
    expect not ann.screen().contains("as sent")
    expect swap.move_on_from(:with_first) fails e and e.kind is :forbidden
  })
}

// ## Stepping out

test "a second steps out with a reason, and is then like anyone else" with test_tabs {
  play(() => {
    swap = swap_at(:with_first)
    bo = swap.second.open_tab("/rolls/{swap.id}")
    bo.click("Step out")
    bo.type("Reason", " ")
    bo.click("Confirm")
    expect bo.has_text(css("dialog"), "Say why")
    bo.type("Reason", "Moving house")
    expect mail_about(["Ann", "Bo"], () => bo.click("Confirm"))
      == ["Ann: Roll 1: your partner has left, so don't post it."]
    expect bo.address() == "/" and bo.count(css(".roll-card")) == 0
    expect bo.is_visible("Start a swap")
    expect swap.second.send(Server.rolls.one(swap.id)) fails e and e.kind is :not_found
    expect swap.step_out() fails e and e.kind is :not_found
    _ = swap.second.send(Server.addresses.change(Edit.of("1 Bo Street", "")))

    ann = swap.first.open_tab("/rolls/{swap.id}")
    expect ann.texts(css(".history span")) == ["Ann and Bo were paired", "Bo stepped out"]
    expect ann.texts(css(".history q")) == ["Moving house"]
  })
}

test "only the second steps out, and only before the roll is posted" {
  play(() => {
    swap = swap_at(:with_first)
    for other in [swap.first, swap.lab] {
      expect other.send(Server.seconds.step_out(swap.id, 1, "Why not?")) fails e
        and e.kind is :forbidden
    }

    swap.move_on_from(:with_first)
    expect swap.step_out() fails e and e.kind is :forbidden
  })
}

test "staff who go second can step out, and can still call the roll off" with test_tabs {
  play(() => {
    swap = swap_with_sam(:staff, :second, :with_first)
    sam = swap.second.open_tab("/rolls/{swap.id}")
    expect sam.texts(css(".moves button")) == ["Call it off", "Step out"]
    swap.move_as(swap.second, :with_first, :call_off, "It's fogged.")
    expect swap.step_out() fails e and e.kind is :forbidden
  })
}

test "a roll that needs a partner says so, and can be worked on and called off, but not sent"
    with test_tabs {
  play(() => {
    swap = swap_between(photographer("Ann"), photographer("Bo", olympus), :with_first)
    swap.step_out()
    swap.load(3200)
    _ = swap.first.send(new_note(swap, 1, "herons"))
    expect ask_as(swap.first, :first) is none
    vacant = swap.without_second()
    expect vacant.move_on_from(:with_first) fails e and e.kind is :forbidden

    ann = swap.first.open_tab("/")
    expect ann.texts(css(".roll-card h2, .roll-card .badge")) == ["Roll 1", "Needs a partner"]
    ann.visit("/rolls/{swap.id}")
    expect ann.is_visible("Needs a partner") and not ann.received_text().contains("1 Bo Street")
    expect ann.texts(css(".moves button")) == ["Call it off"]

    move_clock(24h * 14)
    desk = signed_in("admin").open_tab("/lab")
    expect search_for(desk, each("Needs a partner", "Stalled")) == ["Roll 1"]
    vacant.move_as(signed_in("Ann"), :with_first, :call_off, "I give up.")
    desk.reload()
    expect search_for(desk, "Needs a partner") == []
    expect notes_seen_by(signed_in("Ann"), swap) == ["1: herons/"]
  })
}

test "stepping out counts toward the three a week, whatever becomes of the roll" {
  play(() => {
    bo = photographer("Bo")
    for name in ["Ann", "Cy", "Di"] {
      swap = swap_between(photographer(name), bo, :with_first)
      swap.step_out()
      swap.without_second().move_as(swap.first, :with_first, :call_off, "Never mind.")
    }

    expect ask_as(bo, :second) fails e and e.message.contains("3 rolls in a week")
    move_clock(24h * 7)
    expect ask_as(signed_in("Bo"), :second) is none
  })
}

test "a roll isn't sent or called off from a page that showed a partner who has left" {
  play(() => {
    swap = swap_at(:with_first)
    swap.step_out()
    for move in [Move.send_on, Move.call_off] {
      expect swap.move_as(swap.first, :with_first, move, "Now.") fails e
        and e.message.starts_with("Your partner has changed")
    }

    expect swap.move_as(swap.lab, :with_first, :call_off, "Now.") fails e
      and e.message.starts_with("This roll's partner has changed")
  })
}

test "if the first posts the roll as the second steps out, just one of them succeeds" {
  play(() => {
    swap = swap_at(:with_first)
    replies = race([
      swap.first.new_call(swap.moving(:with_first, :send_on)),
      swap.second.new_call(Server.seconds.step_out(swap.id, 1, "Moving house")),
    ])

    won = replies.map(is_accepted)
    roll = swap.first.send(Server.rolls.one(swap.id)).summary
    expect won == [roll.stage is :to_second, roll.second is none] and won[0] != won[1]
  })
}

// ## Releasing

test "the first can release a second who is still unconfirmed after seven days" with test_tabs {
  play(() => {
    swap = unconfirmed_swap()
    move_clock(24h * 7 - 1m)
    ann = signed_in("Ann")
    expect swap.release_as(ann) fails e and e.message.contains("after seven days")
    tab = ann.open_tab("/rolls/{swap.id}")
    expect tab.has_text(css(".next-step"), "From Mar 8, 2027, 9:00")
    expect not tab.is_visible("Release the second")

    move_clock(1m)
    tab.reload()
    tab.click("Release the second")
    tab.click("Confirm")
    expect tab.has_text(css("dialog"), "Say why")
    tab.type("Reason", "No reply")
    since = checkpoint()
    expect mail_about(["Ann", "Bo"], () => tab.click("Confirm"))
      == ["Bo: Roll 1: you've been released, and are no longer on it."]
    expect last_as_reply(since.outgoing_calls("MAIL")).body.lines()[2] == "https://app.example/"
    expect tab.texts(css(".history span, .history q"))
      == ["Ann and Bo were paired", "Ann released Bo", "No reply"]
    expect signed_in("Bo").send(Server.queue.mine()) is none
  })
}

test "the first can only release a confirmed second while they're disabled" {
  play(() => {
    swap = swap_at(:with_first)
    move_clock(24h * 8)
    (ann, lab) = (signed_in("Ann"), signed_in("admin"))
    disable(lab, "Bo")
    enable(lab, "Bo")
    expect swap.release_as(ann) fails e and e.kind is :forbidden
    disable(lab, "Bo")
    expect mail_about([], () => swap.release_as(ann)) == []
  })
}

test "staff release a second at any time before posting, unless they're on the roll" {
  turn = each(Turn.first, Turn.second)
  play(() => {
    swap = swap_between(photographer("Di"), photographer("Bo"), :with_first)
    kim = invited("kim", :staff).0
    expect swap.release_as(photographer("Cy")) fails e and e.kind is :not_found
    expect mail_about(["Di", "Bo"], () => swap.release_as(kim)) == [
      "Di: Roll 1: your partner has left, so don't post it.",
      "Bo: Roll 1: you've been released, and are no longer on it.",
    ]
    vacant = swap.without_second()
    expect vacant.release_as(kim) fails e and e.kind is :forbidden
    vacant.move_as(kim, :with_first, :call_off, "That's that.")

    own = swap_with_sam(:staff, turn, :with_first)
    for person in [own.first, own.second] {
      expect own.release_as(person) fails e and e.kind is :forbidden
    }

    own.move_on_from(:with_first)
    expect own.release_as(kim) fails e and e.kind is :forbidden
  })
}

test "being released doesn't count toward the three a week" {
  play(() => {
    cy = photographer("Cy")
    for name in ["Ann", "Bo", "Di"] {
      swap = swap_between(photographer(name), cy, :with_first)
      swap.release_as(swap.lab)
    }

    expect ask_as(cy, :second) is none
  })
}
