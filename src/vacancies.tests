import tasks
import test_tabs { css }
import server/scenarios { TestClient, becomes_true, checkpoint, kill, move_clock, start }
import ../share/film { Camera }
import ./helpers/accounts { disable, enable, invited, signed_in }
import ./helpers/emails { mail_about }
import ./helpers/frames { new_note, new_scan, notes_seen_by }
import ./helpers/pages { search_for }
import ./helpers/swaps {
  Swap, ask_as, equipped, holga, olympus, pentax, photographer, stages_before, swap_at,
  swap_between, with_third_second,
}
import ./lab
import ./main { play }
import ./rolls
import ./seconds

with scenarios

const please_confirm = "we've found you a partner, so please confirm that you're still in."

fn queued(name: Str, camera: Camera = pentax) -> TestClient {
  person = photographer(name, camera)
  expect ask_as(person, :second) is none
  person
}

fn queue_of(swap: Swap) -> List<Text> {
  swap.lab.send(Server.lab.desk()).queue.map(row => copy row.name)
}

// Each roll's second, in the order of the rolls' numbers.
fn seconds_of(swap: Swap) -> List<Text> {
  swap.lab.send(Server.lab.desk()).rolls.map(row => copy row.second)
}

test "a roll takes the first in the queue who fits, and keeps its film and notes" with test_tabs {
  play(() => {
    swap = swap_at(:with_first)
    swap.load(100)
    _ = swap.first.send(new_note(swap, 1, "herons"))
    _ = (queued("Cy", Camera { ..pentax, slowest: 400, fastest: 800 }), queued("Di", holga))
    (ed, _) = (queued("Ed", olympus), queued("Flo"))
    since = checkpoint()
    expect mail_about(["Ann", "Ed"], () => swap.step_out("Moving house")) == [
      "Ann: Roll 1: your partner has left, and we've found you a new one, who has yet to confirm.",
      "Ed: Roll 1: {please_confirm}",
    ]
    expect since.places_reached("Moving house").is_empty()
    expect queue_of(swap) == ["Cy", "Di", "Flo"]

    tab = swap.first.open_tab("/rolls/{swap.id}")
    expect tab.texts(css("h1")) == ["Roll 1"] and tab.has_text(css(".film-facts"), "ISO 100")
    expect tab.texts(css(".history span"))
      == ["Ann and Bo were paired", "Bo stepped out", "Ed joined"]
    expect tab.count(css("address")) == 0
    expect tab.has_text(css(".advice"), "Carry on with the same roll, which will now go to Ed.")

    with_ed = swap.taken_over_by(ed)
    expect with_ed.move_on_from(:with_first) fails e and e.kind is :forbidden
    ed.send(Server.seconds.confirm(swap.id, 2))
    with_ed.move_along(from: :with_first, to: :developed)
    swap.lab.send(new_scan(swap.id, "1.gif"))
    expect notes_seen_by(ed, swap) == ["1: herons/"]
      and ed.get("/scans/{swap.id}/1").status() == 200
    expect notes_seen_by(swap.second, swap) fails e and e.kind is :not_found
    expect swap.second.get("/scans/{swap.id}/1").status() == 404
  })
}

test "someone who asks gets the roll that has waited longest, ahead of anyone in the queue"
    with test_tabs {
  play(() => {
    one = swap_at(:with_first)
    two = swap_between(photographer("Cy"), photographer("Hal"), :with_first)
    _ = ask_as(photographer("Di"), :first)
    two.step_out()
    one.step_out()
    expect search_for(one.lab.open_tab("/lab"), "Needs a partner") == ["Roll 2", "Roll 1"]

    ed = photographer("Ed")
    expect mail_about(["Cy"], () => { _ = ask_as(ed, :either) })
      == ["Cy: Roll 2: we've found you a new partner."]
    expect two.first.send(Server.rolls.one(two.id)).send_to?.address == "1 Ed Street"
    expect ask_as(photographer("Flo"), :either) == one.id
    _ = ask_as(photographer("Gus"), :either)
    expect seconds_of(one) == ["Flo", "Ed", "Gus"] and queue_of(one) == []
  })
}

test "changing the film finds a partner at once, but never one who left, or the first themselves" {
  play(() => {
    swap = swap_at(:with_first)
    swap.load(100)
    swap.step_out()
    expect ask_as(swap.second, :second) is none
    _ = queued("Cy", Camera { ..pentax, slowest: 200, fastest: 800 })
    expect ask_as(swap.first, :second) is none

    expect mail_about(["Cy"], () => swap.load(400)) == ["Cy: Roll 1: {please_confirm}"]
    expect seconds_of(swap) == ["Cy"] and queue_of(swap) == ["Bo", "Ann"]
    expect swap.first.send(Server.rolls.one(swap.id)).shared_speeds == [200, 400, 800]
    expect swap.load(100) fails e and e.field == "speed"
  })
}

// The page may or may not have heard of the change by the time that Ann confirms.
test "a roll is only sent from a page that showed its present partner" with test_tabs {
  has_heard = each(false, true)
  play(() => {
    (swap, cy) = (swap_at(:with_first), photographer("Cy"))
    ann = swap.first.open_tab("/rolls/{swap.id}")
    ann.click("Mark as sent")
    ann.set_network(if has_heard { :offline } else { :late_request(2s) })
    if not has_heard { ann.click("Confirm") }
    swap.step_out()
    expect ask_as(cy, :second) == swap.id
    ann.set_network(:ok)
    expect becomes_true(40s, () => ann.texts(css("address")) == ["1 Cy Street"])
    if has_heard { ann.click("Confirm") }
    expect becomes_true(10s, () => ann.has_text(css("body"), "Your partner has changed"))
    expect swap.first.send(Server.rolls.one(swap.id)).summary.stage is :with_first

    if ann.is_visible("Cancel") { ann.click("Cancel") }
    ann.click("Mark as sent")
    expect ann.has_text(css("dialog .warning"), "Your partner is now Cy.")
    ann.click("Confirm")
    expect ann.is_visible("In the post to Cy")
  })
}

test "the lab can't release a new partner from a page that showed the old one" with test_tabs {
  play(() => {
    (swap, _) = (swap_at(:with_first), queued("Cy"))
    office = swap.lab.open_tab("/rolls/{swap.id}")
    office.click("Release the second")
    office.type("Reason", "Bo phoned")
    swap.step_out()
    expect becomes_true(15s, () => office.screen().contains("Cy joined"))
    office.click("Confirm")
    expect office.has_text(css("dialog"), "This roll's partner has changed")
    expect seconds_of(swap) == ["Cy"]
  })
}

test "a new second's seven days, and their week, run from when they join" {
  play(() => {
    swap = swap_at(:with_first)
    move_clock(24h * 6)
    cy = queued("Cy")
    swap.release_as(signed_in("admin"))
    for name in ["Di", "Ed"] { _ = swap_between(photographer(name), cy, :with_first) }

    move_clock(24h * 7 - 1m)
    expect swap.taken_over_by(cy).release_as(signed_in("Ann")) fails e and e.kind is :forbidden
    expect ask_as(signed_in("Cy"), :first) fails e and e.message.contains("3 rolls in a week")
    move_clock(1m)
    swap.taken_over_by(cy).release_as(signed_in("Ann"))
  })
}

test "a roll with three seconds counts once, and staff who left it can develop it but not read it"
    with test_tabs {
  play(() => {
    swap = swap_at(:with_first)
    _ = swap.first.send(new_note(swap, 1, "herons"))
    swap.release_as(swap.lab)
    with_sam = swap.taken_over_by(equipped(invited("sam", :staff).0, "sam"))
    _ = ask_as(with_sam.second, :second)
    with_sam.step_out("Too busy")
    with_cy = with_sam.taken_over_by(photographer("Cy"))
    _ = ask_as(with_cy.second, :second)

    for name in ["Di", "Ed"] {
      _ = swap_between(swap.first, photographer(name), :with_first)
    }

    expect ask_as(swap.first, :first) fails e and e.message.contains("3 rolls in a week")

    by_sam = Swap { ..with_cy, lab: with_sam.second }
    for stage in stages_before(:developed) {
      by_sam.move_on_from(stage)
      expect notes_seen_by(with_sam.second, swap).is_empty()
    }

    expect notes_seen_by(with_cy.second, swap) == ["1: herons/"]
    expect with_cy.second.open_tab("/rolls/{swap.id}").texts(css(".history span, .history q"))[..8]
      == [
        "Ann and Bo were paired",
        "Admin released Bo",
        "No reply",
        "sam joined",
        "sam stepped out",
        "Too busy",
        "Cy joined",
        "Ann posted it on",
      ]
  })
}

test "if three people ask as a second steps out, just one of them gets the roll" {
  play(() => {
    swap = swap_at(:with_first)
    askers = ["Cy", "Di", "Ed"].map(name => photographer(name))
    _ = simulate(only: [], () => tasks.map_index(4, i => {
      if i == 3 { swap.step_out() } else { _ = ask_as(askers[i], :second) }
    }))

    expect (seconds_of(swap) + queue_of(swap)).sorted() == ["Cy", "Di", "Ed"]
  })
}

// ## A disabled first

test "a roll is passed over until its first is enabled, unless it's called off meanwhile" {
  is_called_off = each(false, true)
  play(() => {
    swap = swap_at(:with_first)
    swap.step_out()
    disable(swap.lab, "Ann")
    _ = queued("Cy")
    kill()
    start([])
    if is_called_off {
      swap.without_second().move_as(swap.lab, :with_first, :call_off, "She's gone.")
    }

    mail = mail_about(["Ann", "Cy"], () => enable(swap.lab, "Ann"))
    if is_called_off {
      expect mail == [] and seconds_of(swap) == ["Nobody"] and queue_of(swap) == ["Cy"]
    } else {
      expect mail == ["Ann: Roll 1: we've found you a new partner.", "Cy: Roll 1: {please_confirm}"]
      expect seconds_of(swap) == ["Cy"] and queue_of(swap) == []
    }
  })
}

test "enabling a first fills the rolls that have waited longest, and sends them one email" {
  play(() => {
    ann = photographer("Ann")
    swaps = ["Bo", "Cy", "Di"].map(name => swap_between(ann, photographer(name), :with_first))
    disable(swaps[0].lab, "Ann")
    _ = (queued("Ed"), queued("Flo"))
    for i in [2, 0, 1] { swaps[i].step_out() }

    expect mail_about(["Ann", "Ed", "Flo"], () => enable(swaps[0].lab, "Ann")) == [
      "Ann: Rolls 3, 1: we've found you new partners.",
      "Ed: Roll 3: {please_confirm}",
      "Flo: Roll 1: {please_confirm}",
    ]
    expect seconds_of(swaps[0]) == ["Flo", "Needs a partner", "Ed"]
  })
}

// ## A roll that three seconds have left

const no_partner = "your partner has left, and no partner is coming, so call it off."

test "once three seconds have left a roll, pairing carries on without it" with test_tabs {
  play(() => {
    swap = swap_at(:with_first)
    _ = swap.first.send(new_note(swap, 1, "herons"))
    expect ask_as(photographer("Eve"), :first) is none
    with_di = with_third_second(swap)
    mail = mail_about(["Ann"], () => with_di.step_out())
    expect ask_as(photographer("Fay"), :second) != swap.id
    expect mail == ["Ann: Roll 1: {no_partner}"]

    desk = swap.lab.open_tab("/lab")
    cells = desk.texts(css("tbody td"))
    expect cells[..3] == ["Roll 2", "Eve", "Fay"]
    expect cells[6..9] == ["Roll 1", "Ann", "No partner is coming, so call it off"]
    expect search_for(desk, "Needs a partner") == []
    expect search_for(desk, "No partner is coming") == ["Roll 1"]

    expect swap.first.open_tab("/").texts(css(".roll-card .badge")) == ["No partner is coming"]
    (ann, office) = (swap.first.open_tab("/rolls/{swap.id}"), swap.lab.open_tab("/rolls/{swap.id}"))
    for tab in [ann, office] {
      expect tab.has_text(css(".next-step"), "so no partner is coming. Call it off.")
      expect tab.texts(css(".moves button")) == ["Call it off"]
      expect not tab.screen().lower_ascii().contains("needs a partner")
    }

    expect ann.texts(css(".noted span")) == ["▸ 1", "herons"]
    ann.click("Call it off")
    ann.type("Reason", "I give up.")
    ann.click("Confirm")
    expect ann.is_visible("Called off") and not ann.screen().contains("partner is coming")
    expect seconds_of(swap) == ["Nobody", "Fay"]
      and notes_seen_by(swap.first, swap) == ["1: herons/"]
  })
}

test "nothing gives a fourth second from the queue to a roll" {
  is_released = each(false, true)
  play(() => {
    (swap, _) = (with_third_second(swap_at(:with_first)), queued("Fay"))
    mail = mail_about(["Ann", "Di"], () => {
      if is_released { swap.release_as(swap.lab) } else { swap.step_out() }
    })

    expect queue_of(swap) == ["Fay"] and mail[0] == "Ann: Roll 1: {no_partner}"
    later = mail_about([], () => {
      swap.load(100)
      disable(swap.lab, "Ann")
      enable(swap.lab, "Ann")
      kill()
      start([])
    })

    expect later == [] and queue_of(swap) == ["Fay"]

    (ann, vacant) = (signed_in("Ann"), swap.without_second())
    details = ann.send(Server.rolls.one(swap.id))
    expect details.film.speed == 100 and details.confirmation_deadline is none
    for person in [ann, swap.lab] {
      expect vacant.release_as(person) fails e and e.message.starts_with("Only the second")
    }
  })
}

test "a first who releases a disabled third second is told on their page, and nobody is emailed"
    with test_tabs {
  play(() => {
    swap = with_third_second(swap_at(:with_first))
    disable(swap.lab, "Di")
    expect mail_about([], () => swap.release_as(swap.first)) == []
    ann = swap.first.open_tab("/rolls/{swap.id}")
    expect ann.is_visible("This roll has lost 3 partners, so no partner is coming. Call it off.")
    expect ann.texts(css(".moves button")) == ["Call it off"]
  })
}

test "a third second who stays is sent the roll, and it's developed as usual" {
  play(() => {
    swap = with_third_second(swap_at(:with_first))
    expect swap.first.send(Server.rolls.one(swap.id)).send_to?.address == "1 Di Street"
    swap.move_along(from: :with_first, to: :developed)
    expect swap.second.send(Server.rolls.one(swap.id)).summary.stage is :developed
  })
}

test "a dialog only promises a new partner if the roll can have one" with test_tabs {
  is_third = each(false, true)
  play(() => {
    swap = swap_at(:with_first)
    second = if is_third { with_third_second(swap).second } else { swap.second }
    for (person, opener) in [(second, "Step out"), (swap.lab, "Release the second")] {
      tab = person.open_tab("/rolls/{swap.id}")
      tab.click(opener)
      expect tab.has_text(css("dialog"), "look for a new partner") == not is_third
      expect tab.has_text(css("dialog"), "won't get another") == is_third
    }
  })
}
