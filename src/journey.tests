import test_tabs { css }
import server/scenarios { checkpoint, kill, start }
import ../share/turns { Turn }
import ./helpers/accounts { invited, joined }
import ./helpers/emails { mail_about }
import ./helpers/frames { new_note, new_scan, notes_seen_by, scan_version }
import ./helpers/races { is_accepted, race }
import ./helpers/swaps { stages_through, swap_at, swap_with_sam }
import ./main { play }
import ./roles { Role }
import ./rolls
import ./scans

with scenarios

// This is worked out by hand from NOTES.md.
table allowed_at(stage: Stage) -> Str {
  :with_first  => "ann send_on, ann call_off, lab call_off"
  :to_second   => "bo receive, lab check_in, lab call_off"
  :with_second => "bo send_on, bo call_off, lab check_in, lab call_off"
  :to_lab      => "lab check_in, lab call_off"
  :at_lab      => "lab develop, lab call_off"
  else         => ""
}

test "at each stage, the server refuses every move that isn't that person's to make" {
  play(() => {
    swap = swap_at(:with_first)
    people = [("ann", swap.first), ("bo", swap.second), ("lab", swap.lab), ("cy", joined("cy"))]
    for stage in stages_through(:developed) {
      for (name, person) in people {
        for move in Move.all.filter(it => not allowed_at(stage).contains("{name} {it.name}")) {
          expect swap.move_as(person, stage, move, "Why not?") fails e
            and if name == "cy" { e.kind is :not_found } else { e.kind is :forbidden }
        }
      }

      if not stage.is_finished() { swap.move_on_from(stage) }
    }
  })
}

test "calling a roll off takes a reason, and is final" {
  play(() => {
    swap = swap_at(:with_first)
    expect swap.move_as(swap.first, :with_first, :call_off, " ") fails e
      and e.message.contains("Say why")
    swap.move_as(swap.first, :with_first, :call_off, "My shutter has jammed.")
    expect swap.move_on_from(:with_first) fails e and e.message == "This roll has been called off."
  })
}

test "a second who tries to call off an unposted roll is told to step out" {
  play(() => {
    swap = swap_at(:with_first)
    why = "Only the first photographer or the lab can call this roll off. You can step out."
    expect swap.move_as(swap.second, :with_first, :call_off, "Sorry.") fails e and e.message == why
  })
}

test "the lab can't write off a roll that has arrived since its screen was drawn" {
  play(() => {
    swap = swap_at(:with_second)
    expect swap.move_as(swap.lab, :to_second, :call_off, "Lost.") fails e
      and e.code == "changed_elsewhere"
  })
}

test "if one posts the roll as the lab calls it off, just one of them succeeds" {
  play(() => {
    swap = swap_at(:with_first)
    replies = race([
      swap.first.new_call(swap.moving(:with_first, :send_on, "Now.")),
      swap.lab.new_call(swap.moving(:with_first, :call_off, "Now.")),
    ])

    expect replies.count(is_accepted) == 1
  })
}

test "a move survives a restart, and its retry isn't refused" {
  play(() => {
    swap = swap_at(:with_first)
    same_call = swap.first.with_header("idempotency-key", "posting")
    swap.move_as(same_call, :with_first, :send_on)
    kill()
    start([])
    swap.move_as(same_call, :with_first, :send_on)
    swap.move_on_from(:to_second)
  })
}

// ## Staff who are shooting the roll

test "staff need a colleague to check in, scan and develop their own roll" {
  (role, turn) = (each(Role.staff, Role.admin), each(Turn.second, Turn.first))
  play(() => {
    swap = swap_with_sam(role, turn, :to_lab)
    (sam, ann) = (swap.taking(turn), swap.taking(if turn is :first { :second } else { :first }))
    (kim, id) = (invited("kim", :staff).0, swap.id)
    _ = (ann.send(new_note(swap, 1, "herons")), sam.send(new_note(swap, 1, "neon")))
    expect swap.move_as(sam, :to_lab, :check_in) fails e and e.message.contains("colleague")

    swap.move_as(kim, :to_lab, :check_in)
    kim.send(new_scan(id, "1.gif"))
    changes = [new_scan(id, "2.gif"), Server.scans.remove(id, 1, scan_version(kim, id, 1))]
    expect scan_version(sam, id, 1) == "" and sam.get("/scans/{id}/1").status() == 404
    for change in changes {
      expect sam.send(change) fails e and e.message.contains("colleague")
    }

    expect swap.move_as(sam, :at_lab, :develop) fails e and e.message.contains("colleague")
    expect notes_seen_by(sam, swap) == [if turn is :first { "1: neon/" } else { "1: /neon" }]

    swap.move_as(kim, :at_lab, :develop)
    for person in [sam, ann] {
      expect person.get("/scans/{id}/1").status() == 200
      expect notes_seen_by(person, swap)
        == [if turn is :first { "1: neon/herons" } else { "1: herons/neon" }]
    }

    expect notes_seen_by(kim, swap).is_empty()
    for change in changes { expect sam.send(change) fails e and e.kind is :forbidden }
  })
}

test "the page tells staff that their own roll needs a colleague, and lets them call it off"
    with test_tabs {
  stage = each(Stage.to_lab, Stage.at_lab)
  play(() => {
    swap = swap_with_sam(:staff, :second, stage)
    (sam, office) =
      (swap.second.open_tab("/rolls/{swap.id}"), swap.lab.open_tab("/rolls/{swap.id}"))
    expect sam.has_text(css(".next-step"), "a colleague has to")
    expect not office.has_text(css(".next-step"), "a colleague has to")
    expect sam.texts(css(".moves button")) == ["Call it off"] and not sam.is_visible("Add scans")

    sam.click("Call it off")
    sam.type("Reason", "I fogged it.")
    sam.click("Confirm")
    expect sam.is_visible("sam called it off")
  })
}

// ## A roll that reaches the lab without being marked sent

test "the lab checks in a roll whose second photographer has gone quiet, if it says why" {
  stage = each(Stage.with_second, Stage.to_second)
  play(() => {
    swap = swap_at(stage)
    _ = swap.first.send(new_note(swap, 1, "herons"))
    since = checkpoint()
    mail = mail_about(["Ann", "Bo"], () => {
      expect swap.move_as(swap.lab, stage, :check_in, " ") fails e and e.field == "message"
      swap.move_as(swap.lab, stage, :check_in, "Came in today's post")
    })

    news = "Roll 1: the lab has checked it in, though it wasn't marked sent to them."
    expect mail == ["Ann: {news}", "Bo: {news}"]
    expect since.places_reached("today's post").is_empty()

    events = swap.second.send(Server.rolls.one(swap.id)).events
    arrival = if stage is :with_second { "with_second Bo, " } else { "" }
    expect events[1..].map(it => "{it.stage.name} {it.name}").join(", ")
      == "to_second Ann, {arrival}at_lab Admin"
    expect events.last()?.message == "Came in today's post"

    for move in [Move.receive, Move.send_on] {
      expect swap.move_as(swap.second, :at_lab, move) fails e and e.kind is :forbidden
    }

    _ = (swap.first.send(new_note(swap, 2, "rain")), swap.second.send(new_note(swap, 1, "neon")))
    swap.move_on_from(:at_lab)
    expect notes_seen_by(swap.second, swap) == ["1: herons/neon", "2: rain/"]
  })
}

test "the page warns the lab, and then shows no step that nobody took" with test_tabs {
  stage = each(Stage.with_second, Stage.to_second)
  play(() => {
    swap = swap_at(stage)
    office = swap.lab.open_tab("/rolls/{swap.id}")
    office.click("Check it in")
    expect office.has_text(css("dialog .warning"), "Bo hasn't marked this roll as sent to the lab.")
    office.click("Confirm")
    expect office.has_text(css("dialog"), "Say why")
    office.type("Reason", "Came in today's post")
    office.click("Confirm")

    has_arrived = stage is :with_second
    ann = swap.first.open_tab("/rolls/{swap.id}")
    arrival = if has_arrived { "It reached Bo, " } else { "" }
    expect ann.texts(css(".history span")).join(", ")
      == "Ann and Bo were paired, Ann posted it on, {arrival}Admin checked it in at the lab"
    expect ann.texts(css(".history q")) == ["Came in today's post"]
    for path in ["/rolls/{swap.id}", "/"] {
      ann.visit(path)
      expect ann.texts(css(".reached .label")).join(" ")
        == if has_arrived { "Ann Post Bo Lab" } else { "Ann Post Lab" }
      expect ann.texts(css(".track small"))
        == List.filled(if has_arrived { 1 } else { 2 }, "Not marked")
    }
  })
}

test "if the lab checks a roll in as its holder marks it sent, the history has just the one that won" {
  play(() => {
    swap = swap_at(:with_second)
    replies = race([
      swap.second.new_call(swap.moving(:with_second, :send_on, "Now.")),
      swap.lab.new_call(swap.moving(:with_second, :check_in, "Now.")),
    ])

    expect replies.count(is_accepted) == 1
    events = swap.first.send(Server.rolls.one(swap.id)).events
    expect events[3..].map(it => "{it.stage.name} {it.name}")
      == [if is_accepted(replies[0]) { "to_lab Bo" } else { "at_lab Admin" }]
  })
}
