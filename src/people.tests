import test_tabs { css }
import server/scenarios { anonymous, becomes_true, checkpoint, kill, start }
import ../share/stages { Move, Stage }
import ./account
import ./helpers/accounts { disable, enable, invited, joined, mailed_code, signed_in }
import ./helpers/emails { checkpoint_after_mail, mail_about }
import ./helpers/swaps { ask_as, photographer, swap_at }
import ./main { play }
import ./people
import ./reset
import ./rolls

test "an admin invites someone as staff, demotes them, and disables them"
    with scenarios, test_tabs {
  play(() => {
    (office, since) = (signed_in("admin").open_tab("/account"), checkpoint())
    office.click("People")
    office.type("Their name", "ann")
    office.type("Their email", "ann@example.com")
    office.type("Their role", "staff")
    office.click("Invite")
    anonymous().send(Server.reset.set_password(mailed_code("ann", since), "a-password"))

    ann = signed_in("ann")
    expect ann.send(Server.people.list()).size == 2
    office.click("Make ann@example.com member")
    expect ann.send(Server.people.list()) fails e and e.kind is :forbidden
    office.click("Disable ann@example.com")
    expect ann.send(Server.people.list()) fails e and e.kind is :signed_out
  })
}

test "staff can't give a role, or change their equals or an admin" with scenarios {
  play(() => {
    ((ann, _), _) = (invited("ann", :staff), invited("bo", :staff))
    inviting = Server.people.invite("cy", "cy@example.com", :staff)
    expect ann.send(inviting) fails e and e.kind is :forbidden
    for person in ann.send(Server.people.list()) {
      expect ann.send(Server.people.set_disabled(person.id, true)) fails e and e.kind is :forbidden
    }
  })
}

test "an admin can disable another, even the first, but not themselves" with scenarios {
  play(() => {
    ((ann, _), first) = (invited("ann", :admin), signed_in("admin"))
    disable(ann, "admin")
    expect first.send(Server.people.list()) fails e and e.kind is :signed_out
    expect disable(ann, "ann") fails e and e.kind is :forbidden
  })
}

test "an admin deletes an invitation, which frees its address" with scenarios, test_tabs {
  play(() => {
    admin = signed_in("admin")
    admin.send(Server.people.invite("Zed", "Zed@example.com", :member))
    office = admin.open_tab("/people")
    expect office.texts(css(".list small")) == ["admin", "member, invited"]

    office.click("Delete Zed@example.com")
    expect office.count(css(".list li")) == 1 and not office.screen().contains("Zed")
    expect joined("Zed").send(Server.account.my_name()) == "Zed"
  })
}

// ## A disabled partner

const unavailable = "your partner is unavailable, so don't post it."

test "nobody is told to post a roll to a disabled account" with scenarios, test_tabs {
  play(() => {
    swap = swap_at(:with_first)
    since = checkpoint_after_mail()
    mail = mail_about(["Ann"], () => {
      for _ in 0..2 { disable(swap.lab, "Bo") }
    })

    expect mail == ["Ann: Roll 1: {unavailable}"]
    tab = swap.first.open_tab("/rolls/{swap.id}")
    expect not tab.received_text().contains("1 Bo Street")
    expect tab.has_text(css(".next-step"), "Bo is unavailable, so don't post the roll.")
    expect not tab.screen().contains("Load a fresh roll") and not tab.is_visible("Send it to")
    expect tab.texts(css(".moves button")) == ["Mark as sent", "Call it off", "Release the second"]

    later = mail_about([], () => {
      enable(swap.lab, "Bo")
      expect becomes_true(15s, () => tab.texts(css("address")) == ["1 Bo Street"])
    })

    expect tab.screen().contains("Load a fresh roll") and not tab.screen().contains("unavailable")
    expect later == [] and since.outgoing_calls("MAIL").size == 1
    expect since.places_reached("1 Bo Street").is_empty()
  })
}

test "someone whose partner is disabled can still mark the roll sent, or call it off"
    with scenarios {
  move = each(Move.send_on, Move.call_off)
  play(() => {
    swap = swap_at(:with_first)
    reading = Server.rolls.one(swap.id)
    disable(swap.lab, "Bo")
    kill()
    start([])
    expect swap.first.send(reading).must_not_post and swap.first.send(reading).send_to is none
    swap.move_as(swap.first, :with_first, move, "That's that.")
    expect not swap.first.send(reading).must_not_post
  })
}

test "disabling someone warns everyone who has yet to post to them, and nobody else"
    with scenarios {
  stage = each(Stage.with_first, Stage.to_second, Stage.with_second)
  play(() => {
    swap = swap_at(stage)
    (cy, di) = (photographer("Cy"), photographer("Di"))
    _ = (
      ask_as(cy, :first),
      ask_as(swap.second, :second),
      ask_as(swap.second, :first),
      ask_as(di, :second),
    )
    anns: List<Text> = if stage is :with_first { ["Ann: Roll 1: {unavailable}"] } else { [] }
    expect mail_about(["Ann", "Cy", "Di"], () => disable(swap.lab, "Bo"))
      == anns + ["Cy: Roll 2: {unavailable}"]

    warned = [swap.first, cy, di].map(person => {
      person.send(Server.rolls.one(person.send(Server.rolls.mine())[0].id)).must_not_post
    })

    expect warned == [stage is :with_first, true, false]
  })
}
