import test_tabs { css }
import server/scenarios { becomes_true, wait }
import ./cameras
import ./helpers/accounts { joined }
import ./helpers/pages { confirm_move }
import ./helpers/swaps { ask_as, holga, olympus, photographer, stages_through, swap_at }
import ./main { play }
import ./seconds

with scenarios

test "a newcomer is sent to list a camera" with test_tabs {
  play(() => {
    tab = joined("ann").open_tab("/")
    tab.click("List a camera")
    expect tab.address() == "/kit"
  })
}

test "someone waits with the cameras that they ticked, and sees their roll appear" with test_tabs {
  play(() => {
    ann = photographer("Ann", holga)
    _ = ann.send(Server.cameras.add(olympus))
    tab = ann.open_tab("/")
    tab.click("Find me a partner")
    tab.click("Leave the queue")
    tab.click("Go second")
    tab.click("Holga 120N")
    tab.click("Find me a partner")
    expect tab.is_visible("Go second")
      and tab.texts(css("aside li small")) == ["35mm film · ISO 50–200"]

    _ = ask_as(photographer("Bo"), :either)
    expect becomes_true(15s, () => tab.is_visible("Roll 1 with Bo"))
    expect tab.is_visible("Confirm that you're still in")
    ann.send(Server.seconds.confirm(ann.send(Server.rolls.mine())[0].id, 1))
    tab.reload()
    expect tab.is_visible("Bo is shooting") and tab.is_visible("Start a swap")
    expect tab.has_text(css(".roll-card"), "35mm film · ISO 200")
  })
}

test "both photographers follow the roll to the lab" with test_tabs {
  play(() => {
    swap = swap_at(:with_first)
    (ann, bo) = (swap.first.open_tab("/"), swap.second.open_tab("/"))
    var seen = List<Text>()
    for stage in stages_through(:developed) {
      stop = ann.texts(css(".track [aria-current]")).join("")
      badges = ann.texts(css(".badge")) + bo.texts(css(".badge"))
      seen.push("{ann.count(css(".reached"))} {stop}: {badges.join(" / ")}")
      if not stage.is_finished() { swap.move_on_from(stage) }
      wait(15s)
    }

    expect seen == [
      "1 Ann: Your turn to shoot / Ann is shooting",
      "2 Post: In the post to Bo / In the post to you",
      "3 Bo: Bo is shooting / Your turn to shoot",
      "4 Post: In the post to the lab / In the post to the lab",
      "5 Lab: At the lab / At the lab",
      "0 : Developed / Developed",  // A finished roll's card has no track.
    ]
  })
}

test "each holder marks their step on the page, and the journey lists them" with test_tabs {
  play(() => {
    swap = swap_at(:with_first)
    path = "/rolls/{swap.id}"
    (ann, bo, lab) =
      (swap.first.open_tab(path), swap.second.open_tab(path), swap.lab.open_tab(path))
    expect ann.texts(css("address")) == ["1 Bo Street"]
    expect bo.texts(css(".moves button")) == ["Step out"]
    ann.click("Mark as sent")
    ann.type("Message (optional)", "Tracking RM123")
    ann.click("Confirm")
    expect ann.count(css("address")) == 0 and ann.count(css(".moves button")) == 0

    confirm_move(bo, "It's arrived")
    confirm_move(bo, "Mark as sent")
    expect becomes_true(15s, () => lab.is_visible("Bo sent it to the lab"))
    confirm_move(lab, "Check it in")
    confirm_move(lab, "Mark developed")
    expect bo.texts(css(".history q")) == ["Tracking RM123"]
    expect lab.texts(css(".history span")) == [
      "Ann and Bo were paired",
      "Ann posted it on",
      "It reached Bo",
      "Bo sent it to the lab",
      "The lab checked it in",
      "The lab developed it",
    ]
  })
}

test "someone whose roll is called off as they post it is told why" with test_tabs {
  play(() => {
    swap = swap_at(:with_first)
    (ann, lab) = (swap.first.open_tab("/rolls/{swap.id}"), swap.lab.open_tab("/rolls/{swap.id}"))
    ann.set_network(:late_request(2s))
    confirm_move(ann, "Mark as sent")
    lab.click("Call it off")
    lab.type("Reason", "Bo's shutter has jammed.")
    lab.click("Confirm")
    expect becomes_true(10s, () => ann.has_text(css("body"), "This roll has been called off."))
    expect becomes_true(15s, () => ann.is_visible("Bo's shutter has jammed."))
  })
}

test "an address is only shown to the one who has to post to it" {
  play(() => {
    swap = swap_at(:with_first)
    reading = Server.rolls.one(swap.id)
    expect swap.first.send(reading).send_to == some(Parcel { name: "Bo", address: "1 Bo Street" })
    expect swap.second.send(reading).send_to is none and swap.lab.send(reading).send_to is none
    expect joined("cy").send(reading) fails e and e.kind is :not_found
    swap.move_as(swap.first, :with_first, :call_off, "Sorry.")
    expect swap.first.send(reading).send_to is none
  })
}
