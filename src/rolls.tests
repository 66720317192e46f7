import test_tabs { css }
import server/scenarios { becomes_true, wait }
import ./account { joined }
import ./cameras { holga, olympus }
import ./journey { swap_at }
import ./main { play }
import ./queue { ask_as, photographer }

with scenarios

test "a newcomer is sent to list a camera" with test_tabs {
  play(() => {
    tab = joined("ann").open_tab("/")
    tab.click("List a camera")
    expect tab.address() == "/kit"
  })
}

test "someone waits with the cameras that they ticked, and sees their roll appear" with test_tabs {
  play(() => {
    ann = photographer("Ann", holga)
    _ = ann.send(Server.cameras.add(olympus))
    tab = ann.open_tab("/")
    tab.click("Find me a partner")
    tab.click("Leave the queue")
    tab.click("Go second")
    tab.click("Holga 120N")
    tab.click("Find me a partner")
    expect tab.is_visible("Go second")
      and tab.texts(css("aside li small")) == ["35mm film · ISO 50–200"]

    _ = ask_as(photographer("Bo"), :either)
    expect becomes_true(15s, () => tab.is_visible("Roll 1 with Bo"))
    expect tab.is_visible("Bo is shooting") and tab.is_visible("Start a swap")
    expect tab.has_text(css(".roll-card"), "35mm film · ISO 200")
  })
}

test "both photographers follow the roll to the lab" with test_tabs {
  play(() => {
    swap = swap_at(:with_first)
    (ann, bo) = (swap.ann.open_tab("/"), swap.bo.open_tab("/"))
    var seen = List<Text>()
    for stage in Stage.all[..6] {
      stop = ann.texts(css(".track [aria-current]")).join("")
      badges = ann.texts(css(".badge")) + bo.texts(css(".badge"))
      seen.push("{ann.count(css(".reached"))} {stop}: {badges.join(" / ")}")
      if not stage.is_finished() { swap.move_on_from(stage) }
      wait(15s)
    }

    expect seen == [
      "1 Ann: Your turn to shoot / Ann is shooting",
      "2 Post: In the post to Bo / In the post to you",
      "3 Bo: Bo is shooting / Your turn to shoot",
      "4 Post: In the post to the lab / In the post to the lab",
      "5 Lab: At the lab / At the lab",
      "0 : Developed / Developed",  // A finished roll's card has no track.
    ]
  })
}
