import test_tabs { BrowserTab, css }
import server/scenarios { TestClient, becomes_true, checkpoint, kill, start }
import ../share/joining { anyone_may_join }
import ./account { joined }
import ./journey { Swap, swap_at, swap_between }
import ./lab
import ./main { play }
import ./queue { ask_as, photographer }
import ./roll_mail { mail_about }
import ./rolls
import ./seconds { unconfirmed_swap }

test "a photographer saves an address, which is theirs alone" with scenarios, test_tabs {
  play(() => {
    tab = joined("ann").open_tab("/kit")
    tab.type("Postal address", "1 Quay Street")
    tab.click("Save address")
    expect tab.is_visible("Your address has been saved.")
    tab.reload()
    expect tab.value("Postal address") == "1 Quay Street"
    expect joined("bo").send(Server.addresses.mine()) == ""
  })
}

test "the address form warns that a stranger will see it" with scenarios, test_tabs {
  play(() => {
    (tab, warning) = (joined("ann").open_tab("/kit"), css("form .warning"))
    expect tab.has_text(warning, "Anyone can join") == anyone_may_join
    expect tab.has_text(warning, "stranger")
    expect tab.has_text(warning, "a work address or a post office box")
  })
}

// ## Changing an address that a partner has been shown

const news = "your partner's address has changed, so check it before you post the roll."

pub fn move_house(person: TestClient, address: Address) {
  _ = person.send(Server.addresses.change(Edit.of(person.send(Server.addresses.mine()), address)))
}

fn first_page(swap: Swap) -> BrowserTab { swap.ann.open_tab("/rolls/{swap.id}") }

fn warns(tab: BrowserTab, place: Literal = "main") -> Bool {
  tab.has_text(css(place), "address has changed")
}

test "each first who has yet to post is told of a new address, until they do or its owner leaves"
    with scenarios, test_tabs {
  play(() => {
    anns = swap_at(:with_first)
    (bo, als) = (anns.bo, swap_between(photographer("Al"), anns.bo, :with_first))
    seen_by_lab = (anns.lab.send(Server.rolls.one(anns.id)), anns.lab.send(Server.lab.desk()))
    expect mail_about([], () => move_house(bo, "1 Bo Street")) == []
    expect not warns(first_page(anns))

    since = checkpoint()
    expect mail_about(["Ann", "Al"], () => move_house(bo, "9 New Road"))
      == ["Ann: Roll 1: {news}", "Al: Roll 2: {news}"]
    expect since.places_reached("9 New Road") == [] and since.places_reached("1 Bo Street") == []

    kill()
    start([])
    expect seen_by_lab
      == (anns.lab.send(Server.rolls.one(anns.id)), anns.lab.send(Server.lab.desk()))
    ann = first_page(anns)
    expect warns(ann) and ann.texts(css("address")) == ["9 New Road"]
    ann.click("Mark as sent")
    expect warns(ann, "dialog") and ann.texts(css("dialog address")) == ["9 New Road"]
    ann.click("Confirm")
    expect ann.is_visible("In the post to Bo") and not warns(ann)

    expect mail_about(["Ann", "Al"], () => move_house(bo, "2 Mill Lane")) == ["Al: Roll 2: {news}"]
    als.step_out()
    al = first_page(als)
    expect not warns(al)
    expect ask_as(photographer("Cy"), :second) == als.id
    expect becomes_true(15s, () => al.texts(css("address")) == ["1 Cy Street"])
    al.click("Mark as sent")
    expect not warns(al) and not warns(al, "dialog")
  })
}

test "a first isn't told of an address that changed before its owner confirmed"
    with scenarios, test_tabs {
  play(() => {
    swap = unconfirmed_swap()
    before = swap.ann.send(Server.rolls.one(swap.id))
    expect mail_about([], () => move_house(swap.bo, "9 New Road")) == []
    expect swap.ann.send(Server.rolls.one(swap.id)) == before

    swap.bo.send(Server.seconds.confirm(swap.id, 1))
    ann = first_page(swap)
    expect ann.texts(css("address")) == ["9 New Road"] and not warns(ann)
  })
}

test "the warning reaches a dialog that's already open" with scenarios, test_tabs {
  play(() => {
    swap = swap_at(:with_first)
    ann = first_page(swap)
    ann.click("Mark as sent")
    move_house(swap.bo, "9 New Road")
    expect becomes_true(15s, () => warns(ann, "dialog"))
  })
}
