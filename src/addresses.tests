import test_tabs { BrowserTab, css }
import server/scenarios { becomes_true, checkpoint, kill, start, wait }
import ../share/joining { anyone_may_join }
import ./helpers/accounts { disable, enable, joined, signed_in }
import ./helpers/emails { mail_about }
import ./helpers/swaps {
  Swap, ask_as, move_house, photographer, swap_at, swap_between, unconfirmed_swap,
}
import ./lab
import ./main { play }
import ./people
import ./rolls
import ./seconds

test "a photographer saves an address, which is theirs alone" with scenarios, test_tabs {
  play(() => {
    tab = joined("ann").open_tab("/kit")
    tab.type("Postal address", "1 Quay Street")
    tab.click("Save address")
    expect tab.is_visible("Your address has been saved.")
    tab.reload()
    expect tab.value("Postal address") == "1 Quay Street"
    expect joined("bo").send(Server.addresses.mine()) == ""
  })
}

test "the address form warns that a stranger will see it" with scenarios, test_tabs {
  play(() => {
    (tab, warning) = (joined("ann").open_tab("/kit"), css("form .warning"))
    expect tab.has_text(warning, "Anyone can join") == anyone_may_join
    expect tab.has_text(warning, "stranger")
    expect tab.has_text(warning, "a work address or a post office box")
  })
}

// ## Changing an address that a partner has been shown

const news = "your partner's address has changed, so check it before you post the roll."

fn first_page(swap: Swap) -> BrowserTab { swap.first.open_tab("/rolls/{swap.id}") }

fn warns(tab: BrowserTab, place: Literal = "main") -> Bool {
  tab.has_text(css(place), "address has changed")
}

test "each first who has yet to post is told of a new address, until they do or its owner leaves"
    with scenarios, test_tabs {
  play(() => {
    anns = swap_at(:with_first)
    (bo, als) = (anns.second, swap_between(photographer("Al"), anns.second, :with_first))
    seen_by_lab = (anns.lab.send(Server.rolls.one(anns.id)), anns.lab.send(Server.lab.desk()))
    expect mail_about([], () => move_house(bo, "1 Bo Street")) == []
    expect not warns(first_page(anns))

    since = checkpoint()
    expect mail_about(["Ann", "Al"], () => move_house(bo, "9 New Road"))
      == ["Ann: Roll 1: {news}", "Al: Roll 2: {news}"]
    expect since.places_reached("9 New Road") == [] and since.places_reached("1 Bo Street") == []

    kill()
    start([])
    expect seen_by_lab
      == (anns.lab.send(Server.rolls.one(anns.id)), anns.lab.send(Server.lab.desk()))
    ann = first_page(anns)
    expect warns(ann) and ann.texts(css("address")) == ["9 New Road"]
    ann.click("Mark as sent")
    expect warns(ann, "dialog") and ann.texts(css("dialog address")) == ["9 New Road"]
    ann.click("Confirm")
    expect ann.is_visible("In the post to Bo") and not warns(ann)

    expect mail_about(["Ann", "Al"], () => move_house(bo, "2 Mill Lane")) == ["Al: Roll 2: {news}"]
    als.step_out()
    al = first_page(als)
    expect not warns(al)
    expect ask_as(photographer("Cy"), :second) == als.id
    expect becomes_true(15s, () => al.texts(css("address")) == ["1 Cy Street"])
    al.click("Mark as sent")
    expect not warns(al) and not warns(al, "dialog")
  })
}

test "a first isn't told of an address that changed before its owner confirmed"
    with scenarios, test_tabs {
  play(() => {
    swap = unconfirmed_swap()
    before = swap.first.send(Server.rolls.one(swap.id))
    expect mail_about([], () => move_house(swap.second, "9 New Road")) == []
    expect swap.first.send(Server.rolls.one(swap.id)) == before

    swap.second.send(Server.seconds.confirm(swap.id, 1))
    ann = first_page(swap)
    expect ann.texts(css("address")) == ["9 New Road"] and not warns(ann)
  })
}

test "the warning reaches a dialog that's already open" with scenarios, test_tabs {
  play(() => {
    swap = swap_at(:with_first)
    ann = first_page(swap)
    ann.click("Mark as sent")
    move_house(swap.second, "9 New Road")
    expect becomes_true(15s, () => warns(ann, "dialog"))
  })
}

test "a first who was disabled when an address changed is warned on their page, and isn't emailed"
    with scenarios, test_tabs {
  play(() => {
    swap = swap_at(:with_first)
    mail = mail_about([], () => {
      disable(swap.lab, "Ann")
      move_house(swap.second, "9 New Road")
      wait(20s)  // so that an email's turn comes while she's disabled
      enable(swap.lab, "Ann")
    })

    expect mail == []
    ann = signed_in("Ann").open_tab("/rolls/{swap.id}")
    expect ann.texts(css("address")) == ["9 New Road"]
    expect ann.has_text(css(".next-step"), "Bo's address has changed.")
  })
}

test "the warning stays while the second is disabled, though their address is withheld"
    with scenarios, test_tabs {
  play(() => {
    swap = swap_at(:with_first)
    move_house(swap.second, "9 New Road")
    disable(swap.lab, "Bo")
    ann = first_page(swap)
    expect ann.count(css("address")) == 0 and not ann.received_text().contains("9 New Road")
    expect ann.has_text(css(".next-step"), "Bo is unavailable, so don't post the roll.")
    expect ann.has_text(css(".next-step"), "Bo's address has changed.")
  })
}

type Home = old_home | new_home | third_home
type Event = nothing | confirm | replace | disable | enable | post | call_off | restart

// A disabled second is signed out, and so can do nothing.
fn has_disabled_second(swap: Swap) -> Bool {
  name = swap.first.send(Server.rolls.one(swap.id)).summary.second?.name
  swap.lab.send(Server.people.list()).any(it => it.is_disabled and it.name == name)
}

// Makes it happen, if the roll is ready for that.
fn let_happen(edit swap: Swap, event: Event) {
  roll = swap.first.send(Server.rolls.one(swap.id)).summary
  name = roll.second?.name else panic("whoever leaves is replaced")
  if roll.stage is not :with_first { return }
  match event {
    :confirm if not roll.is_confirmed and not has_disabled_second(swap) =>
      swap.second.send(Server.seconds.confirm(swap.id, swap.partner_number))
    :replace if swap.partner_number < 3 => {
      next = photographer("{name}o")
      _ = ask_as(next, :second)
      swap.release_as(swap.lab)
      swap = swap.taken_over_by(next)
    }
    :disable => disable(swap.lab, name)
    :enable => {
      enable(swap.lab, name)
      swap.second = signed_in(name)
    }
    :post if roll.is_confirmed => swap.move_on_from(:with_first)
    :call_off => swap.move_as(swap.first, :with_first, :call_off, "It's jammed.")
    :restart => {
      kill()
      start([])
    }
    else => {}
  }
}

// This goes by what Ann's page has shown her, and not by the rules for who may see an address.
test "a first is told just when a label that they could have written goes out of date" (
  starts_confirmed: Bool,
  steps: [(Home?, Event); 6],
) with scenarios, test_tabs {
  set_time_limit(5m)
  play(() => {
    var swap = if starts_confirmed { swap_at(:with_first) } else { unconfirmed_swap() }
    var is_out_of_date = false
    ann = first_page(swap)
    for (home, event) in steps {
      before = swap.first.send(Server.rolls.one(swap.id))
      if home is some(place) and not has_disabled_second(swap) {
        is_news = before.send_to is some(label) and label.address != place.name
        mail = mail_about(["Ann"], () => move_house(swap.second, place.name))
        expect mail.size == if is_news { 1 } else { 0 }
        expect is_news or swap.first.send(Server.rolls.one(swap.id)) == before
        is_out_of_date = is_out_of_date or is_news
      }

      let_happen(edit swap, event)
      roll = swap.first.send(Server.rolls.one(swap.id)).summary
      if roll.stage is not :with_first or roll.partner_number != before.summary.partner_number {
        is_out_of_date = false
      }

      ann.reload()
      expect warns(ann) == is_out_of_date
      if ann.is_visible("Mark as sent") {
        ann.click("Mark as sent")
        expect warns(ann, "dialog") == is_out_of_date
        ann.click("Cancel")
      }

      expect not swap.lab.send(Server.rolls.one(swap.id)).has_address_changed
    }
  })
}
