import test_tabs { BrowserTab, css }
import server/scenarios { move_clock, wait }
import ./helpers/accounts { joined, signed_in }
import ./helpers/pages { search_for }
import ./helpers/swaps { ask_as, holga, photographer, swap_at }
import ./main { play }
import ./rolls

with scenarios

fn open_desk() -> BrowserTab { signed_in("admin").open_tab("/lab") }

// To develop, on the way, stalled and waiting.
fn figures() -> Text {
  tab = open_desk()
  shown = tab.texts(css(".stats dd")).join(" ")
  tab.close()
  shown
}

test "the desk counts what's coming, what's here and what has stalled" with test_tabs {
  set_time_limit(3m)
  play(() => {
    expect figures() == "0 0 0 0"
    swap = swap_at(:to_lab)
    _ = ask_as(swap.first, :first)
    wait(24h * 14 - 1h)
    expect figures() == "0 1 0 1"
    wait(1h)
    expect figures() == "0 1 1 1"
    swap.move_on_from(:to_lab)
    expect figures() == "1 0 0 1"
    swap.move_on_from(:at_lab)
    wait(24h * 14)
    expect figures() == "0 0 0 1"
  })
}

test "the desk lists the rolls, newest first, and the queue in order" with test_tabs {
  play(() => {
    swap = swap_at(:to_lab)
    _ = (ask_as(photographer("Cy", holga), :second), ask_as(photographer("Di", holga), :first))
    _ = (ask_as(swap.second, :either), ask_as(swap.first, :second))
    tab = open_desk()
    cells = tab.texts(css("tbody td"))
    expect cells[..5] == ["Roll 2", "Di", "Cy", "120 · ISO 400", "First exposure"]
    expect cells[6..11] == ["Roll 1", "Ann", "Bo", "35mm · ISO 400", "Posted to the lab"]

    tab.click("Queue")
    waiting = tab.texts(css("tbody td"))
    expect waiting[..3] == ["Bo", "Either turn", "35mm film · ISO 25–3200"]
    expect waiting[4..7] == ["1", "Ann", "Go second"]
  })
}

test "the lab's address is on the second photographer's label" with test_tabs {
  play(() => {
    tab = open_desk()
    tab.click("Add the lab's address.")
    tab.type("Where should finished rolls be sent?", "9 Silver Lane")
    tab.click("Save address")
    swap = swap_at(:with_second)
    expect swap.second.send(Server.rolls.one(swap.id)).send_to?.address == "9 Silver Lane"
    expect swap.first.send(Server.rolls.one(swap.id)).send_to is none
  })
}

test "until the lab gives an address, the label says to hand the roll in" with test_tabs {
  play(() => {
    swap = swap_at(:with_second)
    expect swap.second.open_tab("/rolls/{swap.id}").texts(css(".parcel-label > *"))
      == ["Send it to", "The lab", "Hand it in, or ask the lab for its address."]
  })
}

test "a customer can't use the desk" {
  play(() => {
    ann = joined("ann")
    expect ann.send(Server.lab.desk()) fails e and e.kind is :forbidden
    expect ann.send(Server.lab.change_address(Edit.of("", "My house"))) fails e
      and e.kind is :forbidden
  })
}

test "the lab finds a roll by what's written on the film" with test_tabs {
  play(() => {
    _ = swap_at(:to_lab)
    _ = (ask_as(photographer("Cy", holga), :second), ask_as(photographer("Di", holga), :first))

    // The second roll is on 120 film, so its row has a 1 in it too.
    tab = open_desk()
    expect search_for(tab, "Roll 1") == ["Roll 1"]
    expect search_for(tab, " roll  2") == ["Roll 2"]
    expect search_for(tab, "Roll 4") == [] and not tab.screen().contains("Rolls appear here")
    expect search_for(tab, "Roll") == ["Roll 2", "Roll 1"]
  })
}

// A cell that's drawn by hand isn't searched unless its column says what it shows.
test "whatever a row of the desk says finds that row, apart from times" with test_tabs {
  set_time_limit(3m)
  part = each("All rolls", "Queue")
  play(() => {
    swap = swap_at(:to_lab)
    move_clock(24h * 14)
    _ = (ask_as(photographer("Cy", holga), :second), ask_as(photographer("Di", holga), :first))
    _ = (ask_as(swap.second, :either), ask_as(swap.first, :second))
    tab = open_desk()
    expect tab.texts(css("tbody .warning")) == ["Stalled"]
    tab.click(part)

    var missed = List<Text>()
    for row in ["tbody tr:first-child", "tbody tr:last-child"] {
      _ = search_for(tab, "")
      whole = tab.texts(css(row))
      expect whole.size == 1
      for cell in tab.texts(css("{row} td:not(:has(time)), {row} .badge")) {
        (words, _) = cell.cut_text(", 9:")  // A table searches a date, and not its time of day.
        _ = search_for(tab, words)
        if not tab.texts(css("tbody tr")).has(whole[0]) { missed.push(words) }
      }
    }

    expect missed == []
  })
}
