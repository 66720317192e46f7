import test_tabs { css }
import server/scenarios { becomes_true, kill, start }
import ../share/stages { Stage }
import ./helpers/accounts { joined }
import ./helpers/frames { new_note, notes_seen_by }
import ./helpers/swaps { swap_at }
import ./main { play }

with scenarios

test "each sees only their own notes until development, and the lab sees none" {
  play(() => {
    swap = swap_at(:with_second)
    _ = swap.first.send(new_note(swap, 1, "Gulls"))
    _ = swap.second.send(new_note(swap, 1, "Neon"))
    _ = swap.second.send(new_note(swap, 36, "Ferns"))
    for stage in [Stage.with_second, :to_lab, :at_lab] {
      expect notes_seen_by(swap.first, swap) == ["1: Gulls/"]
      expect notes_seen_by(swap.second, swap) == ["1: /Neon", "36: /Ferns"]
      swap.move_on_from(stage)
    }

    kill()
    start([])
    expect notes_seen_by(swap.first, swap) == ["1: Gulls/Neon", "36: /Ferns"]
    expect notes_seen_by(swap.second, swap) == ["1: Gulls/Neon", "36: /Ferns"]
    expect notes_seen_by(swap.lab, swap).is_empty()
    expect notes_seen_by(joined("cy"), swap) fails e and e.kind is :not_found
  })
}

test "calling a roll off reveals nothing" {
  play(() => {
    swap = swap_at(:with_second)
    _ = swap.first.send(new_note(swap, 1, "Gulls"))
    swap.move_as(swap.second, :with_second, :call_off, "I only wanted a look.")
    expect notes_seen_by(swap.second, swap).is_empty()
    expect notes_seen_by(swap.first, swap) == ["1: Gulls/"]
  })
}

test "a note needs a real frame, on a roll that has reached its author and isn't finished" {
  play(() => {
    swap = swap_at(:to_second)
    expect swap.second.send(new_note(swap, 1, "Neon")) fails e and e.message.contains("reached you")
    expect swap.lab.send(new_note(swap, 1, "Dust")) fails e and e.kind is :forbidden
    for number in [-1, 0, 37] {
      expect swap.first.send(new_note(swap, number, "Gulls")) fails e
        and e.message.contains("1 to 36")
    }

    swap.move_along(from: :to_second, to: :developed)
    expect swap.first.send(new_note(swap, 1, "I meant that")) fails e
      and e.message.contains("finished")
  })
}

// ## Through the page

test "a photographer writes notes frame after frame, and erases one" with test_tabs {
  play(() => {
    swap = swap_at(:with_second)
    tab = swap.second.open_tab("/rolls/{swap.id}")
    tab.click("Frame 35")
    tab.type("What did you shoot?", "Neon")
    tab.click("Save and wind on")
    expect tab.value("What did you shoot?") == "" and not tab.is_visible("Save and wind on")
    expect tab.is_focused("What did you shoot?")
    tab.type("What did you shoot?", "Ferns")
    tab.click("Save")
    expect tab.texts(css(".noted span")) == ["▸ 35", "Neon", "▸ 36", "Ferns"]
    expect tab.has_text(css("main"), "2 of 36 frames noted.")

    tab.click("Frame 35")
    tab.type("What did you shoot?", " ")
    tab.click("Save")
    expect tab.texts(css(".noted span")) == ["▸ 36", "Ferns"]
  })
}

test "a note from one device doesn't overwrite one from another" {
  play(() => {
    swap = swap_at(:with_first)
    _ = swap.first.send(new_note(swap, 1, "Gulls"))
    expect swap.first.send(new_note(swap, 1, "Terns")) fails e and e.code == "changed_elsewhere"
  })
}

test "the notes appear side by side as the lab marks the roll developed" with test_tabs {
  play(() => {
    swap = swap_at(:at_lab)
    for (number, text) in [(2, "Gulls"), (10, "Rain")] {
      _ = swap.first.send(new_note(swap, number, text))
    }

    for (number, text) in [(2, "Neon"), (3, "Ferns")] {
      _ = swap.second.send(new_note(swap, number, text))
    }

    tab = swap.second.open_tab("/rolls/{swap.id}")
    expect not tab.screen().contains("Gulls")

    swap.move_on_from(:at_lab)
    expect becomes_true(15s, () => tab.is_visible("You both wrote about 1 of the 36 frames."))
    expect tab.texts(css(".pairs .edge-print")) == ["▸ 2", "▸ 3", "▸ 10"]
    expect tab.texts(css(".note.first > *")) == ["Ann", "Gulls", "Ann", "No note", "Ann", "Rain"]
    expect tab.texts(css(".note.second > *")) == ["Bo", "Neon", "Bo", "Ferns", "Bo", "No note"]
  })
}

test "a stray click beside the dialog doesn't lose a note" with test_tabs {
  play(() => {
    swap = swap_at(:with_first)
    tab = swap.first.open_tab("/rolls/{swap.id}")
    tab.click("Frame 3")
    tab.type("What did you shoot?", "Neon in the rain")
    tab.point_at(css("dialog"), -40.0, -40.0)
    tab.pointer_down()
    tab.pointer_up()
    expect tab.count(css("dialog textarea")) == 1
    expect tab.value(css("dialog textarea")) == "Neon in the rain"
  })
}
