import test_tabs { css }
import server/scenarios
import ./helpers/frames { new_note }
import ./helpers/swaps { ask_as, holga, olympus, pentax, photographer, swap_at, swap_between }
import ./main { play }
import ./rolls

with scenarios

const usual = Film { stock: "", speed: 400, frames: 36 }

test "the first photographer can load any speed that both cameras take, and no other"
    with test_tabs {
  play(() => {
    _ = ask_as(photographer("Bo", olympus), :second)
    ann = photographer("Ann")
    id = ask_as(ann, :first) else panic("they suit each other")
    too_fast = Server.loading.change(id, Edit.of(Film { ..usual, speed: 200 }, usual))
    expect ann.send(too_fast) fails e and e.message == "One of your two cameras can't take ISO 400."

    tab = ann.open_tab("/rolls/{id}")
    tab.click("Say what you loaded")
    expect ann.send(Server.rolls.one(id)).shared_speeds == [50, 80, 100, 125, 160, 200]
    tab.type("Film stock", "Ilford FP4")
    tab.type("ISO", "125")
    tab.type("Frames", each("0", "73"))
    tab.click("Save")
    expect tab.is_visible("A roll of 35mm has 1 to 72 frames.")
    tab.type("Frames", "24")
    tab.click("Save")
    expect tab.texts(css(".film-facts > *")) == ["Ilford FP4", "35mm · ISO 125 · 24 frames"]
    expect tab.count(css(".contact-sheet li")) == 24
  })
}

test "a new roll's frames, and the advice on winding it back, suit its size" with test_tabs {
  (camera, film, advice) = each(
    (holga, "120 · ISO 400 · 12 frames", "respool it to the start in total darkness"),
    (pentax, "35mm · ISO 400 · 36 frames", "rewind it with the leader left out"),
  )
  play(() => {
    swap = swap_between(photographer("Ann", camera), photographer("Bo", camera), :with_first)
    ann = swap.first.open_tab("/rolls/{swap.id}")
    expect ann.is_visible(film) and ann.has_text(css(".advice"), advice)
  })
}

test "shortening a roll can't lose a note" {
  play(() => {
    swap = swap_at(:with_first)
    _ = swap.first.send(new_note(swap, 25, "Gulls"))
    expect swap.first.send(Server.loading.change(swap.id, Edit.of(usual, Film {
      ..usual,
      frames: 24,
    }))) fails e and e.message.contains("frame 25")

    _ = swap.first.send(Server.loading.change(swap.id, Edit.of(usual, Film {
      ..usual,
      frames: 25,
    })))
  })
}

test "nobody else changes the film, and nobody does once it's posted" {
  play(() => {
    swap = swap_at(:with_first)
    changing = Server.loading.change(swap.id, Edit.of(usual, Film { ..usual, frames: 24 }))
    for person in [swap.second, swap.lab] {
      expect person.send(changing) fails e and e.kind is :forbidden
    }

    swap.move_on_from(:with_first)
    expect swap.first.send(changing) fails e and e.kind is :forbidden
  })
}
