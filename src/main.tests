// Scenes run the real main on a simulated network, disk and clock.
import calls { Edit }
import test_tabs { BrowserTab, css }
import server/scenarios { TestClient, becomes_true }
import ../share/film { Camera }
import ../share/stages { Move }
import ./addresses
import ./cameras
import ./helpers/accounts { joined, signed_in }
import ./helpers/frames { drop_scans, new_note, new_scan }
import ./helpers/swaps {
  Swap, ask_as, move_house, pentax, swap_at, swap_between, with_third_second,
}
import ./loading { Film }
import ./rolls

// Starts the server, with an admin and a simulated mail relay, and runs a scene.
pub fn play(scene: fn()) {
  settings: [Str] = [
    "ADMIN_EMAIL=admin@example.com",
    "ADMIN_PASSWORD=a-password",
    "SMTP={scenarios.mail_relay_address("smtp")}",
    "MAIL_FROM=app@example.com",
    "SITE_URL=https://app.example",
  ]

  scenarios.run(main, settings: settings, scene)
}

// ## What holds on every screen

// Returns a tab with this dialog open. Add each new dialog that has a form.
fn open_form(opener: Str) -> BrowserTab {
  is_for_lab = opener is "Check it in" | "Release the second" | "Correct the number of frames"
  swap = swap_at(match opener {
    "Check it in" => :to_second
    "Correct the number of frames" => :at_lab
    else => :with_first
  })

  person = if is_for_lab {
    swap.lab
  } else if opener == "Step out" {
    swap.second
  } else {
    swap.first
  }

  is_in_kit = opener is "Add a camera" | "Edit Pentax K1000"
  tab = person.open_tab(if is_in_kit { "/kit" } else { "/rolls/{swap.id}" })
  tab.click(opener)
  tab
}

// Escape, a click outside and a phone's Back button all reach a dialog as the same event.
test "a dialog asks before it drops what was typed, and otherwise just closes"
    with scenarios, test_tabs {
  (opener, field) = each(
    ("Add a camera", "Make and model"),
    ("Edit Pentax K1000", "Make and model"),
    ("Say what you loaded", "Film stock"),
    ("Frame 3", "What did you shoot?"),
    ("Mark as sent", "Message (optional)"),
    ("Call it off", "Reason"),
    ("Check it in", "Reason"),
    ("Step out", "Reason"),
    ("Release the second", "Reason"),
    ("Correct the number of frames", "Frames"),
  )
  play(() => {
    tab = open_form(opener)
    tab.press("escape")
    expect tab.count(css("dialog")) == 0

    tab.click(opener)
    tab.type(field, "Hard to write twice")
    tab.press("escape")
    expect tab.is_visible("Discard what you typed?")
    tab.click("Keep editing")
    expect tab.value(field) == "Hard to write twice"

    tab.press("escape")
    tab.click("Discard it")
    expect tab.count(css("dialog")) == 0 and not tab.screen().contains("Hard to write twice")
  })
}

fn one_word(size: Size) -> Text { "w".repeat(size) }

fn wordy_photographer(initial: Str) -> TestClient {
  person = joined(initial + one_word(50))
  _ = person.send(Server.cameras.add(Camera { ..pentax, name: one_word(60) }))
  _ = person.send(Server.addresses.change(Edit.of("", one_word(300))))
  person
}

// Adds `place` to `too_wide` if the page, or the dialog that's open, needs scrolling sideways.
fn check_width(tab: BrowserTab, place: Str, edit too_wide: List<Text>) {
  box = if tab.count(css("dialog")) > 0 { "dialog" } else { "html" }
  if tab.overflows_horizontally(css(box)) { too_wide.push(place) }
}

test "no text that people type is too wide for a phone" with scenarios, test_tabs {
  set_time_limit(3m)
  ending = each(Move.develop, Move.call_off)
  play(() => {
    (ann, bo) = (wordy_photographer("a"), wordy_photographer("b"))
    _ = ask_as(ann, :first)
    id = ask_as(bo, :second) else panic("they suit each other")
    swap = Swap { first: ann, second: bo, lab: signed_in("admin"), id }
    film = ann.send(Server.rolls.one(id)).film
    _ = ann.send(Server.loading.change(id, Edit.of(film, Film { ..film, stock: one_word(60) })))
    _ = ann.send(new_note(swap, 1, one_word(500)))
    _ = ask_as(bo, :either)

    var too_wide = List<Text>()
    (tab, office) = (ann.open_tab("/"), swap.lab.open_tab("/"))
    tab.resize(390, 800)
    office.resize(390, 800)
    for path in ["/lab", "/lab?show=queue", "/people"] {
      office.visit(path)
      check_width(office, path, edit too_wide)
    }

    for (place, path) in [("home", "/"), ("a new roll", "/rolls/{id}"), ("the kit", "/kit")] {
      tab.visit(path)
      check_width(tab, place, edit too_wide)
    }

    tab.click("Remove {one_word(60)}")
    check_width(tab, "removing a camera", edit too_wide)

    swap.move_as(ann, :with_first, :send_on, one_word(500))
    office.visit("/rolls/{id}")
    office.click("Check it in")
    check_width(office, "checking in early", edit too_wide)
    swap.move_along(from: :to_second, to: :at_lab)
    swap.lab.send(new_scan(id, "1.gif"))
    office.visit("/rolls/{id}")
    drop_scans(office, ["{one_word(200)}.gif"])
    expect becomes_true(15s, () => office.has_text(css(".uploads"), "wasn't added"))
    check_width(office, "a refused scan", edit too_wide)
    office.click("Correct the number of frames")
    check_width(office, "correcting the frames", edit too_wide)
    swap.move_as(swap.lab, :at_lab, ending, one_word(500))
    tab.visit("/rolls/{id}")
    check_width(tab, "a finished roll", edit too_wide)
    tab.click(if ending is :develop { "Enlarge frame 1" } else { "Frame 1" })
    check_width(tab, "one of its frames", edit too_wide)
    expect too_wide == []
  })
}

test "a change of partner is no wider than a phone" with scenarios, test_tabs {
  set_time_limit(3m)
  play(() => {
    swap = swap_between(wordy_photographer("a"), wordy_photographer("b"), :with_first)
    _ = ask_as(wordy_photographer("c"), :second)
    var too_wide = List<Text>()
    for (person, opener) in [(swap.second, "Step out"), (swap.lab, "Release the second")] {
      tab = person.open_tab("/rolls/{swap.id}")
      tab.resize(390, 800)
      tab.click(opener)
      check_width(tab, opener, edit too_wide)
    }

    swap.step_out(one_word(500))
    tab = swap.first.open_tab("/rolls/{swap.id}")
    tab.resize(390, 800)
    check_width(tab, "an unconfirmed partner", edit too_wide)
    expect too_wide == []
  })
}

test "a changed address, and a roll with no partner coming, are no wider than a phone"
    with scenarios, test_tabs {
  set_time_limit(3m)
  play(() => {
    swap = swap_between(wordy_photographer("a"), wordy_photographer("b"), :with_first)
    move_house(swap.second, "m".repeat(300))
    var too_wide = List<Text>()
    tab = swap.first.open_tab("/rolls/{swap.id}")
    tab.resize(390, 800)
    check_width(tab, "a changed address", edit too_wide)
    tab.click("Mark as sent")
    check_width(tab, "sending to it", edit too_wide)

    with_third_second(swap).step_out()
    for (person, path) in [
      (swap.first, "/"),
      (swap.first, "/rolls/{swap.id}"),
      (swap.lab, "/lab"),
    ] {
      page = person.open_tab(path)
      page.resize(390, 800)
      check_width(page, path, edit too_wide)
    }

    expect too_wide == []
  })
}
