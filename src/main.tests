// Scenes run the real main on a simulated network, disk and clock.
import test_tabs { BrowserTab, css }
import server/scenarios
import ./account { joined }  // so that stet eval has it
import ./journey { swap_at }

// Starts the server and runs a scene. Put any settings that the server needs here, as in "LIMIT=5".
pub fn play(scene: fn()) {
  settings: [Str] = [
    "ADMIN_EMAIL=admin@example.com",
    "ADMIN_PASSWORD=a-password",
    "SMTP={scenarios.mail_relay_address("smtp")}",
    "MAIL_FROM=app@example.com",
    "SITE_URL=https://app.example",
  ]

  scenarios.run(main, settings: settings, scene)
}

// ## What holds on every screen

// Returns Ann's tab with this dialog open. Add each new dialog that has a form.
fn open_form(opener: Str) -> BrowserTab {
  swap = swap_at(:with_first)
  is_in_kit = opener is "Add a camera" | "Edit Pentax K1000"
  tab = swap.ann.open_tab(if is_in_kit { "/kit" } else { "/rolls/{swap.id}" })
  tab.click(opener)
  tab
}

// Escape, a click outside and a phone's Back button all reach a dialog as the same event.
test "a dialog asks before it drops what was typed, and otherwise just closes"
    with scenarios, test_tabs {
  (opener, field) = each(
    ("Add a camera", "Make and model"),
    ("Edit Pentax K1000", "Make and model"),
    ("Say what you loaded", "Film stock"),
    ("Frame 3", "What did you shoot?"),
    ("Mark as sent", "Message (optional)"),
    ("Call it off", "Reason"),
  )
  play(() => {
    tab = open_form(opener)
    tab.press("escape")
    expect tab.count(css("dialog")) == 0

    tab.click(opener)
    tab.type(field, "Hard to write twice")
    tab.press("escape")
    expect tab.is_visible("Discard what you typed?")
    tab.click("Keep editing")
    expect tab.value(field) == "Hard to write twice"

    tab.press("escape")
    tab.click("Discard it")
    expect tab.count(css("dialog")) == 0 and not tab.screen().contains("Hard to write twice")
  })
}
