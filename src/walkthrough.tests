// The example in README.md, press for press. Change them together.
import test_tabs { BrowserTab, css, open_tab }
import server/scenarios { becomes_true }
import ./helpers/accounts { join_by_form, sign_in_by_form }
import ./helpers/pages { confirm_move }
import ./main { play }

fn join_with_camera(name: Literal, camera: Str) -> BrowserTab {
  tab = open_tab("/", browser: name)
  join_by_form(tab, name)
  tab.click("Kit")
  tab.click("Add a camera")
  tab.type("Make and model", camera)
  tab.click("Add to my kit")
  tab
}

fn ask_to(tab: BrowserTab, turn: Str) {
  tab.click("Rolls")
  tab.click(turn)
  tab.click("Find me a partner")
}

fn open_roll(tab: BrowserTab, title: Str) {
  expect becomes_true(15s, () => tab.is_visible(title))
  tab.click(css(".roll-card"))
}

fn note_first_frame(tab: BrowserTab, note: Str) {
  tab.click("Frame 1")
  tab.type("What did you shoot?", note)
  tab.click("Save")
}

test "a newcomer can follow the README from joining to development" with scenarios, test_tabs {
  play(() => {
    ann = join_with_camera("Ann", "Pentax K1000")
    ask_to(ann, "Go first")
    expect ann.is_visible("You're in the queue")

    bo = join_with_camera("Bo", "Nikon FM2")
    bo.type("Postal address", "1 Quay Street")
    bo.click("Save address")
    ask_to(bo, "Go second")
    open_roll(bo, "Roll 1 with Ann")

    open_roll(ann, "Roll 1 with Bo")
    expect ann.is_visible("35mm · ISO 400 · 36 frames")
    expect ann.texts(css("address")) == ["1 Quay Street"]
    note_first_frame(ann, "Gulls over the harbor")
    confirm_move(ann, "Mark as sent")

    confirm_move(bo, "It's arrived")
    note_first_frame(bo, "Neon in the rain")
    confirm_move(bo, "Mark as sent")
    expect not bo.screen().contains("Gulls over the harbor")

    lab = open_tab("/", browser: "lab")
    sign_in_by_form(lab, "admin", "a-password")
    lab.click("Lab desk")
    lab.click("Roll 1")
    confirm_move(lab, "Check it in")
    expect lab.is_visible("Add scans")
    confirm_move(lab, "Mark developed")

    for tab in [ann, bo] {
      expect becomes_true(15s, () => tab.is_visible("What you both saw"))
      expect tab.texts(css(".note > *"))
        == ["Ann", "Gulls over the harbor", "Bo", "Neon in the rain"]
    }

    expect not lab.screen().contains("Gulls") and not lab.screen().contains("Neon")
  })
}
