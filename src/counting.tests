import calls { Edit, ExportCall }
import test_tabs { BrowserTab, css }
import server/scenarios { TestClient, becomes_true, kill, start, wait }
import ../share/stages { Stage }
import ./helpers/accounts { invited, joined }
import ./helpers/emails { mail_about }
import ./helpers/frames { new_note, new_scan, notes_seen_by, scan_version, scans_seen_by }
import ./helpers/races { is_accepted, race }
import ./helpers/swaps {
  Swap, holga, photographer, stages_before, swap_at, swap_between, swap_with_sam,
}
import ./lab
import ./main { play }
import ./notes
import ./rolls
import ./scans

with scenarios

// From a form that has just been opened.
fn correction(swap: Swap, count: Int) -> ExportCall<()> {
  Server.counting.correct(swap.id, swap.lab.send(Server.rolls.one(swap.id)).corrections, count)
}

// The film and the sheet of frames have to agree.
fn frames_seen_by(person: TestClient, swap: Swap) -> Int {
  frames = person.send(Server.rolls.one(swap.id)).film.frames
  expect person.send(Server.notes.sheet(swap.id)).frames.size == frames
  frames
}

// Ann's, Bo's and the lab's.
fn frames_seen(swap: Swap) -> List<Int> {
  [swap.first, swap.second, swap.lab].map(person => frames_seen_by(person, swap))
}

test "an added frame takes a scan, and adding it isn't news or a move" {
  play(() => {
    swap = swap_at(:at_lab)
    (lab, id) = (swap.lab, swap.id)
    expect lab.send(new_scan(id, "roll1-37.jpg")) fails e and e.message.contains("no frame 37")
    (history, desk) = (lab.send(Server.rolls.one(id)).events, lab.send(Server.lab.desk()))
    wait(1h)
    expect mail_about(["Ann", "Bo"], () => lab.send(correction(swap, 37))) == []
    expect lab.send(Server.rolls.one(id)).events == history and lab.send(Server.lab.desk()) == desk
    expect frames_seen(swap) == [37, 37, 37]

    lab.send(new_scan(id, "roll1-37.jpg"))
    expect lab.send(new_scan(id, "roll1-38.jpg")) fails e and e.message.contains("no frame 38")
    swap.move_on_from(:at_lab)
    for person in [swap.first, swap.second] {
      expect scans_seen_by(person, swap) == [37] and person.get("/scans/{id}/37").status() == 200
    }
  })
}

test "an added frame takes a note, and lasts through a restart" {
  play(() => {
    swap = swap_at(:at_lab)
    swap.lab.send(correction(swap, 38))
    _ = swap.second.send(new_note(swap, 38, "the last of the light"))
    expect swap.second.send(new_note(swap, 39, "dusk")) fails e and e.message.contains("1 to 38")
    kill()
    start([])
    swap.move_on_from(:at_lab)
    expect frames_seen(swap) == [38, 38, 38]
    expect notes_seen_by(swap.first, swap) == ["38: /the last of the light"]
  })
}

test "a developed roll can be corrected, but not to leave a scan past its last frame" {
  play(() => {
    swap = swap_at(:developed)
    (lab, id) = (swap.lab, swap.id)
    lab.send(new_scan(id, "roll1-1.jpg"))
    first_scan = scan_version(lab, id, 1)
    lab.send(correction(swap, 37))
    lab.send(new_scan(id, "roll1-37.jpg"))
    last_scan = scan_version(lab, id, 37)
    expect lab.send(correction(swap, 36)) fails e and e.message.contains("Frame 37 has a scan")
    for person in [swap.first, swap.second] {
      expect scans_seen_by(person, swap) == [1, 37]
      expect [1, 37].map(number => scan_version(person, id, number)) == [first_scan, last_scan]
      expect person.send(new_note(swap, 37, "dusk")) fails e and e.message.contains("finished")
    }

    lab.send(Server.scans.remove(id, 37, last_scan))
    lab.send(correction(swap, 1))
    expect frames_seen(swap) == [1, 1, 1] and scan_version(swap.first, id, 1) == first_scan
  })
}

test "the number runs from 1 to the most that the film's size allows" {
  play(() => {
    swap = swap_at(:at_lab)
    for count in [0, -1, 73, Int.max_value()] {
      expect swap.lab.send(correction(swap, count)) fails e
        and e.message == "A roll of 35mm has 1 to 72 frames."
    }

    expect frames_seen(swap) == [36, 36, 36]
    swap.lab.send(correction(swap, 72))

    wide = swap_between(photographer("Cy", holga), photographer("Di", holga), :at_lab)
    expect wide.lab.send(correction(wide, 17)) fails e
      and e.message == "A roll of 120 has 1 to 16 frames."
    wide.lab.send(correction(wide, 16))
    expect frames_seen(swap) == [72, 72, 72] and frames_seen(wide) == [16, 16, 16]
  })
}

test "only staff who aren't on a roll correct it, while it's at the lab or developed" {
  play(() => {
    (swap, cy) = (swap_with_sam(:admin, :second, :with_first), joined("cy"))
    correcting = correction(swap, 37)
    for stage in stages_before(:developed) {
      expect cy.send(correcting) fails e and e.kind is :not_found
      for person in [swap.first, swap.second] {
        expect person.send(correcting) fails e and e.kind is :forbidden
      }

      if stage is :at_lab { swap.move_as(swap.lab, stage, :call_off, "It's blank.") }

      expect swap.lab.send(correcting) fails e and e.kind is :forbidden
      if stage is not :at_lab { swap.move_on_from(stage) }
    }

    expect frames_seen(swap) == [36, 36, 36]
  })
}

// ## Going down

test "a roll that was really a 24 takes no scan or note past that" {
  play(() => {
    swap = swap_at(:at_lab)
    _ = swap.second.send(new_note(swap, 24, "Ferns"))
    swap.lab.send(correction(swap, 24))
    expect frames_seen(swap) == [24, 24, 24]
    expect swap.lab.send(new_scan(swap.id, "25.gif")) fails e and e.message.contains("1 to 24")
    expect swap.second.send(new_note(swap, 25, "Neon")) fails e and e.message.contains("1 to 24")
  })
}

test "a roll isn't shortened past a note, and only those who may see the note can tell" {
  play(() => {
    swap = swap_at(:at_lab)
    _ = (swap.first.send(new_note(swap, 26, "Gulls")), swap.second.send(new_note(swap, 30, "Neon")))
    swap.lab.send(correction(swap, 24))
    expect frames_seen(swap) == [26, 30, 24]
    expect swap.first.send(new_note(swap, 30, "Rain")) fails e and e.message.contains("1 to 26")
    expect swap.lab.send(new_scan(swap.id, "30.gif")) fails e and e.message.contains("1 to 24")

    _ = swap.second.send(new_note(swap, 28, "Ferns"))
    _ = swap.second.send(Server.notes.write(swap.id, 30, Edit.of("Neon", "")))
    expect frames_seen(swap) == [26, 28, 24]

    swap.move_on_from(:at_lab)
    swap.lab.send(correction(swap, 1))
    expect frames_seen(swap) == [28, 28, 1]
    for person in [swap.first, swap.second] {
      expect notes_seen_by(person, swap) == ["26: Gulls/", "28: /Ferns"]
    }
  })
}

// ## At the same time

test "of two corrections that are sent at once, one is saved and one refused" {
  play(() => {
    (swap, (lee, _)) = (swap_at(:at_lab), invited("lee", :staff))
    rivals = [swap.lab.new_call(correction(swap, 40)), lee.new_call(correction(swap, 38))]
    accepted = race(rivals).map(is_accepted)
    expect accepted[0] != accepted[1]
    expect frames_seen_by(lee, swap) == if accepted[0] { 40 } else { 38 }
  })
}

test "if a scan arrives as its frame is taken away, just one of them succeeds" {
  play(() => {
    (swap, (lee, _)) = (swap_at(:at_lab), invited("lee", :staff))
    rivals = [swap.lab.new_call(correction(swap, 24)), lee.new_call(new_scan(swap.id, "30.gif"))]
    accepted = race(rivals).map(is_accepted)
    expect accepted[0] != accepted[1]
    expect frames_seen_by(lee, swap) == if accepted[0] { 24 } else { 36 }
    expect scans_seen_by(lee, swap).has(30) == accepted[1]
  })
}

// ## Through the page

const opener = "Correct the number of frames"

fn save_count(tab: BrowserTab, typed: Str) {
  tab.type("Frames", typed)
  tab.click("Save")
}

fn film_on(tab: BrowserTab) -> Text { tab.texts(css(".film-facts span")).join("") }

test "the lab corrects the number beside the scans, and the photographers see it" with test_tabs {
  stage = each(Stage.at_lab, Stage.developed)
  play(() => {
    swap = swap_at(stage)
    tabs = [swap.lab, swap.first, swap.second].map(person => person.open_tab("/rolls/{swap.id}"))
    office = tabs[0]
    office.click(opener)
    expect office.value("Frames") == "36"
    for typed in ["0", "-1", "73", "36.5", "", "many", "99999999999999999999", "9007199254740993"] {
      save_count(office, typed)
      expect office.is_visible("A roll of 35mm has 1 to 72 frames.")
    }

    expect frames_seen(swap) == [36, 36, 36]
    save_count(office, "37")
    expect office.count(css("dialog")) == 0
    expect office.has_text(css("main"), "0 of 37 frames scanned.")
    for tab in tabs {
      expect becomes_true(15s, () => film_on(tab) == "35mm · ISO 400 · 37 frames")
      expect not tab.screen().contains("The lab counted")
    }
  })
}

test "the form is only offered to those who may use it" with test_tabs {
  set_time_limit(3m)
  ending = each(Stage.developed, Stage.called_off)
  play(() => {
    swap = swap_with_sam(:admin, :second, :with_first)
    for stage in stages_before(:developed) + [ending] {
      for (person, is_colleague) in [(swap.first, false), (swap.second, false), (swap.lab, true)] {
        tab = person.open_tab("/rolls/{swap.id}")
        expect tab.is_visible(opener) == (is_colleague and stage is :at_lab | :developed)
        tab.close()
      }

      if stage is :at_lab and ending is :called_off {
        swap.lab.send(new_scan(swap.id, "1.gif"))  // so that the lab is still shown the scans
        swap.move_as(swap.lab, stage, :call_off, "It's fogged.")
      } else if stage != ending {
        swap.move_on_from(stage)
      }
    }
  })
}

test "a form that was opened before a colleague's correction is refused" with test_tabs {
  has_caught_up = each(false, true)
  play(() => {
    (swap, (lee, _)) = (swap_at(:at_lab), invited("lee", :staff))
    tab = swap.lab.open_tab("/rolls/{swap.id}")
    tab.click(opener)
    if not has_caught_up { tab.set_network(:offline) }
    lee.send(correction(swap, 38))
    if has_caught_up {
      expect becomes_true(15s, () => film_on(tab).contains("38 frames"))
    }

    tab.set_network(:ok)
    save_count(tab, "40")
    expect tab.has_text(css("dialog"), "A colleague has set the number to 38")
    expect frames_seen(swap) == [38, 38, 38]

    tab.click("Cancel")
    tab.click(opener)
    expect tab.value("Frames") == "38"
    save_count(tab, "40")
    expect frames_seen(swap) == [40, 40, 40]
  })
}

fn correct_by_form(tab: BrowserTab, count: Int) {
  tab.reload()
  tab.click(opener)
  save_count(tab, "{count}")
  expect tab.count(css("dialog")) == 0
}

test "an old form is refused even if the number has been changed back, but not if it never changed"
    with test_tabs {
  play(() => {
    swap = swap_at(:at_lab)
    path = "/rolls/{swap.id}"
    (kim, lee) = (invited("kim", :staff).0.open_tab(path), invited("lee", :staff).0.open_tab(path))
    kim.click(opener)
    for count in [38, 36] { correct_by_form(lee, count) }
    save_count(kim, "40")
    expect frames_seen(swap) == [36, 36, 36]
    expect kim.has_text(css("dialog"), "A colleague has set the number to 36")

    kim.click("Cancel")
    kim.click(opener)
    correct_by_form(lee, 36)
    save_count(kim, "40")
    expect frames_seen(swap) == [40, 40, 40]
  })
}

// There are so few that a number often comes back.
type Count = Int where 36 <= it <= 37

test "a form is refused just when a colleague has changed the number since it was opened" (
  rounds: [([Count?; 3], Count); 4],
) with test_tabs {
  set_time_limit(5m)
  play(() => {
    swap = swap_at(:at_lab)
    (kim, (lee, _)) = (swap.lab.open_tab("/rolls/{swap.id}"), invited("lee", :staff))
    var frames = 36
    for (lees_counts, kims_count) in rounds {
      kim.click(opener)
      var is_old = false
      for drawn in lees_counts {
        count = drawn else continue
        lee.send(correction(swap, count))
        is_old = is_old or count != frames
        frames = count
      }

      save_count(kim, "{kims_count}")
      expect kim.screen().contains("A colleague has set the number") == is_old
      if is_old { kim.click("Cancel") } else { frames = kims_count }
      expect frames_seen_by(swap.lab, swap) == frames
    }
  })
}

test "the page says why a roll is longer than the lab counted" with test_tabs {
  play(() => {
    swap = swap_at(:at_lab)
    _ = swap.second.send(new_note(swap, 30, "Neon"))
    swap.lab.send(correction(swap, 24))
    (ann, bo) = (swap.first.open_tab("/rolls/{swap.id}"), swap.second.open_tab("/rolls/{swap.id}"))
    why = "The lab counted 24 frames. The rest are kept for the note on frame 30."
    expect film_on(bo) == "35mm · ISO 400 · 30 frames" and bo.is_visible(why)
    expect bo.texts(css(".noted span")) == ["▸ 30", "Neon"]
    expect film_on(ann) == "35mm · ISO 400 · 24 frames" and not ann.is_visible(why)

    swap.move_on_from(:at_lab)
    expect becomes_true(15s, () => ann.is_visible(why))
    expect ann.texts(css(".note.second > *")) == ["Bo", "Neon"]
  })
}

test "a note that's being typed isn't dropped when the lab takes its frame away" with test_tabs {
  play(() => {
    swap = swap_at(:at_lab)
    tab = swap.second.open_tab("/rolls/{swap.id}")
    tab.click("Frame 30")
    tab.type("What did you shoot?", "Neon in the rain")
    swap.lab.send(correction(swap, 24))
    expect becomes_true(15s, () => film_on(tab).contains("24 frames"))
    expect tab.count(css("dialog")) == 1 and not tab.is_visible("Save and wind on")
    tab.click("Save")
    expect tab.has_text(css("dialog"), "There's no frame 30.")
    expect tab.value("What did you shoot?") == "Neon in the rain"
  })
}
