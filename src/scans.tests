import test_tabs { css }
import server/scenarios { anonymous, becomes_true, wait }
import ./helpers/accounts { invited, joined }
import ./helpers/frames {
  drop_scans, gif_marked, new_note, new_scan, scan_version, scans_seen_by, tiny_gif,
}
import ./helpers/pages { confirm_move }
import ./helpers/races { is_accepted, race }
import ./helpers/swaps { Swap, ask_as, photographer, swap_at }
import ./main { play }
import ./notes

test "the photographers get a scan once the roll is developed, and no other customer does"
    with scenarios {
  play(() => {
    swap = swap_at(:at_lab)
    swap.lab.send(new_scan(swap.id, "roll1-02.gif"))
    path: Text = "/scans/{swap.id}/2?version=any"
    expect swap.lab.get(path).status() == 200
    expect swap.first.get(path).status() == 404 and scan_version(swap.first, swap.id, 2) == ""

    swap.move_on_from(:at_lab)
    expect swap.first.get(path).status() == 200 and swap.second.get(path).status() == 200
    expect joined("cy").get(path).status() == 404 and anonymous().get(path).status() == 401
  })
}

test "a scan is the lab's picture of a real frame, on a roll that it has" with scenarios {
  play(() => {
    swap = swap_at(:to_lab)
    (lab, id) = (swap.lab, swap.id)
    expect lab.send(new_scan(id, "1.gif")) fails e and e.kind is :forbidden
    swap.move_on_from(:to_lab)
    expect swap.second.send(new_scan(id, "1.gif")) fails e and e.kind is :forbidden
    expect lab.send(new_scan(id, "37.gif")) fails e and e.message.contains("no frame 37")
    expect lab.send(new_scan(id, "scan.gif")) fails e and e.message.contains("frame number")
    expect lab.send(new_scan(id, "1.gif", concat(["<html>"]))) fails e
      and e.message.contains("JPEG")
  })
}

test "a scan can't be removed by a photographer, or from a screen that's behind" with scenarios {
  play(() => {
    swap = swap_at(:developed)
    swap.lab.send(new_scan(swap.id, "1.gif"))
    removing = Server.scans.remove(swap.id, 1, scan_version(swap.lab, swap.id, 1))
    expect swap.first.send(removing) fails e and e.kind is :forbidden
    swap.lab.send(new_scan(swap.id, "1.gif", replacing: scan_version(swap.lab, swap.id, 1)))
    expect swap.lab.send(removing) fails e and e.message.contains("replaced")
  })
}

test "the lab adds and removes scans, and a photographer enlarges one" with scenarios, test_tabs {
  play(() => {
    swap = swap_at(:at_lab)
    for name in ["2.gif", "9.gif"] { swap.lab.send(new_scan(swap.id, name)) }
    lab = swap.lab.open_tab("/rolls/{swap.id}")
    lab.add_file("roll1-12.gif", "image/gif", tiny_gif())
    lab.type(css("input[type=file]"), "roll1-12.gif")
    lab.click("Remove scan 9")
    lab.click("Remove it")
    expect lab.has_text(css("main"), "2 of 36 frames scanned.")
    confirm_move(lab, "Mark developed")

    ann = swap.first.open_tab("/rolls/{swap.id}")
    expect ann.texts(css(".pairs .edge-print")) == ["▸ 2", "▸ 12"]
    ann.click("Enlarge frame 12")
    expect (ann.attribute(css("dialog img"), "src") else "").starts_with("/scans/{swap.id}/12?")
  })
}

test "an enlarged frame stays up while the lab adds an earlier scan" with scenarios, test_tabs {
  play(() => {
    swap = swap_at(:developed)
    for name in ["5.gif", "9.gif"] { swap.lab.send(new_scan(swap.id, name)) }
    tab = swap.first.open_tab("/rolls/{swap.id}")
    tab.click("Enlarge frame 9")
    swap.lab.send(new_scan(swap.id, "1.gif"))
    expect becomes_true(15s, () => tab.count(css(".pairs img")) == 3)
    expect tab.texts(css("dialog h2")) == ["Frame 9"]
  })
}

type NearbyFrame = Int where 1 <= it <= 5

// Each change adds a frame's scan, or removes it if there's one already.
test "whatever the lab does to the scans, only the viewer changes the enlarged frame" (
  changes: [NearbyFrame; 4],
) with scenarios, test_tabs {
  set_time_limit(3m)
  play(() => {
    swap = swap_at(:developed)
    var scanned: List<Int> = [2, 3, 9]
    for number in scanned { swap.lab.send(new_scan(swap.id, "{number}.gif")) }
    tab = swap.first.open_tab("/rolls/{swap.id}")
    tab.click("Enlarge frame 3")
    for number in changes {
      if scanned.has(number) {
        swap.lab.send(Server.scans.remove(swap.id, number, scan_version(swap.lab, swap.id, number)))
        scanned.retain(other => other != number)
      } else {
        swap.lab.send(new_scan(swap.id, "{number}.gif"))
        scanned.push(number)
      }

      expect becomes_true(15s, () => tab.count(css(".pairs img")) == scanned.size)
      expect tab.texts(css("dialog h2")) == ["Frame 3"]
    }

    next = scanned.filter(number => number > 3).min() else panic("frame 9 is never removed")
    tab.press_in("Scans", "arrowright")
    expect tab.texts(css("dialog h2")) == ["Frame {next}"]
  })
}

test "a link in one note doesn't push the other out of an enlarged frame"
    with scenarios, test_tabs {
  play(() => {
    swap = swap_at(:at_lab)
    link = "https://example.com/map?query=Tobermory+harbour&zoom=17&lon=6.0712&lat=56.6189"
    _ = swap.first.send(new_note(swap, 1, link))
    swap.lab.send(new_scan(swap.id, "1.gif"))
    swap.move_on_from(:at_lab)
    tab = swap.second.open_tab("/rolls/{swap.id}")
    tab.resize(390, 800)
    tab.click("Enlarge frame 1")
    expect not tab.overflows_horizontally(css("dialog"))
  })
}

test "a customer's upload is refused without waiting for the file" with scenarios {
  play(() => {
    swap = swap_at(:at_lab)
    uploading = new_scan(swap.id, "1.gif", tiny_gif() + List.filled(100_000, u8(0)))
    slowly = swap.second.with_slow_body(20s)
    began = Clock.monotonic()
    expect slowly.post_call(uploading).status() == 403
    expect Clock.monotonic() - began < 5s
  })
}

// ## Which frame a file is for

fn seventh_roll() -> Swap {
  for n in 1..7 {
    _ = (ask_as(photographer("first{n}"), :first), ask_as(photographer("second{n}"), :second))
  }

  swap_at(:at_lab)
}

test "a scan goes to the frame that its name gives, or is refused by name" with scenarios {
  play(() => {
    swap = seventh_roll()
    refused = [
      ("roll7-12 (1).jpg", "brackets"),
      ("roll9-04.jpg", "roll 9"),
      ("ROLL_70-04.jpg", "roll 70"),
      ("roll7.jpg", "frame number"),
      ("roll7-37.jpg", "no frame 37"),
    ]

    for (name, why) in refused {
      expect swap.lab.send(new_scan(swap.id, name)) fails e
        and e.message.contains(name)
        and e.message.contains(why)
    }

    expect scans_seen_by(swap.lab, swap) == []
    var expected = List<Int>()
    accepted = [
      ("roll7-12.jpg", 12),
      ("Roll 007_03.jpg", 3),
      ("IMG_0005.jpg", 5),
      ("roll7 (rescan) 08.jpg", 8),
    ]

    for (name, number) in accepted {
      swap.lab.send(new_scan(swap.id, name))
      expected.push(number)
      expect scans_seen_by(swap.lab, swap) == expected.sorted()
    }
  })
}

// README.md lists these among the app's limits.
test "a misleading name is taken at its word" with scenarios {
  play(() => {
    swap = swap_at(:at_lab)
    var expected = List<Int>()
    accepted = [("roll1-12 copy 2.jpg", 2), ("R9-05.jpg", 5), ("2027-01-09 roll1.jpg", 9)]
    for (name, number) in accepted {
      swap.lab.send(new_scan(swap.id, name))
      expected.push(number)
      expect scans_seen_by(swap.lab, swap) == expected
    }

    expect swap.lab.send(new_scan(swap.id, "stroll-12.jpg")) fails e
      and e.message == "“stroll-12.jpg” wasn't added. It's named for roll 12, and this is roll 1."
  })
}

type Small = Int where 1 <= it <= 3
data Digits { value: Small, is_padded: Bool }

fn Digits.text(self) -> Text {
  @value.zero_pad(if @is_padded { 3 } else { 1 })
}

table RollWord | text: Str {
  joined       | "roll"
  spaced       | "Roll "
  hyphened     | "ROLL-"
  scored       | "rOLl_"
}

table Gap    | text: Str {
  space      | " "
  hyphen     | "-"
  underscore | "_"
}

table Filler | text: Str {
  camera     | "IMG"
  aside      | "(rescan)"
  plural     | "rolls"
  accented   | "été"
}

// A name is built from parts whose meaning is known, so the test needn't read it back.
type NamePart =
  | plain(Digits)
  | roll(RollWord, Digits)
  | bracketed(Digits, has_words: Bool)
  | filler(Filler)

data Name { parts: [NamePart; 3], gap: Gap }

fn Name.text(self) -> Text {
  words = @parts.map(part => match part {
    :plain(digits) => digits.text()
    :roll(word, digits) => "{word.text}{digits.text()}"
    :bracketed(digits, false) => "({digits.text()})"
    :bracketed(digits, true) => "(copy {digits.text()} of mine)"
    :filler(filler) => Text(filler.text)
  })

  "{words.join(@gap.text)}.gif"
}

// It's empty if the file has to be refused.
fn Name.frames_on_roll_one(self) -> List<Int> {
  if @parts.any(part => part is :roll(_, digits) and digits.value != 1) { return [] }
  last = @parts.last_where(part => part is :plain(_) | :bracketed(_, _))
  if last is some(:plain(digits)) { [digits.value] } else { [] }
}

test "whatever a file is called, it's saved as the frame that it means or not at all" (
  names: [Name; 20],
) with scenarios {
  set_time_limit(3m)
  play(() => {
    swap = swap_at(:at_lab)
    for name in names {
      reply = swap.lab.post_call(new_scan(swap.id, name.text()))
      saved = scans_seen_by(swap.lab, swap)
      expect (name.text(), saved) == (name.text(), name.frames_on_roll_one())
      expect if saved.is_empty() { reply.contains(name.text()) } else { reply.status() == 200 }
      for number in saved {
        swap.lab.send(Server.scans.remove(swap.id, number, scan_version(swap.lab, swap.id, number)))
      }
    }
  })
}

// ## Replacing a scan

fn mark_on(swap: Swap, number: Int) -> Text {
  picture = swap.lab.get("/scans/{swap.id}/{number}")
  ["old", "mine", "kim's"].filter(mark => picture.contains("<{mark}>")).join("")
}

test "the lab is asked once before files replace scans, and the rest are added either way"
    with scenarios, test_tabs {
  agrees = each(false, true)
  play(() => {
    swap = seventh_roll()
    for name in ["3.gif", "12.gif"] { swap.lab.send(new_scan(swap.id, name, gif_marked("old"))) }
    tab = swap.lab.open_tab("/rolls/{swap.id}")
    drop_scans(tab, ["roll7-12.gif", "roll7-03.gif", "roll7-13.gif"])
    expect [3, 12].map(number => mark_on(swap, number)) == ["old", "old"]
    expect tab.texts(css("dialog h2")) == ["Replace the scans of frames 3 and 12?"]

    tab.click(if agrees { "Replace" } else { "Don't replace" })
    wait(5s)
    expect tab.count(css("dialog")) == 0 and tab.count(css(".uploads li")) == 0
    expect [3, 12, 13].map(number => mark_on(swap, number)).join(" ")
      == if agrees { "mine mine mine" } else { "old old mine" }
  })
}

test "a colleague's scan isn't replaced by a file that was already on its way"
    with scenarios, test_tabs {
  play(() => {
    (swap, (kim, _)) = (swap_at(:at_lab), invited("kim", :staff))
    tab = swap.lab.open_tab("/rolls/{swap.id}")
    tab.set_network(:late_request(5s))
    drop_scans(tab, ["roll1-14.gif"])
    kim.send(new_scan(swap.id, "14.gif", gif_marked("kim's")))
    wait(20s)
    expect mark_on(swap, 14) == "kim's"
    expect tab.has_text(css(".uploads"), "“roll1-14.gif” wasn't added. Frame 14 has a scan that")
  })
}

test "of two files for one frame that are sent at once, one is saved and one refused"
    with scenarios {
  has_scan = each(false, true)
  play(() => {
    swap = swap_at(:at_lab)
    (senders, marks) = ([swap.lab, invited("kim", :staff).0], ["mine", "kim's"])
    if has_scan { swap.lab.send(new_scan(swap.id, "1.gif", gif_marked("old"))) }
    replacing = swap.lab.send(Server.notes.sheet(swap.id)).frames[0].scan
    replies = race([0, 1].map(i => {
      senders[i].new_call(new_scan(swap.id, "1.gif", gif_marked(marks[i]), replacing))
    }))

    winner = replies.find_where(is_accepted) else panic("neither was saved")
    expect mark_on(swap, 1) == marks[winner] and replies[1 - winner].contains("weren't asked about")
  })
}

test "the lab is asked about a frame once, and not about a file that will be refused"
    with scenarios, test_tabs {
  play(() => {
    swap = swap_at(:at_lab)
    for name in ["1.gif", "2.gif"] { swap.lab.send(new_scan(swap.id, name, gif_marked("old"))) }
    tab = swap.lab.open_tab("/rolls/{swap.id}")
    drop_scans(tab, ["roll1-12 (1).gif", "2.gif", "roll1-02.gif"])
    expect tab.texts(css("dialog h2")) == ["Replace the scan of frame 2?"]
    tab.press("escape")
    wait(5s)
    expect [1, 2].map(number => mark_on(swap, number)) == ["old", "old"]
    expect tab.count(css(".uploads li")) == 1
    expect tab.has_text(css(".uploads"), "“roll1-12 (1).gif” wasn't added. Its last number is in")
  })
}

data Slot { has_scan: Bool, is_dropped: Bool, is_scanned_by_kim: Bool }

// Kim's scans arrive after the files have been dropped, and before any of them does.
test "a file replaces just the scan that the lab was asked about, and only if it agreed" (
  slots: [Slot; 3],
  agrees: Bool,
) with scenarios, test_tabs {
  set_time_limit(3m)
  play(() => {
    (swap, (kim, _)) = (swap_at(:at_lab), invited("kim", :staff))
    numbers = [1, 2, 3]
    for n in numbers.filter(n => slots[n - 1].has_scan) {
      swap.lab.send(new_scan(swap.id, "{n}.gif", gif_marked("old")))
    }

    tab = swap.lab.open_tab("/rolls/{swap.id}")
    tab.set_network(:offline)
    drop_scans(tab, numbers.filter(n => slots[n - 1].is_dropped).map(n => "{n}.gif") + ["9.gif"])
    for n in numbers.filter(n => slots[n - 1].is_scanned_by_kim) {
      if slots[n - 1].has_scan {
        kim.send(Server.scans.remove(swap.id, n, scan_version(kim, swap.id, n)))
      }

      kim.send(new_scan(swap.id, "{n}.gif", gif_marked("kim's")))
    }

    tab.set_network(:ok)
    is_asked = tab.count(css("dialog")) == 1
    if is_asked {
      wait(20s)  // so that the page shows Kim's scans behind the question
      tab.click(if agrees { "Replace" } else { "Don't replace" })
    }

    wait(30s)
    for i, slot in slots { expect mark_on(swap, i + 1) == mark_left(slot, agrees) }
    expect mark_on(swap, 9) == "mine" and tab.count(css("dialog")) == 0
    expect is_asked == slots.any(slot => slot.has_scan and slot.is_dropped)
  })
}

fn mark_left(slot: Slot, agrees: Bool) -> Str {
  if slot.is_scanned_by_kim { return "kim's" }
  if slot.is_dropped and (agrees or not slot.has_scan) { return "mine" }
  if slot.has_scan { "old" } else { "" }
}

// ## A roll that's called off

test "the lab can see and remove a called-off roll's scans, and add none"
    with scenarios, test_tabs {
  play(() => {
    swap = swap_at(:at_lab)
    (lab, id) = (swap.lab, swap.id)
    lab.send(new_scan(id, "1.gif"))
    swap.move_as(lab, :at_lab, :call_off, "It's blank.")
    version = scan_version(lab, id, 1)
    for adding in [new_scan(id, "2.gif"), new_scan(id, "1.gif", replacing: version)] {
      expect lab.send(adding) fails e and e.kind is :forbidden
    }

    for person in [swap.first, swap.second] {
      expect person.get("/scans/{id}/1").status() == 404 and scan_version(person, id, 1) == ""
      expect person.send(Server.scans.remove(id, 1, version)) fails e and e.kind is :forbidden
      expect not person.open_tab("/rolls/{id}").is_visible("Scans")
    }

    tab = lab.open_tab("/rolls/{id}")
    expect lab.get("/scans/{id}/1").status() == 200
    expect tab.count(css("img.scan")) == 1 and tab.count(css(".drop-zone")) == 0
    tab.click("Remove scan 1")
    tab.click("Remove it")
    expect lab.get("/scans/{id}/1").status() == 404 and not tab.is_visible("Scans")
  })
}
