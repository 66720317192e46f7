// Each test plays a swap on the real server twice, changing only a secret, and fails if an outsider
// is sent anything different. Unlike the proofs, these find every route by themselves.
import server/scenarios { TestClient, anonymous, checkpoint }
import server/two_worlds
import ../share/stages { Stage }
import ./cameras
import ./counting
import ./helpers/accounts { disable, mailed_code }
import ./helpers/frames { new_note, new_scan, scan_version }
import ./helpers/swaps {
  Swap, ask_as, holga, photographer, stages_through, swap_at, swap_with_sam, unconfirmed_swap,
}
import ./journey
import ./main { play }
import ./notes
import ./queue
import ./reset
import ./scans
import ./seconds

with scenarios

// The secrets are all on this frame.
const frame = 30

const usual_film = Film { stock: "", speed: 400, frames: 36 }
const short_film = Film { ..usual_film, frames: frame - 1 }

// Aims every call that names a roll at the secret. two_worlds can't make all of these up.
pub fn pry(outsider: TestClient, id: Str, partner_number: Int = 1) {
  page = outsider.post_call(Server.rolls.one(id))
  _ = outsider.post_call(Server.notes.sheet(id))
  _ = outsider.get("/scans/{id}/{frame}")
  _ = outsider.post_call(Server.loading.change(id, Edit.of(usual_film, short_film)))

  // These put the count back as it was.
  (corrections, count) = if page.status() == 200 {
    (page.int_at("corrections"), page.int_at("frame_count"))
  } else {
    (0, usual_film.frames)
  }

  _ = outsider.post_call(Server.counting.correct(id, corrections, short_film.frames))
  _ = outsider.post_call(Server.counting.correct(id, corrections + 1, count))
  _ = outsider.post_call(Server.scans.remove(id, frame, "a guess"))
  _ = outsider.post_call(new_scan(id, "{frame}.gif"))
  _ = outsider.post_call(Server.seconds.confirm(id, partner_number))
  _ = outsider.post_call(Server.seconds.step_out(id, partner_number, ""))
  _ = outsider.post_call(Server.seconds.release(id, partner_number, ""))
  for guess in ["Gulls", ""] {
    _ = outsider.post_call(Server.notes.write(id, frame, Edit.of(guess, "Neon")))
  }

  // The roll is never at this stage when it could move, so these are refused even if they're
  // allowed.
  for move in Move.all {
    _ = outsider.post_call(
      Server.journey.advance(
        Seen.of(Position { id, stage: :called_off }),
        partner_number,
        move,
        "Why?",
      )
    )
  }
}

// Takes the roll from `from` to `to`, and lets the outsiders pry at each stage on the way.
fn travel(swap: Swap, from: Stage, to: Stage, outsiders: [TestClient]) {
  last = if to is :called_off { from } else { to }
  for stage in stages_through(last, from: from) {
    for outsider in outsiders { pry(outsider, swap.id, swap.partner_number) }
    if stage != last { swap.move_on_from(stage) }
  }

  if to != last {
    swap.move_as(swap.lab, from, :call_off, "It's lost.")
    for outsider in outsiders { pry(outsider, swap.id, swap.partner_number) }
  }
}

// Cy isn't on the roll, and makes the writes that only succeed on rows of their own.
pub fn go_about_other_business(cy: TestClient) {
  di = photographer("di", holga)
  _ = ask_as(di, :second)
  id = ask_as(cy, :first) else panic("they suit each other")
  di.send(Server.seconds.confirm(id, 1))
  film = cy.send(Server.rolls.one(id)).film
  _ = cy.send(Server.loading.change(id, Edit.of(film, Film { ..film, frames: 1 })))
  _ = cy.send(Server.notes.write(id, 1, Edit.of("", "Ferns")))
  _ = ask_as(cy, :either)
  cy.send(Server.queue.leave())
  _ = cy.send(Server.cameras.change(cy.send(Server.cameras.mine())[0].id, Edit.of(holga, holga)))

  since = checkpoint()
  anonymous().send(Server.reset.send_link("di@example.com"))
  anonymous().send(Server.reset.set_password(mailed_code("di", since), "another-password"))
}

// two_worlds can't make up a scan's version, so the lab removes a real one from Cy's roll.
fn scan_and_remove(lab: TestClient, cy: TestClient) {
  id = copy cy.send(Server.rolls.mine())[0].id
  cy.send(Server.journey.advance(Seen.of(Position { id, stage: :with_first }), 1, :send_on))
  lab.send(
    Server.journey.advance(Seen.of(Position { id, stage: :to_second }), 1, :check_in, "It's here.")
  )
  lab.send(new_scan(id, "1.gif"))
  lab.send(Server.scans.remove(id, 1, scan_version(lab, id, 1)))
}

// The first photographer writes it as soon as they can, or else the second does.
test "nothing that an outsider calls shows that a note exists" {
  set_time_limit(5m)
  (written_at, stage) = each(
    (Stage.with_first, Stage.with_first),
    (Stage.with_first, Stage.to_second),
    (Stage.with_first, Stage.at_lab),
    (Stage.with_first, Stage.called_off),
    (Stage.with_first, Stage.developed),
    (Stage.with_second, Stage.at_lab),
    (Stage.with_second, Stage.called_off),
  )
  two_worlds.run(play, worlds => {
    (swap, cy) = (swap_at(written_at), photographer("Cy", holga))
    (author, partner) = if written_at is :with_first {
      (swap.first, swap.second)
    } else {
      (swap.second, swap.first)
    }

    var outsiders: List<TestClient> = [swap.lab, cy, anonymous()]
    if stage is not :developed { outsiders.push(partner) }
    _ = worlds.secretly(
      owner: author,
      outsiders: outsiders,
      () => author.post_call(new_note(swap, frame, "Gulls")),
    )
    travel(swap, written_at, stage, outsiders)
    go_about_other_business(cy)
  })
}

test "nothing that an outsider calls shows a note that's past the lab's count" {
  set_time_limit(5m)
  stage = each(Stage.at_lab, Stage.developed)
  two_worlds.run(play, worlds => {
    (swap, cy) = (swap_at(:at_lab), photographer("Cy", holga))
    var outsiders: List<TestClient> = [swap.lab, cy]
    if stage is not :developed { outsiders.push(swap.first) }
    _ = worlds.secretly(
      owner: swap.second,
      outsiders: outsiders,
      () => swap.second.post_call(new_note(swap, frame, "Gulls")),
    )
    _ = swap.lab.post_call(Server.counting.correct(swap.id, 0, 24))
    travel(swap, :at_lab, stage, outsiders)
    go_about_other_business(cy)
    scan_and_remove(swap.lab, cy)
  })
}

test "nothing that staff call shows a note on a roll that they left, even once they develop it" {
  set_time_limit(20m)
  two_worlds.run(play, worlds => {
    (swap, cy) = (swap_with_sam(:staff, :second, :with_first), photographer("Cy", holga))
    outsiders: List<TestClient> = [swap.second, cy]
    _ = worlds.secretly(
      owner: swap.first,
      outsiders: outsiders,
      () => swap.first.post_call(new_note(swap, frame, "Gulls")),
    )
    swap.step_out()
    with_ed = Swap { ..swap.taken_over_by(photographer("Ed")), lab: swap.second }
    _ = ask_as(with_ed.second, :second)
    travel(with_ed, :with_first, :developed, outsiders)
    go_about_other_business(cy)
  })
}

test "nothing that an outsider calls depends on someone's postal address" {
  set_time_limit(5m)
  (name, moved_at, stage) = each(
    ("Ann", Stage.with_first, Stage.developed),
    ("Bo", Stage.with_first, Stage.with_first),
    ("Bo", Stage.to_second, Stage.developed),
    ("Bo", Stage.called_off, Stage.called_off),
  )
  two_worlds.run(play, worlds => {
    from = if moved_at is :called_off { Stage.with_first } else { moved_at }
    (swap, cy) = (swap_at(from), photographer("Cy", holga))
    if moved_at is :called_off {
      swap.move_as(swap.first, from, :call_off, "I've changed my mind.")
    }

    (owner, partner) = if name == "Ann" {
      (swap.first, swap.second)
    } else {
      (swap.second, swap.first)
    }

    var outsiders: List<TestClient> = [swap.lab, cy, anonymous()]

    // Ann needs Bo's address until she has posted the roll.
    if name == "Ann" or moved_at is not :with_first { outsiders.push(partner) }
    _ = worlds.secretly_either(
      owner: owner,
      outsiders: outsiders,
      () => owner.post_call(Server.addresses.change(Edit.of("1 {name} Street", "7 Quay Street"))),
      () => owner.post_call(
        Server.addresses.change(Edit.of("1 {name} Street", "The Old Mill, Mull"))
      ),
    )
    _ = ask_as(owner, :second)  // so that they're in the lab's list of the queue too
    travel(swap, moved_at, stage, outsiders)
    go_about_other_business(cy)
    scan_and_remove(swap.lab, cy)
  })
}

test "nothing that an outsider calls shows that a scan exists" {
  set_time_limit(5m)
  stage = each(Stage.at_lab, Stage.called_off, Stage.developed)
  two_worlds.run(play, worlds => {
    (swap, cy) = (swap_at(:at_lab), photographer("Cy", holga))

    // A server's first upload takes a few milliseconds longer, which would shift every later id.
    swap.lab.send(new_scan(swap.id, "1.gif"))
    var outsiders: List<TestClient> = [cy, anonymous()]
    if stage is not :developed { outsiders.extend([swap.first, swap.second]) }
    _ = worlds.secretly(
      owner: swap.lab,
      outsiders: outsiders,
      () => swap.lab.post_call(new_scan(swap.id, "{frame}.gif")),
    )
    travel(swap, :at_lab, stage, outsiders)
    go_about_other_business(cy)
  })
}

test "nothing that staff call shows that their own roll has a scan" {
  set_time_limit(5m)
  stage = each(Stage.at_lab, Stage.called_off)
  two_worlds.run(play, worlds => {
    (swap, cy) = (swap_with_sam(:staff, :second, :at_lab), photographer("Cy", holga))
    swap.lab.send(new_scan(swap.id, "1.gif"))
    outsiders: List<TestClient> = [swap.second, cy]
    _ = worlds.secretly(
      owner: swap.lab,
      outsiders: outsiders,
      () => swap.lab.post_call(new_scan(swap.id, "{frame}.gif")),
    )
    travel(swap, :at_lab, stage, outsiders)
    go_about_other_business(cy)
  })
}

test "nothing that a first photographer calls depends on an address that's withheld" {
  set_time_limit(5m)
  reason = each("disabled", "unconfirmed", "left")
  two_worlds.run(play, worlds => {
    swap = if reason == "unconfirmed" { unconfirmed_swap() } else { swap_at(:with_first) }
    cy = photographer("Cy", holga)
    _ = worlds.secretly_either(
      owner: swap.second,
      outsiders: [swap.first, cy],
      () => swap.second.post_call(Server.addresses.change(Edit.of("1 Bo Street", "7 Quay Street"))),
      () => swap.second.post_call(
        Server.addresses.change(Edit.of("1 Bo Street", "The Old Mill, Mull"))
      ),
    )

    // to show that the worlds differ, while he still can
    _ = swap.second.send(Server.addresses.mine())
    if reason == "disabled" { disable(swap.lab, "Bo") }

    if reason == "left" { swap.step_out() }
    shown = if reason == "left" { swap.without_second() } else { swap }
    pry(swap.first, swap.id, shown.partner_number)
    go_about_other_business(cy)
  })
}

test "nothing that an outsider calls shows that an address has changed at all" {
  set_time_limit(5m)
  is_confirmed = each(true, false)
  two_worlds.run(play, worlds => {
    swap = if is_confirmed { swap_at(:with_first) } else { unconfirmed_swap() }
    cy = photographer("Cy", holga)
    outsiders: List<TestClient> = [if is_confirmed { swap.lab } else { swap.first }, cy]
    _ = worlds.secretly(
      owner: swap.second,
      outsiders: outsiders,
      () => swap.second.post_call(Server.addresses.change(Edit.of("1 Bo Street", "7 Quay Street"))),
    )
    travel(swap, :with_first, :with_first, outsiders)
    go_about_other_business(cy)
    if is_confirmed { scan_and_remove(swap.lab, cy) }
  })
}
