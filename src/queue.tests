import calls { Edit, Seen }
import tasks
import test_tabs { BrowserTab, css }
import server/scenarios { TestClient, becomes_true, wait }
import ./addresses
import ./cameras
import ./helpers/accounts { disable, invited, joined, sign_in_by_form, signed_in }
import ./helpers/swaps {
  Swap, ask_as, equipped, holga, olympus, pentax, photographer, swap_between,
}
import ./main { play }
import ./rolls

with scenarios

fn is_waiting(person: TestClient) -> Bool { person.send(Server.queue.mine()) is not none }

test "whoever has waited longest is paired, and the others keep their places" {
  play(() => {
    (ann, bo, cy) = (photographer("ann"), photographer("bo"), photographer("cy", holga))
    for person in [copy cy, copy bo, copy ann] { expect ask_as(person, :first) is none }
    expect ask_as(photographer("di"), :either) is not none
    expect is_waiting(cy) and not is_waiting(bo) and is_waiting(ann)
    expect bo.send(Server.queue.leave()) fails e and e.message.contains("just been paired")
    expect ask_as(ann, :second) fails e and e.message == "You're already in the queue."
  })
}

test "of four people who ask at once, only one gets the person who was waiting" {
  play(() => {
    _ = ask_as(photographer("ann"), :first)
    rivals = ["bo", "cy", "di", "ed"].map(name => photographer(name))
    rolls = simulate(only: [], () => tasks.map_index(rivals.size, i => ask_as(rivals[i], :second)))
    expect rolls.count(id => id is not none) == 1
    expect rivals.count(rival => is_waiting(rival)) == 3
  })
}

test "two people aren't paired twice, even with their turns swapped" {
  play(() => {
    (ann, bo) = (photographer("ann"), photographer("bo"))
    expect ask_as(ann, :first) is none and ask_as(bo, :second) is not none
    expect ask_as(ann, :second) is none and ask_as(bo, :first) is none
  })
}

test "nobody is paired after leaving the queue or being disabled" {
  play(() => {
    (ann, (bo, _)) = (photographer("ann"), invited("bo"))
    _ = bo.send(Server.cameras.add(pentax))
    _ = (ask_as(ann, :first), ask_as(bo, :first))
    ann.send(Server.queue.leave())
    disable(signed_in("admin"), "bo")
    expect ask_as(photographer("cy"), :second) is none
  })
}

test "asking takes a camera of your own, and going second takes an address" {
  play(() => {
    ann = joined("ann")
    id = ann.send(Server.cameras.add(pentax))
    expect photographer("bo").send(Server.queue.ask(:first, [id])) fails e and e.kind is :not_found
    expect ann.send(Server.queue.ask(:first, [])) fails e
      and e.message == "Choose at least one of your cameras."
    expect ask_as(ann, :second) fails e and e.message.contains("postal address")
    expect ask_as(ann, :either) fails e and e.message.contains("postal address")
  })
}

test "what a request relies on can't be taken away" {
  play(() => {
    ann = photographer("ann")
    _ = ask_as(ann, :second)
    own = copy ann.send(Server.cameras.mine())[0]
    erasing = Server.addresses.change(Edit.of("1 ann Street", " "))
    expect ann.send(Server.cameras.remove(Seen.of(own))) fails e and e.message.contains("queue")
    expect ann.send(Server.cameras.change(own.id, Edit.of(pentax, olympus))) fails e
      and e.message.contains("queue")
    expect ann.send(erasing) fails e and e.message.contains("still need")

    _ = ask_as(photographer("bo"), :first)
    ann.send(Server.cameras.remove(Seen.of(own)))
    expect ann.send(erasing) fails e and e.message.contains("still need")
  })
}

test "a fourth roll has to wait until a week has passed" {
  set_time_limit(120s)
  play(() => {
    ann = photographer("ann")
    for name in ["bo", "cy", "di"] {
      _ = (ask_as(ann, :first), ask_as(photographer(name), :second))
    }

    wait(167h)
    expect ask_as(signed_in("ann"), :first) fails e and e.message.contains("3 rolls in a week")
    wait(1h)
    expect ask_as(signed_in("ann"), :first) is none
  })
}

fn Swap.call_off_as(self, person: TestClient) { @move_as(person, :with_first, :call_off, "Sorry.") }

test "rolls that others call off don't keep someone out of the queue, or pair them again" {
  play(() => {
    bob = photographer("bob")
    swaps = ["ann", "di", "ed"].map(name => swap_between(photographer(name), bob, :with_first))
    for i, swap in swaps {
      swap.call_off_as(if i < 2 { swap.first } else { swap.lab })
    }

    for swap in swaps { expect ask_as(swap.first, :first) is none }
    expect ask_as(bob, :second) is none and is_waiting(bob)
  })
}

test "rolls that someone calls off themselves still count toward their three" {
  play(() => {
    cy = photographer("cy")
    for name in ["ann", "di", "ed"] {
      swap_between(cy, photographer(name), :with_first).call_off_as(cy)
    }

    expect ask_as(cy, :first) fails e and e.message.contains("3 rolls in a week")
  })
}

test "a camera that isn't offered can be removed, even if its twin is" {
  play(() => {
    ann = photographer("ann")
    twin = ann.send(Server.cameras.add(pentax))
    _ = ann.send(Server.queue.ask(:first, [twin]))
    spare = copy ann.send(Server.cameras.mine())[0]
    expect ann.send(Server.cameras.remove(Seen.of(spare))) succeeds
  })
}

data Listing { is_holga: Bool, is_offered: Bool }

test "a request locks the cameras that it offers, and no others" (
  listings: [Listing; 4],
  by_editing: Bool,
) {
  set_time_limit(3m)
  play(() => {
    ann = photographer("ann")
    var offered_ids: List<Text> = [copy ann.send(Server.cameras.mine())[0].id]
    var offered_names: List<Text> = [pentax.name]
    for listing in listings {
      camera = if listing.is_holga { holga } else { pentax }
      id = ann.send(Server.cameras.add(camera))
      if listing.is_offered {
        offered_ids.push(id)
        offered_names.push(camera.name)
      }
    }

    _ = ann.send(Server.queue.ask(:first, offered_ids))
    for own in ann.send(Server.cameras.mine()) {
      reply = if by_editing {
        ann.post_call(Server.cameras.change(own.id, Edit.of(own.camera, olympus)))
      } else {
        ann.post_call(Server.cameras.remove(Seen.of(own)))
      }

      expect reply.status() == 200 or reply.contains("Leave the queue first.")
    }

    untouched = ann.send(Server.cameras.mine()).filter(own => own.camera != olympus)
    expect untouched.map(own => Text(own.camera.name)).sorted() == offered_names.sorted()
  })
}

// ## The form

const asking = "Find me a partner"

// The turn that's chosen, and then the cameras that are ticked.
fn choices(tab: BrowserTab) -> List<Text> {
  labels =
    Wish.all.map(wish => Text(wish.label)) + [holga, olympus, pentax].map(it => Text(it.name))
  labels.filter(
    label => tab.count(css("input[aria-label='{label}']")) > 0 and tab.is_checked(label)
  )
}

fn with_two_cameras(name: Str) -> TestClient {
  person = joined(name)
  for camera in [holga, olympus] { _ = person.send(Server.cameras.add(camera)) }
  person
}

// Cy has no address, so he's sent to add one.
fn refused_for_no_address(cy: TestClient) -> BrowserTab {
  tab = cy.open_tab("/")
  tab.click("Go second")
  tab.click(holga.name)
  tab.click(asking)
  expect tab.is_visible("To go second, add your postal address to your kit.")
  tab.click("Kit")
  tab
}

test "the form keeps its turn and cameras while an address is added, until they're used"
    with test_tabs {
  is_paired = each(false, true)
  play(() => {
    cy = with_two_cameras("Cy")
    if is_paired { _ = ask_as(photographer("Ann"), :first) }
    tab = refused_for_no_address(cy)
    tab.type("Postal address", "1 Quay Street")
    tab.click("Save address")
    tab.click("Rolls")
    expect choices(tab) == ["Go second", olympus.name]

    tab.click(asking)
    if is_paired {
      expect cy.send(Server.rolls.mine())[0].second?.camera == olympus.name
    } else {
      expect cy.send(Server.queue.mine()) is some(request)
        and request.wish is :second
        and request.cameras == [olympus]
      tab.click("Leave the queue")
    }

    expect choices(tab) == ["Either turn", holga.name, olympus.name]
  })
}

test "the next person to sign in on a tab gets a fresh form" with test_tabs {
  (name, signs_out) = each(("Di", true), ("Cy", true), ("Di", false))
  play(() => {
    (cy, _) = (with_two_cameras("Cy"), with_two_cameras("Di"))
    tab = refused_for_no_address(cy)
    if signs_out {
      tab.click("Sign out")
    } else {
      tab.click("Rolls")
      expect cy.post("/_calls/sign_out", "").status() == 204
      expect becomes_true(1m, () => tab.is_visible("Your session has ended."))
    }

    sign_in_by_form(tab, name, "a-password")
    expect choices(tab) == ["Either turn", holga.name, olympus.name]
  })
}

type Gear = holga | olympus | pentax

table Gear.camera(self) -> Camera {
  :holga   => holga
  :olympus => olympus
  :pentax  => pentax
}

table Elsewhere | link: Str {
  kit           | "Kit"
  account       | "Your account"
}

// Cy chooses, goes elsewhere, and may buy or sell a camera before he comes back.
data Errand {
  wish: Wish?,
  toggled: Gear?,
  to: Elsewhere,
  traded: Gear?,
  by_back_button: Bool,
  then: Ending?,
}

type Ending = asks | asks_on_phone

test "wherever someone goes meanwhile, the form shows and sends just what they chose" (
  errands: [Errand; 4],
) with test_tabs {
  set_time_limit(3m)
  play(() => {
    cy = photographer("Cy")
    _ = cy.send(Server.cameras.add(holga))
    tab = cy.open_tab("/")
    var wish = Wish.either, owned: List<Gear> = [:pentax, :holga], unticked = List<Gear>()
    for errand in errands {
      if errand.wish is some(chosen) {
        tab.click(chosen.label)
        wish = chosen
      }

      if errand.toggled is some(gear) and owned.has(gear) {
        tab.click(gear.camera().name)
        if unticked.has(gear) { unticked.retain(it => it != gear) } else { unticked.push(gear) }
      }

      tab.click(errand.to.link)
      if errand.traded is some(gear) and not owned.has(gear) {
        _ = cy.send(Server.cameras.add(gear.camera()))
        owned.push(gear)
      } else if errand.traded is some(gear) and owned.size > 1 {
        own = cy.send(Server.cameras.mine()).first_where(it => it.camera == gear.camera())
        cy.send(Server.cameras.remove(Seen.of(own else panic("he owns it"))))
        owned.retain(it => it != gear)
        unticked.retain(it => it != gear)
      }

      if errand.by_back_button { tab.back() } else { tab.click("Rolls") }
      wait(2s)
      ticked = owned.filter(it => not unticked.has(it))
      names = Gear.all.filter(it => ticked.has(it)).map(it => Text(it.camera().name))
      expect choices(tab) == [Text(wish.label)] + names

      if errand.then is some(:asks) and not ticked.is_empty() {
        tab.click(asking)
        request = cy.send(Server.queue.mine()) else panic("nobody else has asked")
        expect request.wish == wish and request.cameras == ticked.map(it => it.camera())
      } else if errand.then is some(:asks_on_phone) {
        _ = ask_as(cy, :first)
      } else {
        continue
      }

      expect becomes_true(15s, () => tab.is_visible("Leave the queue"))
      tab.click("Leave the queue")
      wish = :either
      unticked.clear()
    }
  })
}

test "choices that were sent are forgotten, even if the answer finds their owner on another page"
    with test_tabs {
  play(() => {
    (cy, _) = (equipped(with_two_cameras("Cy"), "Cy"), ask_as(photographer("Ann"), :first))
    tab = cy.open_tab("/")
    tab.click("Go second")
    tab.click(holga.name)
    tab.set_network(:late_request(5s))
    tab.click(asking)
    tab.set_network(:ok)
    tab.click("Kit")
    wait(10s)
    tab.click("Rolls")
    expect tab.count(css(".roll-card")) == 1
    expect choices(tab) == ["Either turn", holga.name, olympus.name, pentax.name]
  })
}
