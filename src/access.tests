import calls { Edit, Seen }
import server/access_test { Customer }
import server/scenarios { TestClient, anonymous }
import server/two_worlds
import ../share/film { Camera, FilmSize }
import ../share/stages { Stage }
import ./cameras { OwnCamera }
import ./counting
import ./helpers/accounts { disable, invited, joined, signed_in }
import ./helpers/frames { new_note, new_scan, scan_version }
import ./helpers/swaps { Swap, ask_as, holga, photographer }
import ./loading { Film }
import ./main { play }
import ./people
import ./queue
import ./rolls
import ./scans
import ./seconds
import ./secrecy { go_about_other_business, pry }

// This fails if a user can see or change what's another's, or use what's only for staff. It finds
// each export by itself. What the app is meant to share is listed here.
test "each route keeps users apart" with scenarios {
  set_time_limit(5m)
  access_test.run(play, set_up_users, [
    :shared("/_calls/account/join"),
    :shared("/_calls/reset/*"),
    :shared_input("/_calls/cameras/*", "size"),         // Anyone may use any film size.
    :shared_input("/_calls/loading/change", "frames"),  // Two people's rolls may be as long.
  ])
}

// The test above lets a `:shared` route send anything. This one plays a scene twice, changing only
// a secret, and fails if any route then sends an outsider something different.
test "only staff can tell what a member's email address is" with scenarios {
  set_time_limit(5m)
  two_worlds.run(play, worlds => {
    (admin, bo) = (signed_in("admin"), photographer("bo", holga))
    _ = worlds.secretly_either(
      owner: admin,
      outsiders: [bo, anonymous()],
      () => admin.post_call(Server.people.invite("Ann", "ann@example.com", :member)),
      () => admin.post_call(Server.people.invite("Ann", "amy@example.com", :member)),
    )
    go_about_other_business(bo)
    pry(bo, bo.send(Server.rolls.mine())[0].id)
  })
}

// List what a lower role may use after `except`, so that a route that's added later is refused too.
const only_for_admins = """
  /_calls/people/* except /_calls/people/list /_calls/people/invite /_calls/people/withdraw
  /_calls/people/set_disabled
  """

// This is called for each of two users, on one server. If the test can't make an export work, it
// prints a line to add here, and a release waits for that.
fn set_up_users(name: Str) -> Customer {
  (user, signed_out, admin) =
    (photographer(name, camera_for(name)), joined("old-{name}"), signed_in("admin"))
  expect signed_out.post("/_calls/sign_out", "").status() == 204
  ((clerk, _), (leaver, leaver_id)) =
    (invited("clerk-{name}", :staff), invited("left-{name}", :staff))
  partner = share_roll(name, user, :with_first)
  quitter = lose_partners(name, partner)
  finisher = share_roll(name, user, :developed)
  _ = ask_as(user, :first)
  user.send(Server.queue.leave())
  _ = ask_as(user, :first)
  add_spare_cameras(name, user)
  Customer {
    people: [user, partner, quitter, finisher],
    staff: [copy admin, copy clerk],  // notes.tests checks what's hidden from them.
    staff_only: ["/_calls/people/*", "/_calls/lab/*", "/_calls/scans/*", "/_calls/counting/*"],
    refused: [(signed_out, "/_calls/account/my_name"), (clerk, only_for_admins)],
    leavers: [(leaver, admin.new_call(Server.people.set_disabled(leaver_id, true)))],
  }
}

// Takes a roll with a note on it as far as `stage`, and returns the new partner.
fn share_roll(name: Str, first: TestClient, stage: Stage) -> TestClient {
  second = photographer("partner{Int(stage)}-{name}", camera_for(name))
  _ = ask_as(second, :second)
  id = ask_as(first, :either) else panic("they suit each other")
  second.send(Server.seconds.confirm(id, 1))
  swap = Swap { first, second, lab: signed_in("admin"), id }
  film = first.send(Server.rolls.one(id)).film
  _ = first.send(Server.loading.change(id, Edit.of(film, Film { ..film, stock: "{name}'s film" })))
  _ = first.send(new_note(swap, 1, "{name}'s subject"))
  swap.move_along(from: :with_first, to: stage)
  if stage is :developed {
    for number in [1, 2] { swap.lab.send(new_scan(id, "{name}-{number}.gif")) }
    swap.lab.send(Server.scans.remove(id, 2, scan_version(swap.lab, id, 2)))
    swap.lab.send(Server.counting.correct(id, 0, film.frames - 1))
  }

  second
}

// One second steps out of a new roll, and `first` releases the next. Returns the one who stepped
// out.
fn lose_partners(name: Str, first: TestClient) -> TestClient {
  (quitter, admin) = (photographer("quitter-{name}", camera_for(name)), signed_in("admin"))
  _ = ask_as(first, :first)
  id = ask_as(quitter, :second) else panic("they suit each other")
  quitter.send(Server.seconds.step_out(id, 1, "{name}'s reason"))
  _ = ask_as(photographer("absent-{name}", camera_for(name)), :second)
  disable(admin, "absent-{name}")
  first.send(Server.seconds.release(id, 2, "{name}'s other reason"))

  // Otherwise it would take the next second who asks.
  vacant = Swap { first, second: quitter, lab: admin, id }.without_second()
  vacant.move_as(first, :with_first, :call_off, "{name}'s last word")
  quitter
}

// The two customers' cameras don't match, or the queue would rightly put them on one roll.
fn camera_for(name: Str) -> Camera {
  size = if name == access_test.names[0] { FilmSize.size_127 } else { FilmSize.size_110 }
  Camera { name: "{name}'s Kodak", size, slowest: 100, fastest: 400 }
}

// These aren't offered in the queue, so they can still be changed and removed.
fn add_spare_cameras(name: Str, user: TestClient) {
  camera = Camera { ..camera_for(name), name: "{name}'s spare" }
  (kept, sold) = (user.send(Server.cameras.add(camera)), user.send(Server.cameras.add(camera)))
  _ = user.send(Server.cameras.change(kept, Edit.of(camera, camera)))
  user.send(Server.cameras.remove(Seen.of(OwnCamera { id: sold, camera })))
}
