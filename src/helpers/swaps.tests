// Setting up a roll, and moving it along.
import calls { Edit, ExportCall, Seen }
import server/scenarios { TestClient }
import ../../share/film { Camera }
import ../../share/stages { Move, Stage }
import ../../share/turns { Turn, Wish }
import ../addresses
import ../cameras
import ../journey { Position }
import ../loading { Film }
import ../queue
import ../roles { Role }
import ../rolls
import ../seconds
import ../state { Address }
import ./accounts { invited, joined, signed_in }

// ## Photographers

pub const pentax = Camera { name: "Pentax K1000", size: :size_135, slowest: 25, fastest: 3200 }
pub const olympus = Camera { name: "Olympus Trip 35", size: :size_135, slowest: 50, fastest: 200 }
pub const holga = Camera { name: "Holga 120N", size: :size_120, slowest: 100, fastest: 800 }

// Someone who has joined, and has listed a camera and an address.
pub fn photographer(name: Str, camera: Camera = pentax) -> TestClient {
  equipped(joined(name), name, camera)
}

pub fn equipped(take person: TestClient, name: Str, camera: Camera = pentax) -> TestClient {
  _ = person.send(Server.cameras.add(camera))
  _ = person.send(Server.addresses.change(Edit.of("", "1 {name} Street")))
  person
}

// Asks for a partner, offering every camera that they have.
pub fn ask_as(person: TestClient, wish: Wish) -> Text? {
  person.send(Server.queue.ask(wish, person.send(Server.cameras.mine()).map(own => own.id)))
}

pub fn move_house(person: TestClient, address: Address) {
  _ = person.send(Server.addresses.change(Edit.of(person.send(Server.addresses.mine()), address)))
}

// ## A roll to start from

// A roll, with a client for each of its photographers and for the lab. Its calls are made as from a
// page that showed this `partner_number`.
pub data Swap {
  first: TestClient,
  second: TestClient,
  lab: TestClient,
  id: Text,
  partner_number: Int = 1,
}

// Ann goes first, and Bo second.
pub fn swap_at(stage: Stage) -> Swap {
  swap_between(photographer("Ann"), photographer("Bo"), stage)
}

pub fn swap_between(first: TestClient, second: TestClient, stage: Stage) -> Swap {
  _ = ask_as(first, :first)
  id = ask_as(second, :second) else panic("they suit each other")
  swap = Swap { first, second, lab: signed_in("admin"), id }
  swap.move_along(from: :with_first, to: stage)
  swap
}

// Sam has this role and takes this turn, and Ann takes the other.
pub fn swap_with_sam(role: Role, turn: Turn, stage: Stage) -> Swap {
  (sam, ann) = (equipped(invited("sam", role).0, "sam"), photographer("Ann"))
  if turn is :first { swap_between(sam, ann, stage) } else { swap_between(ann, sam, stage) }
}

// Bo has been taken from the queue for Ann's roll, and has yet to confirm.
pub fn unconfirmed_swap() -> Swap {
  (ann, bo) = (photographer("Ann"), photographer("Bo"))
  _ = ask_as(bo, :second)
  id = ask_as(ann, :first) else panic("they suit each other")
  Swap { first: ann, second: bo, lab: signed_in("admin"), id }
}

// The same roll, now that this person has become its next second.
pub fn Swap.taken_over_by(self, second: TestClient) -> Swap {
  Swap { ..self, second, partner_number: @partner_number + 1 }
}

// The same roll, as a page shows it while it has no second.
pub fn Swap.without_second(self) -> Swap { Swap { ..self, partner_number: 0 } }

// Bo steps out and Cy is released, so Di is the roll's third second.
pub fn with_third_second(swap: Swap) -> Swap {
  swap.step_out()
  with_cy = swap.taken_over_by(photographer("Cy"))
  expect ask_as(with_cy.second, :second) == swap.id
  with_cy.release_as(swap.lab)
  with_di = with_cy.taken_over_by(photographer("Di"))
  expect ask_as(with_di.second, :second) == swap.id
  with_di
}

// ## What can be done to it

pub fn Swap.taking(self, turn: Turn) -> TestClient {
  if turn is :first { @first } else { @second }
}

// The stages of a journey that goes to plan, in order.
pub fn stages_before(end: Stage, from: Stage = :with_first) -> List<Stage> {
  Stage.all.filter(stage => Int(from) <= Int(stage) < Int(end))
}

pub fn stages_through(last: Stage, from: Stage = :with_first) -> List<Stage> {
  stages_before(last, from: from) + [last]
}

pub fn Swap.move_along(self, from: Stage, to: Stage) {
  for stage in stages_before(to, from: from) { @move_on_from(stage) }
}

// Makes the usual next move, as whoever usually does.
pub fn Swap.move_on_from(self, stage: Stage) {
  match stage {
    :with_first => @move_as(@first, stage, :send_on)
    :to_second => @move_as(@second, stage, :receive)
    :with_second => @move_as(@second, stage, :send_on)
    :to_lab => @move_as(@lab, stage, :check_in)
    else => @move_as(@lab, stage, :develop)
  }
}

pub fn Swap.move_as(self, person: TestClient, stage: Stage, move: Move, message: Str = "") {
  person.send(@moving(stage, move, message))
}

pub fn Swap.moving(self, stage: Stage, move: Move, message: Str = "") -> ExportCall<()> {
  Server.journey.advance(Seen.of(Position { id: @id, stage }), @partner_number, move, message)
}

pub fn Swap.step_out(self, reason: Str = "Moving house") {
  @second.send(Server.seconds.step_out(@id, @partner_number, reason))
}

pub fn Swap.release_as(self, person: TestClient, reason: Str = "No reply") {
  person.send(Server.seconds.release(@id, @partner_number, reason))
}

pub fn Swap.load(self, speed: Int) {
  film = @first.send(Server.rolls.one(@id)).film
  _ = @first.send(Server.loading.change(@id, Edit.of(film, Film { ..film, speed })))
}
