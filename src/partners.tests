// Plays generated requests on the real server, and on a plain list that's written from NOTES.md.
import calls { Edit, Seen }
import tasks
import server/scenarios { TestClient, kill, move_clock, start }
import ../share/film { Camera, speeds }
import ../share/turns { Wish }
import ./addresses
import ./cameras
import ./helpers/accounts { disable, enable, invited, signed_in }
import ./helpers/races { is_accepted, race }
import ./helpers/swaps { Swap, ask_as, holga, olympus, pentax, photographer }
import ./journey { Position }
import ./lab
import ./main { play }
import ./queue
import ./rolls
import ./seconds

with scenarios

type Person = ann | bo | cy | di | ed

// The Olympus and the Nikon have no speed in common, and only the Holga takes 120.
const nikon = Camera { name: "Nikon F3", size: :size_135, slowest: 400, fastest: 3200 }
const kit = [pentax, olympus, nikon, holga]

type Choice = pentax_only | olympus_only | nikon_only | holga_only | olympus_and_holga | everything

table Choice.places(self) -> List<Int> {
  :pentax_only       => [0]
  :olympus_only      => [1]
  :nikon_only        => [2]
  :holga_only        => [3]
  :olympus_and_holga => [1, 3]
  :everything        => [3, 2, 1, 0]
}

data Ask { person: Person, wish: Wish, choice: Choice }
type Interlude = nothing | leave(Person) | disable(Person) | restart | three_days

// Most steps have to be requests, or the queue would seldom hold two people who suit a third.
// Whoever is `away` is disabled until the round's `changes` are over.
data Round {
  asks: [Ask; 4],
  quitter: Quitter?,
  then: Interlude,
  away: Person? = none,
  changes: [Change?; 3] = [none; 3],
}

// `pick` chooses among the rolls that are yet to be posted.
data Change { pick: u8, kind: ChangeKind }
type ChangeKind = step_out | release | load_slow | load_fast

// Who calls off the rolls that a round starts. A second first has to be sent the roll.
type Quitter = first | second | lab

data Stint { person: Person, day: Int, was_released: Bool = false }

data ModelRoll {
  first: Person,
  camera: Camera,  // the first's
  second: (Stint, Camera)?,
  speed: Int,
  day: Int,
  leavers: List<Stint> = [],
  quitter: Quitter? = none,
}

data Model {
  waiting: List<Ask> = [],
  rolls: List<ModelRoll> = [],
  vacant: List<Int> = [],  // places in `rolls`, in the order that they lost their seconds
  away: Person? = none,
  today: Int = 0,
}

fn ModelRoll.has_had_second(self, person: Person) -> Bool {
  @second?.0.person == person or @leavers.any(it => it.person == person)
}

fn Model.have_met(self, a: Person, b: Person) -> Bool {
  @rolls.any(
    it => (it.first == a and it.has_had_second(b)) or (it.first == b and it.has_had_second(a))
  )
}

fn ModelRoll.counts_for(self, person: Person, today: Int) -> Bool {
  if @first == person { return today - @day < 7 and @quitter is none | some(:first) }
  if @second is some((stint, _)) and stint.person == person {
    return today - stint.day < 7 and @quitter is none | some(:second)
  }

  @leavers.any(it => it.person == person and today - it.day < 7 and not it.was_released)
}

fn takes(camera: Camera, other: Camera, speed: Int) -> Bool {
  camera.size == other.size and camera.slowest <= speed <= camera.fastest
}

// Returns whether they fit the roll, and so have joined it.
fn Model.join(edit self, place: Int, asking: Ask) -> Bool {
  roll = copy @rolls[place]
  if asking.wish == :first or asking.person == roll.first or @away == roll.first { return false }
  if @have_met(roll.first, asking.person) { return false }
  own = asking.choice.places().first_where(it => takes(kit[it], roll.camera, roll.speed))
    else return false
  @rolls[place].second = (Stint { person: asking.person, day: @today }, kit[own])
  @vacant.retain(it => it != place)
  true
}

// The model does this after every step, where the server has to know when it's needed.
fn Model.fill_rolls(edit self) {
  for place in copy @vacant {
    for i, asking in copy @waiting {
      if @join(place, asking) {
        @waiting.remove(i)
        break
      }
    }
  }
}

fn Model.start(edit self, first: Ask, second: Ask) {
  for a in first.choice.places() {
    for b in second.choice.places() {
      shared = speeds.filter(it => takes(kit[a], kit[b], it) and takes(kit[b], kit[a], it))
      speed = shared.min_by(it => (it - 400).abs()) else continue
      seat = (Stint { person: second.person, day: @today }, kit[b])
      return @rolls.push(ModelRoll {
        first: first.person,
        camera: kit[a],
        second: seat,
        speed,
        day: @today,
      })
    }
  }
}

fn could_share(first: Ask, second: Ask) -> Bool {
  first.wish != :second
    and second.wish != :first
    and first.choice.places()
      .any(a => second.choice.places().any(b => take_same_film(kit[a], kit[b])))
}

fn take_same_film(a: Camera, b: Camera) -> Bool {
  a.size == b.size
    and speeds.any(it => a.slowest <= it <= a.fastest and b.slowest <= it <= b.fastest)
}

fn Model.ask(edit self, asking: Ask) -> Text {
  if @waiting.any(it => it.person == asking.person) { return "refused" }
  if @rolls.count(roll => roll.counts_for(asking.person, @today)) >= 3 { return "refused" }
  for place in copy @vacant {
    if @join(place, asking) { return "paired" }
  }

  for place, other in copy @waiting {
    if @have_met(asking.person, other.person) { continue }
    for (first, second) in [(other, asking), (asking, other)] {
      if could_share(first, second) {
        @start(first, second)
        @waiting.remove(place)
        return "paired"
      }
    }
  }

  @waiting.push(asking)
  "waiting"
}

fn ask_server(client: TestClient, asking: Ask) -> Text {
  own = client.send(Server.cameras.mine())
  camera_ids = asking.choice.places().map(place => copy own[place].id)
  id = client.send(Server.queue.ask(asking.wish, camera_ids)) catch e {
    return if e.kind is :invalid { "refused" } else { "{e.message}" }
  }

  if id is none { "waiting" } else { "paired" }
}

fn equip(person: Person) {
  (client, _) = invited(person.name)
  for camera in kit { _ = client.send(Server.cameras.add(camera)) }
  _ = client.send(Server.addresses.change(Edit.of("", "1 Quay Street")))
}

fn expect_agreement(model: Model, admin: TestClient) {
  desk = admin.send(Server.lab.desk())
  expect desk.queue.map(row => "{row.name}: {row.wish}")
    == model.waiting.map(it => "{it.person.name}: {it.wish.label}")
  expect desk.rolls.map(row => "{row.first} then {row.second}, {row.film}")
    == model.rolls.map(it => {
      gap = if it.leavers.size < 3 {
        "Needs a partner"
      } else {
        "No partner is coming, so call it off"
      }

      second = it.second?.0.person.name else gap
      "{it.first.name} then {second}, {it.camera.size.label} · ISO {it.speed}"
    })

  expect desk.rolls.map(row => row.number) == List.filled_by(model.rolls.size, i => i + 1)
}

fn Model.change(edit self, change: Change, clients: [TestClient], admin: TestClient) {
  unposted = List.filled_by(@rolls.size, i => i).filter(i => @rolls[i].quitter is none)
  if unposted.is_empty() { return }
  place = unposted[Int(change.pick) % unposted.size]
  roll = copy @rolls[place]
  swap = Swap {
    first: clients[Int(roll.first)],
    second: clients[Int(roll.second?.0.person else roll.first)],
    lab: admin,
    id: admin.send(Server.lab.desk()).rolls[place].id,
    partner_number: roll.leavers.size + 1,
  }

  if change.kind is :load_slow | :load_fast {
    if @away == roll.first { return }
    speed = if change.kind is :load_slow { 100 } else { 800 }
    if [roll.camera, roll.second?.1 else roll.camera].all(it => takes(it, it, speed)) {
      swap.load(speed)
      @rolls[place].speed = speed
    } else {
      expect swap.load(speed) fails e and e.field == "speed"
    }
  } else if roll.second is some((stint, _)) {
    was_released = change.kind is :release or @away == stint.person
    if was_released { swap.release_as(admin) } else { swap.step_out() }
    @rolls[place].second = none
    @rolls[place].leavers.push(Stint { ..stint, was_released })
    if @rolls[place].leavers.size < 3 { @vacant.push(place) }
  }

  @fill_rolls()
}

fn check_against_model(rounds: [Round]) {
  play(() => {
    for person in Person.all { equip(person) }
    admin = signed_in("admin")
    var clients = Person.all.map(person => signed_in(person.name)), model = Model {}
    for round in rounds {
      rolls_before = model.rolls.size
      if round.away is some(person) {
        disable(admin, person.name)
        model.away = person
        model.waiting.retain(it => it.person != person)
      }

      for asking in round.asks {
        if round.away == asking.person { continue }
        expect ask_server(clients[Int(asking.person)], asking) == model.ask(asking)
        expect_agreement(model, admin)
      }

      for i in rolls_before..model.rolls.size {
        caller = match round.quitter {
          none => continue
          some(:first) => clients[Int(model.rolls[i].first)]
          some(:second) => clients[Int(model.rolls[i].second?.0.person else panic("it's new"))]
          some(:lab) => admin
        }

        var position = Position {
          id: admin.send(Server.lab.desk()).rolls[i].id,
          stage: :with_first,
        }

        if round.quitter is some(:second) {
          _ = caller.post_call(Server.seconds.confirm(position.id, 1))
          first = clients[Int(model.rolls[i].first)]
          first.send(Server.journey.advance(Seen.of(position), 1, :send_on))
          position.stage = :to_second
          caller.send(Server.journey.advance(Seen.of(position), 1, :receive))
          position.stage = :with_second
        }

        caller.send(Server.journey.advance(Seen.of(position), 1, :call_off, "Sorry."))
        model.rolls[i].quitter = round.quitter
      }

      for change in round.changes {
        model.change(change else continue, clients, admin)
        expect_agreement(model, admin)
      }

      if round.away is some(person) {
        enable(admin, person.name)
        clients[Int(person)] = signed_in(person.name)
        model.away = none
        model.fill_rolls()
      }

      match round.then {
        :nothing => {}
        :leave(person) => {
          status = clients[Int(person)].post_call(Server.queue.leave()).status()
          expect (status == 200) == model.waiting.any(it => it.person == person)
          model.waiting.retain(it => it.person != person)
        }
        :disable(person) => {
          disable(admin, person.name)
          enable(admin, person.name)
          clients[Int(person)] = signed_in(person.name)
          model.waiting.retain(it => it.person != person)
        }
        :restart => {
          kill()
          start([])
        }
        :three_days => {
          move_clock(72h)
          model.today += 3
        }
      }

      expect_agreement(model, admin)
    }
  })
}

test "the queue agrees with a plain list" (rounds: [Round; 5]) {
  set_time_limit(5m)
  check_against_model(rounds)
}

// A generated run seldom gives anyone three rolls, so this gives Ann one with each of the others.
test "whoever calls off a busy week's rolls, the queue agrees with the list" (
  weeks_rolls: [(Wish, Quitter?); 4],
) {
  set_time_limit(5m)
  var rounds = List<Round>()
  for i, (wish, quitter) in weeks_rolls {
    ann = Ask { person: :ann, wish, choice: :everything }
    other = Ask { person: Person.all[i + 1], wish: :either, choice: :everything }
    rounds.push(Round { asks: [ann, ann, ann, other], quitter, then: :nothing })
  }

  check_against_model(rounds)
}

// Nor does it often leave a roll waiting, so here every round takes a second off one.
test "however partners come and go, the queue agrees with the list" (
  drawn: [([Ask; 4], Person?, [Change; 2], u8); 5],
) {
  set_time_limit(5m)
  check_against_model(drawn.map(((asks, away, changes, pick)) => Round {
    asks,
    quitter: none,
    then: if pick % 4 == 0 { :three_days } else { :nothing },
    away,
    changes: [Change { pick, kind: :step_out }, changes[0], changes[1]],
  }))
}

// Nor does one roll often lose three, so here everyone else wants to go second on Ann's.
test "however three seconds leave a roll, the queue agrees with the list" (
  kinds: [ChangeKind; 3],
  away: [Person?; 3],
) {
  set_time_limit(5m)
  asks = Person.all.map(person => Ask {
    person,
    wish: if person is :ann { :first } else { :second },
    choice: :everything,
  })

  var rounds: List<Round> = [
    Round { asks: [asks[0], asks[1], asks[2], asks[3]], quitter: none, then: :nothing },
  ]

  for i, kind in kinds {
    rounds.push(Round {
      asks: [asks[4], asks[3], asks[2], asks[1]],
      quitter: none,
      then: :nothing,
      away: away[i],
      changes: [Change { pick: 0, kind }, Change { pick: 0, kind: :step_out }, none],
    })
  }

  check_against_model(rounds)
}

test "of people who suit each other and ask at once, no two are left waiting" {
  play(() => {
    askers = ["ann", "bo", "cy", "di"].map(name => photographer(name))
    _ = simulate(only: [], () => tasks.map_index(askers.size, i => ask_as(askers[i], :either)))
    for asker in askers {
      expect asker.send(Server.rolls.mine()).size == 1 and asker.send(Server.queue.mine()) is none
    }
  })
}

test "someone who leaves as a partner asks is either paired or gone, and not both" {
  play(() => {
    (ann, bo) = (photographer("ann"), photographer("bo"))
    _ = ask_as(ann, :first)
    asking = Server.queue.ask(:second, bo.send(Server.cameras.mine()).map(own => own.id))
    replies = race([ann.new_call(Server.queue.leave()), bo.new_call(asking)])
    has_left = is_accepted(replies[0])
    expect is_accepted(replies[1])
    expect ann.send(Server.rolls.mine()).is_empty() == has_left
    expect (bo.send(Server.queue.mine()) is not none) == has_left
  })
}
