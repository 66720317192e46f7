// Plays generated requests on the real server, and on a plain list that's written from NOTES.md.
import calls { Edit, Seen }
import tasks
import server/scenarios { TestClient, kill, move_clock, start }
import ../share/film { Camera, speeds }
import ../share/turns { Wish }
import ./account { signed_in }
import ./cameras { holga, olympus, pentax }
import ./journey { Position }
import ./lab
import ./main { play }
import ./people { invited }
import ./queue { ask_as, photographer }
import ./rolls
import ./addresses
import ./seconds

with scenarios

type Person = ann | bo | cy | di | ed

// The Olympus and the Nikon have no speed in common, and only the Holga takes 120.
const nikon = Camera { name: "Nikon F3", size: :size_135, slowest: 400, fastest: 3200 }
const kit = [pentax, olympus, nikon, holga]

type Choice = pentax_only | olympus_only | nikon_only | holga_only | olympus_and_holga | everything

table Choice.places(self) -> List<Int> {
  :pentax_only       => [0]
  :olympus_only      => [1]
  :nikon_only        => [2]
  :holga_only        => [3]
  :olympus_and_holga => [1, 3]
  :everything        => [3, 2, 1, 0]
}

data Ask { person: Person, wish: Wish, choice: Choice }
type Interlude = nothing | leave(Person) | disable(Person) | restart | three_days

// Most steps have to be requests, or the queue would seldom hold two people who suit a third.
data Round { asks: [Ask; 4], quitter: Quitter?, then: Interlude }

// Who calls off the rolls that a round starts. A second first has to be sent the roll.
type Quitter = first | second | lab

data ModelRoll { first: Ask, second: Ask, day: Int, quitter: Quitter? = none }
data Model { waiting: List<Ask> = [], rolls: List<ModelRoll> = [], today: Int = 0 }

fn ModelRoll.has(self, person: Person) -> Bool {
  @first.person == person or @second.person == person
}

fn ModelRoll.counts_for(self, person: Person) -> Bool {
  match @quitter {
    none => true
    some(:first) => @first.person == person
    some(:second) => @second.person == person
    some(:lab) => false
  }
}

fn could_share(first: Ask, second: Ask) -> Bool {
  first.wish != :second
    and second.wish != :first
    and first.choice.places()
      .any(a => second.choice.places().any(b => take_same_film(kit[a], kit[b])))
}

fn take_same_film(a: Camera, b: Camera) -> Bool {
  a.size == b.size
    and speeds.any(it => a.slowest <= it <= a.fastest and b.slowest <= it <= b.fastest)
}

fn Model.ask(edit self, asking: Ask) -> Text {
  own_rolls = @rolls.filter(roll => roll.has(asking.person))
  if @waiting.any(it => it.person == asking.person) { return "refused" }
  if own_rolls.count(roll => @today - roll.day < 7 and roll.counts_for(asking.person)) >= 3 {
    return "refused"
  }

  for place, other in copy @waiting {
    if own_rolls.any(roll => roll.has(other.person)) { continue }
    for (first, second) in [(other, asking), (asking, other)] {
      if could_share(first, second) {
        @rolls.push(ModelRoll { first, second, day: @today })
        @waiting.remove(place)
        return "paired"
      }
    }
  }

  @waiting.push(asking)
  "waiting"
}

fn ask_server(client: TestClient, asking: Ask) -> Text {
  own = client.send(Server.cameras.mine())
  camera_ids = asking.choice.places().map(place => copy own[place].id)
  id = client.send(Server.queue.ask(asking.wish, camera_ids)) catch e {
    return if e.kind is :invalid { "refused" } else { "{e.message}" }
  }

  if id is none { "waiting" } else { "paired" }
}

// Returns their account's id.
fn equip(person: Person) -> Text {
  (client, id) = invited(person.name)
  for camera in kit { _ = client.send(Server.cameras.add(camera)) }
  _ = client.send(Server.addresses.change(Edit.of("", "1 Quay Street")))
  id
}

fn expect_agreement(model: Model, admin: TestClient) {
  desk = admin.send(Server.lab.desk())
  expect desk.queue.map(row => "{row.name}: {row.wish}")
    == model.waiting.map(it => "{it.person.name}: {it.wish.label}")
  expect desk.rolls.map(row => "{row.first} then {row.second}")
    == model.rolls.map(it => "{it.first.person.name} then {it.second.person.name}")
  expect desk.rolls.map(row => row.number) == List.filled_by(model.rolls.size, i => i + 1)
}

fn check_against_model(rounds: [Round]) {
  play(() => {
    (ids, admin) = (Person.all.map(equip), signed_in("admin"))
    var clients = Person.all.map(person => signed_in(person.name)), model = Model {}
    for round in rounds {
      rolls_before = model.rolls.size
      for asking in round.asks {
        expect ask_server(clients[Int(asking.person)], asking) == model.ask(asking)
        expect_agreement(model, admin)
      }

      for i in rolls_before..model.rolls.size {
        caller = match round.quitter {
          none => continue
          some(:first) => clients[Int(model.rolls[i].first.person)]
          some(:second) => clients[Int(model.rolls[i].second.person)]
          some(:lab) => admin
        }

        var position = Position {
          id: admin.send(Server.lab.desk()).rolls[i].id,
          stage: :with_first,
        }

        if round.quitter is some(:second) {
          _ = caller.post_call(Server.seconds.confirm(position.id, 1))
          first = clients[Int(model.rolls[i].first.person)]
          first.send(Server.journey.advance(Seen.of(position), 1, :send_on))
          position.stage = :to_second
          caller.send(Server.journey.advance(Seen.of(position), 1, :receive))
          position.stage = :with_second
        }

        caller.send(Server.journey.advance(Seen.of(position), 1, :call_off, "Sorry."))
        model.rolls[i].quitter = round.quitter
      }

      match round.then {
        :nothing => {}
        :leave(person) => {
          status = clients[Int(person)].post_call(Server.queue.leave()).status()
          expect (status == 200) == model.waiting.any(it => it.person == person)
          model.waiting.retain(it => it.person != person)
        }
        :disable(person) => {
          for is_disabled in [true, false] {
            admin.send(Server.people.set_disabled(ids[Int(person)], is_disabled))
          }

          clients[Int(person)] = signed_in(person.name)
          model.waiting.retain(it => it.person != person)
        }
        :restart => {
          kill()
          start([])
        }
        :three_days => {
          move_clock(72h)
          model.today += 3
        }
      }

      expect_agreement(model, admin)
    }
  })
}

test "the queue agrees with a plain list" (rounds: [Round; 5]) {
  set_time_limit(5m)
  check_against_model(rounds)
}

// A generated run seldom gives anyone three rolls, so this gives Ann one with each of the others.
test "whoever calls off a busy week's rolls, the queue agrees with the list" (
  weeks_rolls: [(Wish, Quitter?); 4],
) {
  set_time_limit(5m)
  var rounds = List<Round>()
  for i, (wish, quitter) in weeks_rolls {
    ann = Ask { person: :ann, wish, choice: :everything }
    other = Ask { person: Person.all[i + 1], wish: :either, choice: :everything }
    rounds.push(Round { asks: [ann, ann, ann, other], quitter, then: :nothing })
  }

  check_against_model(rounds)
}

test "of people who suit each other and ask at once, no two are left waiting" {
  play(() => {
    askers = ["ann", "bo", "cy", "di"].map(name => photographer(name))
    _ = simulate(only: [], () => tasks.map_index(askers.size, i => ask_as(askers[i], :either)))
    for asker in askers {
      expect asker.send(Server.rolls.mine()).size == 1 and asker.send(Server.queue.mine()) is none
    }
  })
}

test "someone who leaves as a partner asks is either paired or gone, and not both" {
  play(() => {
    (ann, bo) = (photographer("ann"), photographer("bo"))
    _ = ask_as(ann, :first)
    asking = Server.queue.ask(:second, bo.send(Server.cameras.mine()).map(own => own.id))
    replies = simulate(only: [], () => tasks.map_index(2, i => {
      if i == 0 { ann.post_call(Server.queue.leave()) } else { bo.post_call(asking) }
    }))

    has_left = replies[0].status() == 200
    expect replies[1].status() == 200
    expect ann.send(Server.rolls.mine()).is_empty() == has_left
    expect (bo.send(Server.queue.mine()) is not none) == has_left
  })
}
