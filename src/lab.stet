// The lab's desk: every roll, the queue, and the lab's own address.
import calls { Edit }
import fields
import server/backend { Now, Staff }
import ../share/stages { Stage }
import ./access
import ./account
import ./roll { Roll }
import ./state { Address, State }

const stalled_after = 24h * 14

pub table Flag | label: Str {
  stalled      | "Stalled"
}

// The desk's search only sees these fields, so each thing that a row says has to be in one.
pub data RollRow {
  id: Text,
  number: Int,
  name: Text,
  first: Text,
  second: Text,
  film: Text,
  stage: Stage,
  since: Moment,
  flag: Flag?,
}

pub RollRow is fields.Fields

pub data QueueRow { place: Int, name: Text, wish: Text, cameras: Text, since: Moment }
pub QueueRow is fields.Fields

pub data Desk { rolls: List<RollRow>, queue: List<QueueRow>, address: Address }

export query desk(staff: Staff, db: State, now: Now) -> Desk {
  rolls = access.all_rolls(db, staff).map(((id, roll)) => roll_row(db, now, id, roll))
  Desk { rolls, queue: queue_rows(db, staff), address: db.lab_address }
}

export mutation change_address(_: Staff, edit db: State, address: Edit<Address>) -> Address {
  db.lab_address = address.over(db.lab_address)
  db.lab_address
}

fn roll_row(db: State, now: Moment, id: Str, roll: Roll) -> RollRow {
  is_stalled = not roll.stage.is_finished() and now - roll.last_moved() >= stalled_after
  RollRow {
    id,
    number: roll.number,
    name: "Roll {roll.number}",
    first: account.name_of(db, roll.first_id()),
    second: second_name(db, roll),
    film: "{roll.pairing.size.label} · ISO {roll.pairing.speed}",
    stage: roll.stage,
    since: roll.last_moved(),
    flag: if is_stalled { :stalled } else { none },
  }
}

fn second_name(db: State, roll: Roll) -> Text {
  match roll.seconds_place() {
    :needs_partner => "Needs a partner"
    :out_of_seconds => "No partner is coming, so call it off"
    :unconfirmed | :confirmed | :closed =>
      account.name_of(db, roll.second_id() else return "Nobody")
  }
}

fn queue_rows(db: State, staff: Staff) -> List<QueueRow> {
  var rows = List<QueueRow>()
  for i, (user_id, request) in access.whole_queue(db, staff) {
    rows.push(QueueRow {
      place: i + 1,
      name: account.name_of(db, user_id),
      wish: request.wish.label,
      cameras: request.cameras.map(camera => camera.film_text()).join(", "),
      since: request.since,
    })
  }

  rows
}
