// The lab's desk: every roll, the queue, and the lab's own address.
import calls { Edit }
import fields
import server/backend { Now, Staff }
import ../share/stages { Stage }
import ./access
import ./account
import ./addresses { Address }
import ./roll { Roll }
import ./state { State }

const stalled_after = 24h * 14

pub data RollRow {
  id: Text,
  number: Int,
  first: Text,
  second: Text,
  film: Text,
  stage: Stage,
  since: Moment,
  is_stalled: Bool,
}

pub RollRow is fields.Fields

pub data QueueRow { place: Int, name: Text, wish: Text, cameras: Text, since: Moment }
pub QueueRow is fields.Fields

pub data Desk { rolls: List<RollRow>, queue: List<QueueRow>, address: Address }

export query desk(staff: Staff, db: State, now: Now) -> Desk {
  rolls = access.all_rolls(db, staff).map(((id, roll)) => roll_row(db, now, id, roll))
  Desk { rolls, queue: queue_rows(db, staff), address: db.lab_address }
}

export mutation change_address(_: Staff, edit db: State, address: Edit<Address>) -> Address {
  db.lab_address = address.over(db.lab_address)
  db.lab_address
}

fn roll_row(db: State, now: Moment, id: Str, roll: Roll) -> RollRow {
  RollRow {
    id,
    number: roll.number,
    first: account.name_of(db, roll.first_id()),
    second: account.name_of(db, roll.second_id()),
    film: "{roll.pairing.size.label} · ISO {roll.pairing.speed}",
    stage: roll.stage,
    since: roll.last_moved(),
    is_stalled: not roll.stage.is_finished() and now - roll.last_moved() >= stalled_after,
  }
}

fn queue_rows(db: State, staff: Staff) -> List<QueueRow> {
  var rows = List<QueueRow>()
  for i, (user_id, request) in access.whole_queue(db, staff) {
    rows.push(QueueRow {
      place: i + 1,
      name: account.name_of(db, user_id),
      wish: request.wish.label,
      cameras: request.cameras.map(camera => camera.film_text()).join(", "),
      since: request.since,
    })
  }

  rows
}
