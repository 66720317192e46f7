// The lab's desk. For anyone but staff the query is refused, and they get the error page.
import extra/data_table { DataTable, FilterOption, column }
import widgets/relative_time { RelativeTime }
import widgets/tabs
import ../../share/stages { Stage }
import ../../src/lab { QueueRow, RollRow }
import ./address_form { LabAddressForm }
import ./layout { Shell }

table Part | label: Str {
  rolls    | "All rolls"
  queue    | "Queue"
  address  | "Lab address"
}

view LabScreen(edit show: Part = :rolls) at "/lab" in Shell {
  live desk = await Server.lab.desk()

  <title>"Lab desk"</title>
  <header><h1>"Lab desk"</h1></header>
  if @desk.address.is_blank() {
    <p class="alert warning">
      <span>
        "Photographers can't see where to send their rolls. "
        <a href="/lab?show=address">"Add the lab's address."</a>
      </span>
    </p>
  }
  <dl class="stats">
    <div><dt>"To develop"</dt><dd>"{@desk.rolls.count(roll => roll.stage is :at_lab)}"</dd></div>
    <div>
      <dt>"On the way here"</dt><dd>"{@desk.rolls.count(roll => roll.stage is :to_lab)}"</dd>
    </div>
    <div><dt>"Stalled"</dt><dd>"{@desk.rolls.count(roll => roll.is_stalled)}"</dd></div>
    <div><dt>"People waiting"</dt><dd>"{@desk.queue.size}"</dd></div>
  </dl>
  <tabs.Tabs
    id="desk"
    aria-label="Parts of the desk"
    items={Part.all}
    selected={@show}
    on.select={@show = value}
  >
    view label(part) { {part.label} }
  </tabs.Tabs>
  <tabs.Panel id="desk">
    match @show {
      :rolls => <RollTable rolls={@desk.rolls}/>
      :queue => <QueueTable queue={@desk.queue}/>
      :address => <LabAddressForm address={@desk.address}/>
    }
  </tabs.Panel>
}

view RollTable(rolls: List<RollRow>) {
  live columns = [
    column("number", "Roll"),
    column("first", "First"),
    column("second", "Second"),
    column("film", "Film"),
    column("stage", "Stage", options: Stage.all.map(it => FilterOption {
      value: it.name,
      label: it.label,
    })),
    column("since", "Last moved", searchable: false),
  ]
  live table = data_table.table(rolls, roll => roll.id, @columns, default_sort: "-number")

  <DataTable table={@table} label="Every roll" empty="Rolls appear here as people are paired.">
    view cell(roll, field) {
      match field {
        "number" => <a class="row-link" href="/rolls/{roll.id}">"Roll {roll.number}"</a>
        "stage" => <span
          class="badge"
          class.primary={roll.stage is :to_lab | :at_lab}
          class.success={roll.stage is :developed}
        >
          {roll.stage.label}
        </span>
        "since" => <LastMoved roll={roll}/>
        else => "{@table.cell_text(roll, field)}"
      }
    }
  </DataTable>
}

view LastMoved(roll: RollRow) {
  <span class="row">
    <RelativeTime at={roll.since} is_past={true}/>
    if roll.is_stalled { <span class="badge warning">"Stalled"</span> }
  </span>
}

view QueueTable(queue: List<QueueRow>) {
  live columns = [
    column("name", "Name"),
    column("wish", "Turn"),
    column("cameras", "Cameras", cell_class: "wrap"),
    column("since", "Asked"),
    column("place", "Place"),
  ]
  live table = data_table.table(queue, row => "{row.place}", @columns, default_sort: "place")

  <DataTable table={@table} label="People in the queue" empty="Nobody is waiting for a partner."/>
}
