// The lab's desk. For anyone but staff the query is refused, and they get the error page.
import extra/data_table { DataTable, FilterOption, Query, column }
import widgets/relative_time { RelativeTime }
import widgets/tabs
import ../../share/stages { Stage }
import ../../src/lab { QueueRow, RollRow }
import ./address_form { LabAddressForm }
import ./layout { Shell }

table Part | label: Str {
  rolls    | "All rolls"
  queue    | "Queue"
  address  | "Lab address"
}

view LabScreen(edit show: Part = :rolls) at "/lab" in Shell {
  live desk = await Server.lab.desk()

  <title>"Lab desk"</title>
  <header><h1>"Lab desk"</h1></header>
  if @desk.address.is_blank() {
    <p class="alert warning">
      <span>
        "Photographers can't see where to send their rolls. "
        <a href="/lab?show=address">"Add the lab's address."</a>
      </span>
    </p>
  }
  <dl class="stats">
    <div><dt>"To develop"</dt><dd>"{@desk.rolls.count(roll => roll.stage is :at_lab)}"</dd></div>
    <div>
      <dt>"On the way here"</dt><dd>"{@desk.rolls.count(roll => roll.stage is :to_lab)}"</dd>
    </div>
    <div><dt>"Stalled"</dt><dd>"{@desk.rolls.count(roll => roll.flag is some(:stalled))}"</dd></div>
    <div><dt>"People waiting"</dt><dd>"{@desk.queue.size}"</dd></div>
  </dl>
  <tabs.Tabs
    id="desk"
    aria-label="Parts of the desk"
    items={Part.all}
    selected={@show}
    on.select={@show = value}
  >
    view label(part) { {part.label} }
  </tabs.Tabs>
  <tabs.Panel id="desk">
    match @show {
      :rolls => <RollTable rolls={@desk.rolls}/>
      :queue => <QueueTable queue={@desk.queue}/>
      :address => <LabAddressForm address={@desk.address}/>
    }
  </tabs.Panel>
}

view RollTable(rolls: List<RollRow>) {
  live stages = Stage.all.map(it => FilterOption { value: it.name, label: it.label })
  live columns = [
    column("number", "Roll", also_shows: ["name"]),
    column("first", "First"),
    column("second", "Second"),
    column("film", "Film"),
    column("stage", "Stage", options: @stages, also_shows: ["flag"]),
    column("since", "Last moved", searchable: false),
  ]
  var query = Query {}
  live listed = narrowed(rolls, @query)
  live table = data_table.table(
    @listed,
    roll => roll.id,
    @columns,
    @query,
    default_sort: "-number",
    on.query: @query = value,
  )

  <DataTable table={@table} label="Every roll" empty="Rolls appear here as people are paired.">
    view cell(roll, field) {
      match field {
        "number" => <a class="row-link" href="/rolls/{roll.id}">{roll.name}</a>
        "stage" => <span
          class="badge"
          class.primary={roll.stage is :to_lab | :at_lab}
          class.success={roll.stage is :developed}
        >
          {roll.stage.label}
        </span>
        "since" => <LastMoved roll={roll}/>
        else => "{@table.cell_text(roll, field)}"
      }
    }
  </DataTable>
}

// The table looks for each word anywhere in a row, so it would find "Roll 4" in every ISO 400 film.
fn narrowed(rolls: [RollRow], query: Query) -> List<RollRow> {
  words = query.search_words()
  ["roll", digits] = words[..] else return copy rolls
  number = digits.to_int() else return copy rolls
  rolls.filter(roll => roll.number == number)
}

view LastMoved(roll: RollRow) {
  <span class="row">
    <RelativeTime at={roll.since} is_past={true}/>
    if roll.flag is some(flag) { <span class="badge warning">{flag.label}</span> }
  </span>
}

view QueueTable(queue: List<QueueRow>) {
  live columns = [
    column("name", "Name"),
    column("wish", "Turn"),
    column("cameras", "Cameras", cell_class: "wrap"),
    column("since", "Asked"),
    column("place", "Place"),
  ]
  live table = data_table.table(queue, row => "{row.place}", @columns, default_sort: "place")

  <DataTable table={@table} label="People in the queue" empty="Nobody is waiting for a partner."/>
}
