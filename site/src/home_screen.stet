// A photographer's rolls, beside their place in the queue.
import widgets/relative_time { RelativeTime }
import ../../src/rolls { Summary }
import ./layout { Shell }
import ./queue_panel { QueuePanel }
import ./roll_track { StageBadge, Track }
import ../../src/queue
import ../../src/cameras

view Home() at "/" in Shell {
  live my_rolls = await Server.rolls.mine()
  live request = await Server.queue.mine()
  live kit = await Server.cameras.mine()

  <title>"Your rolls"</title>
  <h1>"Your rolls"</h1>
  <div class="with-aside">
    <div class="stack">
      if @my_rolls.is_empty() {
        <p class="empty card">
          "No rolls yet. Once you're paired, you'll follow yours here, through both cameras to the lab."
        </p>
      }
      for roll in @my_rolls { <RollCard roll={roll}/> }
    </div>
    <QueuePanel request={@request} kit={@kit}/>
  </div>
}

view RollCard(roll: Summary) {
  live partner = if roll.my_turn is some(:first) { roll.second } else { some(roll.first) }

  <a class="card stack roll-card" href="/rolls/{roll.id}">
    <div class="row">
      <h2>
        "Roll {roll.number}"
        if @partner is some(partner) { " with {partner.name}" }
      </h2>
      <span class="end"><StageBadge roll={roll}/></span>
    </div>
    if not roll.stage.is_finished() { <Track roll={roll}/> }
    <small class="muted">
      "{roll.size.label} film · ISO {roll.speed} · updated "
      <RelativeTime at={roll.since} is_past={true}/>
    </small>
  </a>
}
