// One roll, as its photographers and the lab see it.
import locale
import ../../src/rolls { Details, Event }
import ./film_panel { FilmPanel }
import ./layout { Shell }
import ./light_table { LightTable }
import ./next_step { NextStep }
import ./notebook { Notebook }
import ./roll_track { StageBadge, Track }
import ./side_by_side { SideBySide }
import ../../src/notes

view RollScreen(id: Text) at "/rolls/{id}" in Shell {
  live details = await Server.rolls.one(id)
  live sheet = await Server.notes.sheet(id)
  live roll = @details.summary

  <title>"Roll {@roll.number}"</title>
  <header>
    <hgroup>
      <h1>"Roll {@roll.number}"</h1>
      <p>
        <strong class="first name">{@roll.first.name}</strong>" ({@roll.first.camera}), then "
        <strong class="second name">{@roll.second.name}</strong>" ({@roll.second.camera})"
      </p>
    </hgroup>
    <StageBadge roll={@roll}/>
  </header>
  if @roll.stage is :developed and @roll.my_turn is not none {
    <SideBySide roll={@roll} frames={@sheet.frames}/>
  }
  <div class="with-aside">
    <div class="card stack next-step">
      if @roll.stage != :called_off { <Track roll={@roll}/> }
      <NextStep details={@details}/>
    </div>
    <aside class="card stack">
      <FilmPanel details={@details}/>
      <History events={@details.events} was_sent_to_lab={@roll.reached.has(:to_lab)}/>
    </aside>
  </div>

  has_scans = @sheet.frames.any(frame => frame.scan is not none)

  if @sheet.may_add_scans or (@sheet.may_remove_scans and has_scans) {
    <LightTable
      roll_id={id}
      roll_number={@roll.number}
      frames={@sheet.frames}
      may_add={@sheet.may_add_scans}
    />
  }

  has_notes = @sheet.frames.any(frame => frame.first != "" or frame.second != "")

  if @roll.my_turn is some(turn) and @roll.stage != :developed and (@sheet.may_write or has_notes) {
    <Notebook roll_id={id} sheet={@sheet} turn={turn}/>
  }
}

view History(events: List<Event>, was_sent_to_lab: Bool) {
  <h2>"The journey"</h2>
  <ol class="history">
    for entry in events {
      <li>
        <span>{describe(entry, was_sent_to_lab)}</span>
        <small class="muted">{locale.moment_date(entry.at)}</small>
        if not entry.message.is_blank() { <q>{entry.message}</q> }
      </li>
    }
  </ol>
}

fn describe(entry: Event, was_sent_to_lab: Bool) -> Text {
  match entry.stage {
    :with_first => "Paired"
    :to_second => "{entry.name} posted it on"
    :with_second => "It reached {entry.name}"
    :to_lab => "{entry.name} sent it to the lab"
    :at_lab if was_sent_to_lab => "The lab checked it in"
    :at_lab => "{entry.name} checked it in at the lab"
    :developed => "The lab developed it"
    :called_off => "{entry.name} called it off"
  }
}
