// One roll, as its photographers and the lab see it.
import locale
import ../../src/rolls { Details, Event }
import ./film_panel { FilmPanel }
import ./layout { Shell }
import ./light_table { LightTable }
import ./next_step { NextStep }
import ./notebook { Notebook }
import ./roll_track { StageBadge, Track, second_name }
import ./side_by_side { SideBySide }
import ../../src/notes

view RollScreen(id: Text) at "/rolls/{id}" in Shell {
  live details = await Server.rolls.one(id)
  live sheet = await Server.notes.sheet(id)
  live roll = @details.summary

  <title>"Roll {@roll.number}"</title>
  <header>
    <hgroup>
      <h1>"Roll {@roll.number}"</h1>
      <p>
        <strong class="first name">{@roll.first.name}</strong>" ({@roll.first.camera})"
        if @roll.second is some(second) {
          ", then "<strong class="second name">{second.name}</strong>" ({second.camera})"
        }
      </p>
    </hgroup>
    <StageBadge roll={@roll}/>
  </header>
  if @roll.stage is :developed and @roll.my_turn is not none {
    <SideBySide roll={@roll} frames={@sheet.frames}/>
  }
  <div class="with-aside">
    <div class="card stack next-step">
      if @roll.stage != :called_off { <Track roll={@roll}/> }
      <NextStep details={@details}/>
    </div>
    <aside class="card stack">
      <FilmPanel details={@details}/>
      <History details={@details}/>
    </aside>
  </div>

  has_scans = @sheet.frames.any(frame => frame.scan is not none)

  if @sheet.may_add_scans or (@sheet.may_remove_scans and has_scans) {
    <LightTable details={@details} frames={@sheet.frames} may_add={@sheet.may_add_scans}/>
  }

  has_notes = @sheet.frames.any(frame => frame.first != "" or frame.second != "")

  if @roll.my_turn is some(turn) and @roll.stage != :developed and (@sheet.may_write or has_notes) {
    <Notebook roll_id={id} sheet={@sheet} turn={turn}/>
  }
}

view History(details: Details) {
  <h2>"The journey"</h2>
  <ol class="history">
    for entry in details.events {
      <Entry text={describe(entry, details)} at={entry.at} message={entry.message}/>

      // Partners only come and go before the roll's first move.
      if entry.stage is :with_first { <PartnerChanges details={details}/> }
    }
  </ol>
}

view PartnerChanges(details: Details) {
  for i, leaver in details.leavers key i {
    text: Text = if leaver.released_by is some(name) {
      "{name} released {leaver.name}"
    } else {
      "{leaver.name} stepped out"
    }

    if i > 0 { <Entry text="{leaver.name} joined" at={leaver.joined_at}/> }
    <Entry text={text} at={leaver.left_at} message={leaver.reason}/>
  }
  if not details.leavers.is_empty() and details.summary.second is some(second) {
    <Entry text="{second.name} joined" at={details.second_since}/>
  }
}

view Entry(text: Str, at: Moment, message: Str = "") {
  <li>
    <span>{text}</span>
    <small class="muted">{locale.moment_date(at)}</small>
    if not message.is_blank() { <q>{message}</q> }
  </li>
}

fn describe(entry: Event, details: Details) -> Text {
  roll = details.summary
  match entry.stage {
    :with_first =>
      "{roll.first.name} and {details.leavers.first()?.name else second_name(roll)} were paired"
    :to_second => "{entry.name} posted it on"
    :with_second => "It reached {entry.name}"
    :to_lab => "{entry.name} sent it to the lab"
    :at_lab if roll.reached.has(:to_lab) => "The lab checked it in"
    :at_lab => "{entry.name} checked it in at the lab"
    :developed => "The lab developed it"
    :called_off => "{entry.name} called it off"
  }
}
