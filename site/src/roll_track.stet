// Where a roll is, as a drawing and in words.
import icons { Icon }
import ../../share/seconds_place { SecondsPlace }
import ../../share/stages { Stage }
import ../../src/rolls { Summary }

pub fn second_name(roll: Summary) -> Str { roll.second?.name else "Nobody" }

pub fn seconds_place(roll: Summary) -> SecondsPlace {
  SecondsPlace.of(roll.stage, roll.second is not none, roll.is_confirmed, roll.is_out_of_seconds)
}

pub fn whereabouts(roll: Summary) -> Text {
  match (roll.stage, roll.my_turn, seconds_place(roll)) {
    (_, _, :needs_partner) => "Needs a partner"
    (_, _, :out_of_seconds) => "No partner is coming"
    (_, some(:second), :unconfirmed) => "Confirm that you're still in"
    (:with_first, some(:first), _) | (:with_second, some(:second), _) => "Your turn to shoot"
    (:with_first, _, _) => "{roll.first.name} is shooting"
    (:to_second, some(:second), _) => "In the post to you"
    (:to_second, _, _) => "In the post to {second_name(roll)}"
    (:with_second, _, _) => "{second_name(roll)} is shooting"
    (:to_lab, _, _) => "In the post to the lab"
    else => Text(roll.stage.label)
  }
}

pub view StageBadge(roll: Summary) {
  live needs_me = (roll.stage, roll.my_turn) is (:with_first, some(:first))
      | (:to_second | :with_second, some(:second))
    or (roll.my_turn is some(:second) and seconds_place(roll) is :unconfirmed)

  <span class="badge" class.primary={@needs_me} class.success={roll.stage is :developed}>
    {whereabouts(roll)}
  </span>
}

pub view Track(roll: Summary) {
  <ol class="track" aria-label="The roll's progress">
    <Stop stage={:with_first} roll={roll} label={roll.first.name} class="first">
      <Icon name={icons.camera}/>
    </Stop>
    <Stop stage={:to_second} roll={roll} label="Post"><Icon name={icons.mail}/></Stop>
    <Stop stage={:with_second} roll={roll} label={second_name(roll)} class="second">
      <Icon name={icons.camera}/>
    </Stop>
    <Stop stage={:to_lab} roll={roll} label="Post"><Icon name={icons.mail}/></Stop>
    <Stop stage={:at_lab} roll={roll} label="Lab"><Icon name={icons.flask_conical}/></Stop>
    <Stop stage={:developed} roll={roll} label="Reveal"><Icon name={icons.sparkles}/></Stop>
  </ol>
}

view Stop(stage: Stage, roll: Summary, label: Str, children: view(), ...li) {
  live is_reached = roll.reached.has(stage)

  <li class.reached={@is_reached} aria-current={if stage == roll.stage { "step" }} ...>
    <span class="dot">children()</span>
    <span class="label">{label}</span>
    if not @is_reached and Int(stage) < Int(roll.stage) { <small>"Not marked"</small> }
  </li>
}
