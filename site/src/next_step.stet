// What happens to a roll next, in words, above the buttons for it.
import locale
import ../../share/film { FilmSize }
import ../../share/stages { Stage }
import ../../src/rolls { Details, Summary }
import ./move_buttons { MoveButtons }
import ./parcel_label { ParcelLabel }
import ./roll_track { second_name, seconds_place }

pub view NextStep(details: Details) {
  if details.must_not_post {
    <DontPost roll={details.summary}/>
  } else {
    <Advice details={details}/>
  }
  <ParcelLabel details={details}/>
  if details.needs_colleague and lab_work_left(details.summary.stage) is some(work) {
    <p class="alert">"You're one of this roll's photographers, so a colleague has to {work}."</p>
  }
  <MoveButtons details={details}/>
}

view DontPost(roll: Summary) {
  <p class="alert warning">
    "{second_name(roll)} is unavailable, so don't post the roll. You can release them or call it off"
    if seconds_place(roll) is :confirmed {
      ", or mark it as sent if it has already gone."
    } else {
      "."
    }
  </p>
}

view Advice(details: Details) {
  live roll = details.summary

  match seconds_place(@roll) {
    :out_of_seconds => <p class="alert warning">
      "This roll has lost {details.leavers.size} partners, so no partner is coming. Call it off."
    </p>
    :needs_partner => <p class="advice">
      "This roll needs a partner, so it can't be posted yet."
      if @roll.my_turn is some(:first) {
        " Keep shooting and writing notes. We'll email you when we find someone whose camera takes this film. If you had already posted it, call it off."
      }
    </p>
    :unconfirmed if details.may_confirm => <p class="advice">
      "Are you still in? {@roll.first.name} can't see your address or post you the roll until you confirm."
    </p>
    :unconfirmed => {
      <p class="advice">{advice(@roll)}</p>
      <p class="alert">
        "{second_name(@roll)} has yet to confirm that they're still in, so the roll can't be posted."
        if details.confirmation_deadline is some(deadline) {
          " From {locale.date_time(deadline)}, you can release them."
        }
      </p>
    }
    :confirmed | :closed => <p class="advice">{advice(@roll)}</p>
  }
}

fn advice(roll: Summary) -> Text {
  (first, second) = (roll.first.name, second_name(roll))
  match (roll.stage, roll.my_turn) {
    (:with_first, some(:first)) if roll.partner_number > 1 => "Carry on with the same roll, which will now go to {second}. Mark where its first frame starts, and underexpose by one stop. Once it's shot, {rewinding(roll.size)}, and write “Roll {roll.number}” on it."
    (:with_first, some(:first)) => "Load a fresh roll, and mark where the first frame starts so that {second} can line up with it. Underexpose by one stop, since every frame gets light twice. Then {rewinding(roll.size)}, and write “Roll {roll.number}” on it."
    (:with_first, _) => "{first} has the roll, and will post it when it's shot."
    (:to_second, some(:second)) => "{first} has posted the roll. Tell us when it reaches you."
    (:to_second, _) => "The roll is on its way to {second}, who will say when it arrives."
    (:with_second, some(:second)) => "Line the film up with {first}'s mark, and shoot over every frame. Underexpose by one stop, since the film has already seen light once."
    (:with_second, _) =>
      "{second} is shooting over the frames, and will then send the roll to the lab."
    (:to_lab, _) => "Both exposures are done, and the roll is on its way to the lab."
    (:at_lab, _) => "The roll is at the lab, waiting to be developed."
    (:developed, _) => "The roll is out of the tank, and the secret is out with it."
    (:called_off, _) => "This roll was called off, so its notes stay secret for good."
  }
}

table rewinding(size: FilmSize) -> Str {
  :size_135 => "rewind it with the leader left out"
  else      => "respool it to the start in total darkness"
}

table lab_work_left(stage: Stage) -> Str? {
  :called_off => none
  :developed  => "add or remove its scans"
  :at_lab     => "add or remove its scans, and mark it developed"
  else        => "check it in, add or remove its scans, and mark it developed"
}
