// What happens to a roll next, with a button for each move that this person may make.
import calls
import locale
import ../../share/film { FilmSize }
import ../../share/stages { Move, Stage }
import ../../src/journey { Position }
import ../../src/rolls { Details, Summary }
import ../../src/seconds
import ./layout { DialogButtons, Modal, modal_form }
import ./leaving { ReleaseButton, StepOutButton }
import ./roll_track { needs_partner, second_name }

pub view NextStep(details: Details) {
  if details.must_not_post {
    <p class="alert warning">
      "{second_name(details.summary)} is unavailable, so don't post the roll. You can release them or call it off"
      if details.summary.is_confirmed {
        ", or mark it as sent if it has already gone."
      } else {
        "."
      }
    </p>
  } else if details.summary.is_out_of_seconds {
    <p class="alert warning">
      "This roll has lost {details.leavers.size} partners, so no partner is coming. Call it off."
    </p>
  } else if needs_partner(details.summary) {
    <p class="advice">
      "This roll needs a partner, so it can't be posted yet."
      if details.may_load {
        " Keep shooting and writing notes. We'll email you when we find someone whose camera takes this film. If you had already posted it, call it off."
      }
    </p>
  } else if details.may_confirm {
    <p class="advice">
      "Are you still in? {details.summary.first.name} can't see your address or post you the roll until you confirm."
    </p>
  } else {
    <p class="advice">{advice(details.summary)}</p>
    if details.summary.stage is :with_first and not details.summary.is_confirmed {
      <p class="alert">
        "{second_name(details.summary)} has yet to confirm that they're still in, so the roll can't be posted."
        if details.confirmation_deadline is some(deadline) {
          " From {locale.date_time(deadline)}, you can release them."
        }
      </p>
    }
  }
  <ParcelLabel details={details}/>
  if details.needs_colleague and lab_work_left(details.summary.stage) is some(work) {
    <p class="alert">"You're one of this roll's photographers, so a colleague has to {work}."</p>
  }
  if not details.moves.is_empty() or details.may_step_out {
    <div class="row moves">
      if details.may_confirm {
        <button
          class="primary"
          on.click={
            await Server.seconds.confirm(details.summary.id, details.summary.partner_number)
          }
        >
          "I'm still in"
        </button>
      }
      // An ordinary check-in gets a new button, or it would be stopped as a decision that's out of
      // date.
      for move in details.moves key (move, details.summary.stage.skips_ahead(move)) {
        <MoveButton details={details} move={move}/>
      }
      if details.may_step_out { <StepOutButton roll={details.summary}/> }
      if details.may_release { <ReleaseButton roll={details.summary}/> }
    </div>
  }
}

view ParcelLabel(details: Details) {
  if details.send_to is some(parcel) {
    <div class="parcel-label">
      <small class="muted">"Send it to"</small>
      <strong>{parcel.name}</strong>
      if parcel.address.is_blank() {
        <p>"Hand it in, or ask the lab for its address."</p>
      } else {
        <address>{parcel.address}</address>
      }
    </div>
  }
  if details.has_address_changed {
    <p class="alert warning">
      "{second_name(details.summary)}'s address has changed. Any label that you've already written may have the old one."
    </p>
  }
}

fn advice(roll: Summary) -> Text {
  (first, second) = (roll.first.name, second_name(roll))
  match (roll.stage, roll.my_turn) {
    (:with_first, some(:first)) if roll.partner_number > 1 => "Carry on with the same roll, which will now go to {second}. Mark where its first frame starts, and underexpose by one stop. Once it's shot, {rewinding(roll.size)}, and write “Roll {roll.number}” on it."
    (:with_first, some(:first)) => "Load a fresh roll, and mark where the first frame starts so that {second} can line up with it. Underexpose by one stop, since every frame gets light twice. Then {rewinding(roll.size)}, and write “Roll {roll.number}” on it."
    (:with_first, _) => "{first} has the roll, and will post it when it's shot."
    (:to_second, some(:second)) => "{first} has posted the roll. Tell us when it reaches you."
    (:to_second, _) => "The roll is on its way to {second}, who will say when it arrives."
    (:with_second, some(:second)) => "Line the film up with {first}'s mark, and shoot over every frame. Underexpose by one stop, since the film has already seen light once."
    (:with_second, _) =>
      "{second} is shooting over the frames, and will then send the roll to the lab."
    (:to_lab, _) => "Both exposures are done, and the roll is on its way to the lab."
    (:at_lab, _) => "The roll is at the lab, waiting to be developed."
    (:developed, _) => "The roll is out of the tank, and the secret is out with it."
    (:called_off, _) => "This roll was called off, so its notes stay secret for good."
  }
}

table lab_work_left(stage: Stage) -> Str? {
  :called_off => none
  :developed  => "add or remove its scans"
  :at_lab     => "add or remove its scans, and mark it developed"
  else        => "check it in, add or remove its scans, and mark it developed"
}

table rewinding(size: FilmSize) -> Str {
  :size_135 => "rewind it with the leader left out"
  else      => "respool it to the start in total darkness"
}

table label(move: Move) -> Str {
  :send_on  => "Mark as sent"
  :receive  => "It's arrived"
  :check_in => "Check it in"
  :develop  => "Mark developed"
  :call_off => "Call it off"
}

table consequence(move: Move) -> Str {
  :send_on  => "Confirm once the roll has left your hands. This can't be undone."
  :receive  => "Confirm once the roll is in your hands. It's then your turn to shoot."
  :check_in => "Check that the number on the film matches this roll."
  :develop  => "Both photographers will see each other's notes at once. This can't be undone."
  :call_off => "This ends the swap for both photographers, and can't be undone."
}

view MoveButton(details: Details, move: Move) {
  live roll = details.summary
  live is_expected = not details.must_not_post
  live decision = calls.deciding_on(Position { id: @roll.id, stage: @roll.stage })
  live skips_ahead = @roll.stage.skips_ahead(move)
  var is_asking = false
  var shown_partner = 0  // as of when the dialog opened, since it may change behind that

  <button
    class={
      if move is :call_off { "ghost end" } else if @is_expected and not @skips_ahead { "primary" }
    }
    on.click={
      @shown_partner = @roll.partner_number
      @is_asking = true
    }
  >
    {label(move)}
  </button>
  if @is_asking {
    <Modal aria-label="Roll {@roll.number}" on.close={@is_asking = false}>
      <form
        id={modal_form}
        on.submit={
          await Server.journey.advance(@decision.seen, @shown_partner, move, form)
          @is_asking = false
        }
      >
        <h2>"Roll {@roll.number}: {label(move).lower_ascii()}?"</h2>
        <p>{consequence(move)}</p>
        if move is :send_on and @roll.stage is :with_first and @roll.partner_number > 1 {
          <p class="alert warning">
            "Your partner is now {second_name(@roll)}. If you've already posted the roll to someone else, call it off instead."
          </p>
        }
        if move is :send_on and details.has_address_changed { <ParcelLabel details={details}/> }
        if @skips_ahead {
          <p class="alert warning">
            "{second_name(@roll)} hasn't marked this roll as sent to the lab. Only check it in if it's in your hands. Both photographers will be emailed, and will see your name and your reason in its history."
          </p>
        }
        if move is :send_on {
          <label>"Message (optional)" <textarea name="message" rows="3"></textarea></label>
          <small class="muted">
            "Add a tracking number, or how you loaded the film. Your partner and the lab see this at once, so no spoilers."
          </small>
        } else if move is :call_off or @skips_ahead {
          <label>"Reason" <textarea name="message" rows="3"></textarea></label>
        }
        <DialogButtons accept="Confirm" on.cancel={@is_asking = false}/>
      </form>
    </Modal>
  }
}
