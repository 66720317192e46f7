// A button for each thing that this person may do to a roll's journey or its partner.
import calls
import ../../share/stages { Move }
import ../../src/journey { Position }
import ../../src/rolls { Details }
import ../../src/seconds
import ./layout { DialogButtons, Modal, modal_form }
import ./leaving { ReleaseButton, StepOutButton }
import ./parcel_label { ParcelLabel }
import ./roll_track { second_name }

pub view MoveButtons(details: Details) {
  live roll = details.summary

  if not details.moves.is_empty() or details.may_step_out {
    <div class="row moves">
      if details.may_confirm {
        <button
          class="primary"
          on.click={await Server.seconds.confirm(@roll.id, @roll.partner_number)}
        >
          "I'm still in"
        </button>
      }
      // An ordinary check-in gets a new button, or it would be stopped as a decision that's out of
      // date.
      for move in details.moves key (move, @roll.stage.skips_ahead(move)) {
        <MoveButton details={details} move={move}/>
      }
      if details.may_step_out { <StepOutButton roll={@roll}/> }
      if details.may_release { <ReleaseButton roll={@roll}/> }
    </div>
  }
}

table label(move: Move) -> Str {
  :send_on  => "Mark as sent"
  :receive  => "It's arrived"
  :check_in => "Check it in"
  :develop  => "Mark developed"
  :call_off => "Call it off"
}

table consequence(move: Move) -> Str {
  :send_on  => "Confirm once the roll has left your hands. This can't be undone."
  :receive  => "Confirm once the roll is in your hands. It's then your turn to shoot."
  :check_in => "Check that the number on the film matches this roll."
  :develop  => "Both photographers will see each other's notes at once. This can't be undone."
  :call_off => "This ends the swap for both photographers, and can't be undone."
}

view MoveButton(details: Details, move: Move) {
  live roll = details.summary
  live is_expected = not details.must_not_post
  live decision = calls.deciding_on(Position { id: @roll.id, stage: @roll.stage })
  live skips_ahead = @roll.stage.skips_ahead(move)
  var is_asking = false
  var shown_partner = 0  // as of when the dialog opened, since it may change behind that

  <button
    class={
      if move is :call_off { "ghost end" } else if @is_expected and not @skips_ahead { "primary" }
    }
    on.click={
      @shown_partner = @roll.partner_number
      @is_asking = true
    }
  >
    {label(move)}
  </button>
  if @is_asking {
    <Modal aria-label="Roll {@roll.number}" on.close={@is_asking = false}>
      <form
        id={modal_form}
        on.submit={
          await Server.journey.advance(@decision.seen, @shown_partner, move, form)
          @is_asking = false
        }
      >
        <h2>"Roll {@roll.number}: {label(move).lower_ascii()}?"</h2>
        <p>{consequence(move)}</p>
        if move is :send_on and @roll.stage is :with_first and @roll.partner_number > 1 {
          <p class="alert warning">
            "Your partner is now {second_name(@roll)}. If you've already posted the roll to someone else, call it off instead."
          </p>
        }
        if move is :send_on and details.has_address_changed { <ParcelLabel details={details}/> }
        if @skips_ahead {
          <p class="alert warning">
            "{second_name(@roll)} hasn't marked this roll as sent to the lab. Only check it in if it's in your hands. Both photographers will be emailed, and will see your name and your reason in its history."
          </p>
        }
        if move is :send_on {
          <label>"Message (optional)" <textarea name="message" rows="3"></textarea></label>
          <small class="muted">
            "Add a tracking number, or how you loaded the film. Your partner and the lab see this at once, so no spoilers."
          </small>
        } else if move is :call_off or @skips_ahead {
          <label>"Reason" <textarea name="message" rows="3"></textarea></label>
        }
        <DialogButtons accept="Confirm" on.cancel={@is_asking = false}/>
      </form>
    </Modal>
  }
}
