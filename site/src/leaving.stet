// How a second photographer leaves a roll that hasn't been posted.
import router
import widgets/toasts
import ../../share/turns { most_seconds }
import ../../src/rolls { Summary }
import ../../src/seconds
import ./layout { DialogButtons, Modal, modal_form }
import ./roll_track { second_name }

pub view StepOutButton(roll: Summary) {
  var is_asking = false

  <button on.click={@is_asking = true}>"Step out"</button>
  if @is_asking {
    <Modal aria-label="Roll {roll.number}" on.close={@is_asking = false}>
      <form
        id={modal_form}
        on.submit={
          await Server.seconds.step_out(roll.id, roll.partner_number, form)
          toasts.show("You've stepped out of roll {roll.number}.")
          router.replace("/")
        }
      >
        <h2>"Roll {roll.number}: step out?"</h2>
        <p>
          "{what_follows(roll.partner_number)} It still counts toward your three a week, and we won't pair you with {roll.first.name} again. This can't be undone."
        </p>
        <ReasonField/>
        <DialogButtons accept="Confirm" on.cancel={@is_asking = false}/>
      </form>
    </Modal>
  }
}

pub view ReleaseButton(roll: Summary) {
  var is_asking = false

  // Both are as of when the dialog opened, since the partner may change behind that.
  var shown_partner = 0
  var name = ""

  <button
    on.click={
      @shown_partner = roll.partner_number
      @name = second_name(roll)
      @is_asking = true
    }
  >
    "Release the second"
  </button>
  if @is_asking {
    <Modal aria-label="Roll {roll.number}" on.close={@is_asking = false}>
      <form
        id={modal_form}
        on.submit={
          await Server.seconds.release(roll.id, @shown_partner, form)
          @is_asking = false
        }
      >
        <h2>"Roll {roll.number}: release {@name}?"</h2>
        <p>
          "This takes them off the roll. {what_follows(@shown_partner)} If the film has already gone to them, call the roll off instead. This can't be undone."
        </p>
        <ReasonField/>
        <DialogButtons accept="Confirm" on.cancel={@is_asking = false}/>
      </form>
    </Modal>
  }
}

fn what_follows(partner_number: Int) -> Text {
  if partner_number < most_seconds { return "We'll look for a new partner for the roll." }
  "The roll has had {partner_number} partners, and won't get another."
}

view ReasonField() {
  <label>"Reason" <textarea name="reason" rows="3"></textarea></label>
  <small class="muted">
    "The first photographer, the lab and any later partner can read this."
  </small>
}
