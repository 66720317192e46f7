// How a second photographer leaves a roll that hasn't been posted.
import router
import widgets/toasts
import ../../src/rolls { Summary }
import ../../src/seconds
import ./layout { DialogButtons, Modal, modal_form }

pub view StepOutButton(roll: Summary) {
  var is_asking = false

  <button on.click={@is_asking = true}>"Step out"</button>
  if @is_asking {
    <Modal aria-label="Roll {roll.number}" on.close={@is_asking = false}>
      <form
        id={modal_form}
        on.submit={
          await Server.seconds.step_out(roll.id, roll.partner_number, form)
          toasts.show("You've stepped out of roll {roll.number}.")
          router.replace("/")
        }
      >
        <h2>"Roll {roll.number}: step out?"</h2>
        <p>
          "We'll look for a new partner for {roll.first.name}, and won't pair you two again. The roll still counts toward your three a week. This can't be undone."
        </p>
        <ReasonField/>
        <DialogButtons accept="Confirm" on.cancel={@is_asking = false}/>
      </form>
    </Modal>
  }
}

view ReasonField() {
  <label>"Reason" <textarea name="reason" rows="3"></textarea></label>
  <small class="muted">
    "The first photographer, the lab and any later partner can read this."
  </small>
}
