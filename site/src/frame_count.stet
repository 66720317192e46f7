// How the lab corrects a roll's number of frames.
import calls
import ../../src/counting
import ../../src/rolls { Details, Summary }
import ./layout { DialogButtons, Field, Modal, modal_form }

pub view CorrectFramesButton(details: Details) {
  live roll = details.summary
  var is_asking = false

  // Both are as of when the dialog opened, since a colleague may change the number behind that.
  var shown = 0
  var corrections = 0

  <button
    class="small end"
    on.click={
      @shown = details.frame_count
      @corrections = details.corrections
      @is_asking = true
    }
  >
    "Correct the number of frames"
  </button>
  if @is_asking {
    <Modal aria-label="Roll {@roll.number}" on.close={@is_asking = false}>
      <form
        id={modal_form}
        on.submit={
          // allow(unchecked-edit): the server refuses it if there's been another correction
          await correct(@roll, @corrections, form)
          @is_asking = false
        }
      >
        <h2>"Roll {@roll.number}: how many frames?"</h2>
        <Field label="Frames" name="count" value="{@shown}" inputmode="numeric" autofocus/>
        <small class="muted">
          "The photographers will see the new number, and aren't emailed."
        </small>
        <DialogButtons accept="Save" on.cancel={@is_asking = false}/>
      </form>
    </Modal>
  }
}

// This takes text, so that what isn't a whole number is refused with the range too.
fn correct(roll: Summary, corrections: Int, count: Text) {
  number = count.trim().to_int() else fail calls.invalid(roll.size.range_text(), field: "count")
  await Server.counting.correct(roll.id, corrections, number)
}
