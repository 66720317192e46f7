// How the lab corrects a roll's number of frames.
import calls
import ../../src/counting
import ../../src/rolls { Summary }
import ./layout { DialogButtons, Field, Modal, modal_form }

pub view CorrectFramesButton(roll: Summary, count: Int) {
  // It's as of when the dialog opened, since a colleague may change the number behind that.
  var shown: Int? = none

  <button class="small end" on.click={@shown = count}>"Correct the number of frames"</button>
  if @shown is some(shown) {
    <Modal aria-label="Roll {roll.number}" on.close={@shown = none}>
      <form
        id={modal_form}
        on.submit={
          await correct(roll, shown, form)
          @shown = none
        }
      >
        <h2>"Roll {roll.number}: how many frames?"</h2>
        <Field label="Frames" name="count" value="{shown}" inputmode="numeric" autofocus/>
        <small class="muted">"The photographers will see the new number, and aren't emailed."</small>
        <DialogButtons accept="Save" on.cancel={@shown = none}/>
      </form>
    </Modal>
  }
}

// This takes text, so that what isn't a whole number is refused with the range too.
fn correct(roll: Summary, shown: Int, count: Text) {
  number = count.trim().to_int() else fail calls.invalid(roll.size.range_text(), field: "count")
  await Server.counting.correct(roll.id, shown, number)
}
