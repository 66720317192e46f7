// A photographer's own notes before development, laid out like a contact sheet.
import editing { Draft }
import ../../share/turns { Turn }
import ../../src/notes { Frame, Note, Sheet }
import ./layout { Modal, modal_form }

fn note_by(turn: Turn, frame: Frame) -> Note {
  if turn is :first { frame.first } else { frame.second }
}

pub view Notebook(roll_id: Text, sheet: Sheet, turn: Turn) {
  live noted = sheet.frames.count(frame => note_by(turn, frame) != "")
  var open_number: Int? = none

  <section>
    <hgroup>
      <h2>"Your secret notes"</h2>
      <p>
        "{@noted} of {sheet.frames.size} frames noted."
        if sheet.may_write {
          " Choose a frame to say what you shot. Your partner sees nothing until development."
        }
      </p>
    </hgroup>
    <ol class="contact-sheet">
      for frame in sheet.frames {
        note = note_by(turn, frame)
        <li class="film">
          <button
            class="plain {turn.name}"
            class.noted={note != ""}
            aria-label="Frame {frame.number}"
            title={note}
            on.click={@open_number = frame.number}
          >
            <span class="edge-print">"▸ {frame.number}"</span>
            <span class="subject">{note}</span>
          </button>
        </li>
      }
    </ol>
  </section>
  if @open_number is some(number) {
    // The lab may have taken the frame away meanwhile, which mustn't drop what's being typed.
    note = sheet.frames.get(number - 1).map(frame => note_by(turn, frame)) else ""

    <Modal aria-label="Your note" on.close={@open_number = none}>
      if sheet.may_write {
        <NoteForm
          key={number}
          roll_id={roll_id}
          number={number}
          note={note}
          is_last={number >= sheet.frames.size}
          on.open={@open_number = value}
        />
      } else {
        <div class="stack">
          <h2>"Frame {number}"</h2>
          <p>
            if note == "" { "No note" } else { {note} }
          </p>
          <button on.click={@open_number = none}>"Close"</button>
        </div>
      }
    </Modal>
  }
}

// `on.open` gets the frame to go on to, or none to close.
view NoteForm(roll_id: Text, number: Int, note: Note, is_last: Bool, on.open: Int?) {
  var draft = Draft.of(note)
  var next: Int? = none

  <form
    id={modal_form}
    edits={edit @draft}
    key={number}
    on.submit={
      await Server.notes.write(roll_id, number, form)
      on.open(@next)
    }
  >
    <h2>"Frame {number}"</h2>
    <label>
      "What did you shoot?"
      <textarea
        value={edit @draft}
        rows="4"
        placeholder="Gulls over the harbor, f/11 at 1/500"
        autofocus
      ></textarea>
    </label>
    <footer>
      <button class="primary" on.click={@next = none}>"Save"</button>
      if not is_last {
        <button on.click={@next = number + 1}>"Save and wind on"</button>
      }
      <button type="button" class="ghost" on.click={on.open(none)}>"Cancel"</button>
    </footer>
  </form>
}
