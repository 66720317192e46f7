// The film that's in a roll, and the first photographer's form for saying so.
import editing { Draft }
import ../../src/loading
import ../../src/rolls { Details }
import ./layout { DialogButtons, Field, Modal, modal_form }

pub view FilmPanel(details: Details) {
  live film = details.film
  var is_editing = false

  <div class="row">
    <h2>"The film"</h2>
    if details.may_load {
      <button class="small end" on.click={@is_editing = true}>"Say what you loaded"</button>
    }
  </div>
  <p class="film film-facts">
    if not @film.stock.is_blank() { <strong>{@film.stock}</strong> }
    <span class="edge-print">
      "{details.summary.size.label} · ISO {@film.speed} · {@film.frames.with_noun("frame", "frames")}"
    </span>
  </p>
  if details.frame_count < @film.frames {
    <small class="muted">
      "The lab counted {details.frame_count.with_noun("frame", "frames")}. The rest are kept for the note on frame {@film.frames}."
    </small>
  }
  if @is_editing {
    <FilmEditor details={details} on.close={@is_editing = false}/>
  }
}

view FilmEditor(details: Details, on.close) {
  var draft = Draft.of(details.film)

  <Modal aria-label="The film" on.close={on.close()}>
    <form
      id={modal_form}
      edits={edit @draft}
      key={details.summary.id}
      on.submit={
        await Server.loading.change(details.summary.id, form)
        on.close()
      }
    >
      <h2>"What did you load?"</h2>
      <Field label="Film stock" value={edit @draft.stock} placeholder="Ilford HP5 Plus" autofocus/>
      <div class="field-row">
        <label>
          "ISO"
          <select value={edit @draft.speed}>
            for speed in details.shared_speeds { <option value="{speed}">"{speed}"</option> }
          </select>
        </label>
        <Field label="Frames" value={edit @draft.frames} inputmode="numeric"/>
      </div>
      <small class="muted">
        if details.summary.second is none {
          "Only the speeds that your camera accepts are listed."
        } else {
          "Only the speeds that both cameras accept are listed."
        }
      </small>
      <DialogButtons accept="Save" on.cancel={on.close()}/>
    </form>
  </Modal>
}
