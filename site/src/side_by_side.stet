// A developed roll, with both photographers' notes beside each frame.
import extra/zoomable { Zoomable }
import ../../src/notes { Frame }
import ../../src/rolls { Summary }
import ./layout { Modal }
import ./light_table { ScanImage }

pub view SideBySide(roll: Summary, frames: List<Frame>) {
  live shown =
    frames.filter(frame => frame.first != "" or frame.second != "" or frame.scan is not none)
  live scanned = frames.filter(frame => frame.scan is not none)
  live both = frames.count(frame => frame.first != "" and frame.second != "")
  var enlarged: Size? = none

  <section>
    <hgroup>
      <h2>"What you both saw"</h2>
      <p>"You both wrote about {@both} of the {frames.size} frames."</p>
    </hgroup>
    if @shown.is_empty() {
      <p class="empty">
        "Neither of you left a note, so the pictures will have to speak for themselves."
      </p>
    }
    <ol class="pairs">
      for frame in @shown {
        <li>
          <NoteCard author={roll.first.name} note={frame.first} class="note first"/>
          <div class="film">
            if frame.scan is not none {
              <button
                class="plain"
                aria-label="Enlarge frame {frame.number}"
                on.click={@enlarged = @scanned.find(frame)}
              >
                <ScanImage roll_id={roll.id} frame={frame}/>
              </button>
            }
            <span class="edge-print">"▸ {frame.number}"</span>
          </div>
          <NoteCard author={roll.second.name} note={frame.second} class="note second"/>
        </li>
      }
    </ol>
  </section>
  if @enlarged is some(index) {
    <Loupe roll={roll} frames={@scanned} index={index} on.show={@enlarged = value}/>
  }
}

// `on.show` gets the index of the frame to go to, or none to close.
view Loupe(roll: Summary, frames: List<Frame>, index: Size, on.show: Size?) {
  frame = frames.get(index) else return

  <Modal aria-label="Enlarged frame" class="loupe" on.close={on.show(none)}>
    <div class="stack">
      <div class="row">
        <h2>"Frame {frame.number}"</h2>
        <button class="ghost end" on.click={on.show(none)}>"Close"</button>
      </div>
      <Zoomable label="Scans" index={index} count={frames.size} on.swipe={on.show(value)}>
        <ScanImage roll_id={roll.id} frame={frame}/>
      </Zoomable>
      <div class="field-row">
        <NoteCard author={roll.first.name} note={frame.first} class="first"/>
        <NoteCard author={roll.second.name} note={frame.second} class="second"/>
      </div>
    </div>
  </Modal>
}

view NoteCard(author: Str, note: Str, ...div) {
  <div ...>
    <strong class="name">{author}</strong>
    if note.is_empty() { <p class="muted">"No note"</p> } else { <p class="words">{note}</p> }
  </div>
}
