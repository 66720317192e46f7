// A developed roll, with both photographers' notes beside each frame.
import extra/zoomable { Zoomable }
import ../../src/notes { Frame }
import ../../src/rolls { Summary }
import ./layout { Modal }
import ./light_table { ScanImage }
import ./roll_track { second_name }

pub view SideBySide(roll: Summary, frames: List<Frame>) {
  live shown =
    frames.filter(frame => frame.first != "" or frame.second != "" or frame.scan is not none)
  live both = frames.count(frame => frame.first != "" and frame.second != "")
  var enlarged: Int? = none  // a frame's number, since scans can come and go meanwhile

  <section>
    <hgroup>
      <h2>"What you both saw"</h2>
      <p>"You both wrote about {@both} of the {frames.size} frames."</p>
    </hgroup>
    if @shown.is_empty() {
      <p class="empty">
        "Neither of you left a note, so the pictures will have to speak for themselves."
      </p>
    }
    <ol class="pairs">
      for frame in @shown {
        <li>
          <NoteCard author={roll.first.name} note={frame.first} class="note first"/>
          <div class="film">
            if frame.scan is not none {
              <button
                class="plain"
                aria-label="Enlarge frame {frame.number}"
                on.click={@enlarged = frame.number}
              >
                <ScanImage roll_id={roll.id} frame={frame}/>
              </button>
            }
            <span class="edge-print">"▸ {frame.number}"</span>
          </div>
          <NoteCard author={second_name(roll)} note={frame.second} class="note second"/>
        </li>
      }
    </ol>
  </section>
  if @enlarged is some(number) {
    <Loupe roll={roll} frames={frames} number={number} on.show={@enlarged = value}/>
  }
}

// `on.show` gets the number of the frame to go to, or none to close.
view Loupe(roll: Summary, frames: List<Frame>, number: Int, on.show: Int?) {
  // The frame that's up stays among them if the lab removes its scan.
  live slides = frames.filter(frame => frame.scan is not none or frame.number == number)

  index = @slides.find_where(slide => slide.number == number) else return
  frame = @slides[index]

  <Modal aria-label="Enlarged frame" class="loupe" on.close={on.show(none)}>
    <div class="stack">
      <div class="row">
        <h2>"Frame {frame.number}"</h2>
        <button class="ghost end" on.click={on.show(none)}>"Close"</button>
      </div>
      <Zoomable
        label="Scans"
        index={index}
        count={@slides.size}
        on.swipe={on.show(@slides.get(value)?.number)}
      >
        <ScanImage roll_id={roll.id} frame={frame}/>
        if frame.scan is none { <p class="empty">"The lab has removed this scan."</p> }
      </Zoomable>
      <div class="field-row">
        <NoteCard author={roll.first.name} note={frame.first} class="first"/>
        <NoteCard author={second_name(roll)} note={frame.second} class="second"/>
      </div>
    </div>
  </Modal>
}

view NoteCard(author: Str, note: Str, ...div) {
  <div ...>
    <strong class="name">{author}</strong>
    if note.is_empty() { <p class="muted">"No note"</p> } else { <p class="words">{note}</p> }
  </div>
}
