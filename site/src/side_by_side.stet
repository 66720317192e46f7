// A developed roll, with both photographers' notes beside each frame.
import ../../src/notes { Frame }
import ../../src/rolls { Summary }

pub view SideBySide(roll: Summary, frames: List<Frame>) {
  live shown = frames.filter(frame => frame.first != "" or frame.second != "")
  live both = frames.count(frame => frame.first != "" and frame.second != "")

  <section>
    <hgroup>
      <h2>"What you both saw"</h2>
      <p>"You both wrote about {@both} of the {frames.size} frames."</p>
    </hgroup>
    if @shown.is_empty() {
      <p class="empty">
        "Neither of you left a note, so the pictures will have to speak for themselves."
      </p>
    }
    <ol class="pairs">
      for frame in @shown {
        <li>
          <NoteCard author={roll.first.name} note={frame.first} class="note first"/>
          <div class="film">
            <span class="edge-print">"▸ {frame.number}"</span>
          </div>
          <NoteCard author={roll.second.name} note={frame.second} class="note second"/>
        </li>
      }
    </ol>
  </section>
}

view NoteCard(author: Str, note: Str, ...div) {
  <div ...>
    <strong class="name">{author}</strong>
    if note.is_empty() { <p class="muted">"No note"</p> } else { <p class="words">{note}</p> }
  </div>
}
