// Where the lab adds and removes a roll's scans.
import icons { Icon }
import uploads
import widgets/dialog
import ../../share/scan_names { frame_named_in }
import ../../src/notes { Frame }
import ../../src/rolls { Details }
import ../../src/scans
import ./frame_count { CorrectFramesButton }

action upload(roll_id: Text, file: File, replacing: Text?) {
  overlap if running

  _ = await uploads.send(
    file,
    () => await Server.scans.add(roll_id, file, replacing),
    group: roll_id,
  )
}

// The answer covers the scans as they are now, so the server won't replace one that comes later.
action add_files(roll_id: Text, roll_number: Int, scanned: List<Frame>, files: List<File>) {
  overlap if running

  var clashes = List<(File, Frame)>()
  for file in files {
    match frame_replaced_by(Files.name(file), roll_number, scanned) {
      some(frame) => clashes.push((file, frame))
      none => upload(roll_id, file, none)
    }
  }

  if clashes.is_empty() { return }
  numbers =
    scanned.map(frame => frame.number).filter(n => clashes.any(((_, frame)) => frame.number == n))
  agrees = await dialog.confirm(
    replacing_question(numbers),
    detail: "This can't be undone. Any files for other frames are added either way.",
    accept: "Replace",
    decline: "Don't replace",
    is_destructive: true,
  )
  if not agrees { return }
  for (file, frame) in clashes { upload(roll_id, file, frame.scan) }
}

// A file with a bad name replaces nothing, and the server says what's wrong with it.
fn frame_replaced_by(file_name: Str, roll_number: Int, scanned: [Frame]) -> Frame? {
  number = frame_named_in(file_name, roll_number) catch _ { return none }
  scanned.first_where(frame => frame.number == number)
}

fn replacing_question(numbers: [Int]) -> Text {
  words = numbers.map(number => "{number}")
  last = words.size - 1
  if last == 0 { return "Replace the scan of frame {words[0]}?" }
  "Replace the scans of frames {words[..last].join(", ")} and {words[last]}?"
}

pub view LightTable(details: Details, frames: List<Frame>, may_add: Bool) {
  live roll = details.summary
  live scanned = frames.filter(frame => frame.scan is not none)

  <section>
    <div class="row">
      <hgroup>
        <h2>"Scans"</h2>
        <p>
          "{@scanned.size} of {frames.size} frames scanned. "
          if may_add {
            "The photographers see them once the roll is marked developed."
          } else {
            "The roll was called off, so the photographers never see them."
          }
        </p>
      </hgroup>
      if may_add { <CorrectFramesButton details={details}/> }
    </div>
    if may_add {
      <uploads.DropZone class="empty" on.files={add_files(@roll.id, @roll.number, @scanned, value)}>
        <p>
          "Drop scans here. The last number in a file's name is its frame, as in roll{@roll.number}-12.jpg."
        </p>
        <uploads.FileButton
          accept="image/*"
          on.files={add_files(@roll.id, @roll.number, @scanned, value)}
        >
          "Add scans"
        </uploads.FileButton>
        <uploads.UploadList group={@roll.id}/>
      </uploads.DropZone>
    }
    <ol class="contact-sheet">
      for frame in @scanned { <Slide roll_id={@roll.id} frame={frame}/> }
    </ol>
  </section>
}

view Slide(roll_id: Text, frame: Frame) {
  <li class="film">
    <ScanImage roll_id={roll_id} frame={frame}/>
    <div class="row">
      <span class="edge-print">"▸ {frame.number}"</span>
      <button
        class="plain edge-print end"
        aria-label="Remove scan {frame.number}"
        on.click={
          version = copy frame.scan else return
          if await dialog.confirm("Remove this scan?", accept: "Remove it", is_destructive: true) {
            await Server.scans.remove(roll_id, frame.number, version)
          }
        }
      >
        <Icon name={icons.x}/>
      </button>
    </div>
  </li>
}

// The version is in the address, so that a browser fetches a scan that has been replaced.
pub view ScanImage(roll_id: Text, frame: Frame) {
  if frame.scan is some(version) {
    <img
      class="scan"
      src="/scans/{roll_id}/{frame.number}?version={version}"
      alt="Scan of frame {frame.number}"
      loading="lazy"
    />
  }
}
