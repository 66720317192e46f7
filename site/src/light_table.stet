// Where the lab adds a roll's scans.
import icons { Icon }
import uploads
import widgets/dialog
import ../../src/notes { Frame }
import ../../src/scans

action upload(roll_id: Text, file: File) {
  overlap if running

  _ = await uploads.send(file, () => await Server.scans.add(roll_id, file), group: roll_id)
}

pub view LightTable(roll_id: Text, roll_number: Int, frames: List<Frame>) {
  live scanned = frames.filter(frame => frame.scan is not none)

  <section>
    <hgroup>
      <h2>"Scans"</h2>
      <p>
        "{@scanned.size} of {frames.size} frames scanned. The photographers see them once the roll is marked developed."
      </p>
    </hgroup>
    <uploads.DropZone class="empty" on.files={for file in value { upload(roll_id, file) }}>
      <p>"Drop scans here. The last number in a file's name is its frame, as in roll{roll_number}-12.jpg."</p>
      <uploads.FileButton accept="image/*" on.files={for file in value { upload(roll_id, file) }}>
        "Add scans"
      </uploads.FileButton>
      <uploads.UploadList group={roll_id}/>
    </uploads.DropZone>
    <ol class="contact-sheet">
      for frame in @scanned { <Slide roll_id={roll_id} frame={frame}/> }
    </ol>
  </section>
}

view Slide(roll_id: Text, frame: Frame) {
  <li class="film">
    <ScanImage roll_id={roll_id} frame={frame}/>
    <div class="row">
      <span class="edge-print">"▸ {frame.number}"</span>
      <button
        class="plain edge-print end"
        aria-label="Remove scan {frame.number}"
        on.click={
          version = copy frame.scan else return
          if await dialog.confirm("Remove this scan?", accept: "Remove it", is_destructive: true) {
            await Server.scans.remove(roll_id, frame.number, version)
          }
        }
      >
        <Icon name={icons.x}/>
      </button>
    </div>
  </li>
}

// The version is in the address, so that a browser fetches a scan that has been replaced.
pub view ScanImage(roll_id: Text, frame: Frame) {
  if frame.scan is some(version) {
    <img
      class="scan"
      src="/scans/{roll_id}/{frame.number}?version={version}"
      alt="Scan of frame {frame.number}"
      loading="lazy"
    />
  }
}
