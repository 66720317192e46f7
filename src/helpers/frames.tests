// Putting notes and scans on a roll's frames, and reading them back.
import calls { Edit, ExportCall }
import codec
import test_tabs { BrowserTab, css }
import server/scenarios { TestClient }
import ../notes
import ../scans
import ../state { Note }
import ./swaps { Swap }

pub fn new_note(swap: Swap, number: Int, text: Note) -> ExportCall<Note> {
  Server.notes.write(swap.id, number, Edit.of("", text))
}

pub fn notes_seen_by(person: TestClient, swap: Swap) -> List<Text> {
  frames = person.send(Server.notes.sheet(swap.id)).frames
  frames
    .filter(it => it.first != "" or it.second != "")
    .map(it => "{it.number}: {it.first}/{it.second}")
}

pub fn tiny_gif() -> List<u8> {
  codec.from_base64("R0lGODlhAQABAIAAAAAAAP///yH5BAEAAAAALAAAAAABAAEAAAIBRAA7")
    else panic("it's base64")
}

// A word at the end of each picture says whose it is.
pub fn gif_marked(mark: Str) -> List<u8> { concat([tiny_gif(), "<{mark}>"]) }

pub fn new_scan(
  id: Str,
  name: Str,
  bytes: List<u8>? = none,
  replacing: Text? = none,
) -> ExportCall<()> {
  picture: calls.Upload<10_000_000> = calls.Upload {
    client_file_name: name,
    client_content_type: "image/gif",
    bytes: bytes else tiny_gif(),
  }

  Server.scans.add(id, picture, replacing)
}

pub fn drop_scans(tab: BrowserTab, names: [Text]) {
  for name in names { tab.add_file(name, "image/gif", gif_marked("mine")) }
  tab.drop_files(css(".drop-zone"), names.map(name => name[..]))
}

pub fn scan_version(person: TestClient, id: Str, number: Int) -> Text {
  person.send(Server.notes.sheet(id)).frames[number - 1].scan else ""
}

// The frames that have one.
pub fn scans_seen_by(person: TestClient, swap: Swap) -> List<Int> {
  frames = person.send(Server.notes.sheet(swap.id)).frames
  frames.filter(frame => frame.scan is not none).map(frame => frame.number)
}
