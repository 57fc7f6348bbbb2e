// Reads and writes files.
import io

// Another program has changed the exercise's file since this one read or saved it.
pub data ChangedElsewhere {}

// Drops what editors on Windows add.
fn normalized(text: Str) -> Text { text.trim_prefix("\u{feff}").replace("\r\n", "\n") }

// A file that doesn't exist yet is an empty exercise.
pub fn load(file: Path) -> Text {
  normalized(io.read_text(file) catch io.Error { reason: :missing, .. } { "" })
}

// Saves `text` if the file still holds `last_saved`, or is missing.
pub fn save(file: Path, text: Str, last_saved: Str) {
  io.update(file, contents => {
    if contents is some(bytes) {
      // A save that reported a failure may have been written all the same.
      found = normalized(bytes.utf8() else fail ChangedElsewhere {})
      if found != normalized(last_saved) and found != text { fail ChangedElsewhere {} }
    }

    copy text.bytes
  })
}

pub fn overwrite(file: Path, text: Str) { io.update(file, _ => copy text.bytes) }
