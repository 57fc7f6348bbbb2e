// Reads and writes files.
import big { Integer }
import file_details
import file_trees
import io
import system
import ./handout
import ./line_breaks

// The exercise's file, the folder that it's in, and the folder that holds its exports.
pub data Places { file: Path, folder: Path, exports: Path }

// Another program has changed the exercise's file since this one read or saved it.
pub data ChangedElsewhere {}

// Nobody has permission to write the exercise's file.
pub data ReadOnly {}

// How long a save waits for another editor's. After a signal, this leaves time to put the text
// aside.
const max_wait = 2s

// Drops a byte-order mark, and ends every line in LF.
fn normalized(text: Str) -> Text { line_breaks.to_lf(text.trim_prefix("\u{feff}")) }

// A file that doesn't exist yet is an empty exercise.
pub fn load(file: Path) -> Text {
  normalized(io.read_text(file) catch io.Error { reason: :missing, .. } { "" })
}

// Whether the file can be read, and has just this text.
pub fn holds(file: Path, text: Str) -> Bool {
  normalized(io.read_text(file) catch _ { return false }) == text
}

const write_permissions = 0o222

// The system would let root replace such a file.
fn refuse_if_read_only(file: Path) {
  claim if succeeds {
    any file_details.metadata(path, follow) returned found {
      path == file and follow and if found is some(details) { (details.mode & 0o222) != 0 }
    }
  }

  details = file_details.metadata(file, follow: true) else return
  if (details.mode & write_permissions) == 0 { fail ReadOnly {} }
}

// Saves `text` if the file still holds `last_saved`, or is missing.
pub fn write_unless_changed(file: Path, text: Str, last_saved: Str) {
  claim if succeeds { io.update(path: file) returned _ }
  claim before io.update(path, _, _, _) { refuse_if_read_only(path) returned _ }

  refuse_if_read_only(file)
  io.update(file, wait: max_wait, contents => {
    if contents is some(bytes) {
      // A save that reported a failure may have been written all the same.
      found = normalized(bytes.utf8() else fail ChangedElsewhere {})
      if found != normalized(last_saved) and found != text { fail ChangedElsewhere {} }
    }

    copy text.bytes
  })
}

pub fn overwrite(file: Path, text: Str) {
  claim before io.update(path, _, _, _) { refuse_if_read_only(path) returned _ }

  refuse_if_read_only(file)
  io.update(file, wait: max_wait, _ => copy text.bytes)
}

// Saves the text beside the exercise, as a new file such as wall.unsaved-3.txt, and returns its
// path.
pub fn put_aside(places: Places, text: Str) -> Path {
  claim before io.save_new(_, bytes, _) { bytes == text }
  claim if succeeds { io.save_new(path: result) returned _ }

  (start, end) = around_unsaved_number(places.file)
  var number = last_unsaved(places)?.number else Integer.from_int(0)
  loop {
    number = number.add_int(1)
    path: Path = "{places.folder}/{start}{number.decimal()}{end}"

    // Another editor may have just taken this name.
    io.save_new(path, text) catch io.Error { reason: :exists, .. } { continue }
    return path
  }
}

pub data Unsaved { name: Text, number: Integer }

// Of the files that text was put aside in, returns the one with the highest number.
pub fn last_unsaved(places: Places) -> Unsaved? {
  (start, end) = around_unsaved_number(places.file)
  names = io.list_names(places.folder) catch io.Error { reason: :missing, .. } { return none }
  var last: Unsaved? = none
  for name in names {
    digits = name.strip_prefix(start)?.strip_suffix(end) else continue
    number = Integer.parse_decimal(digits) else continue
    if number.compare(last?.number else Integer.from_int(0)) > 0 { last = Unsaved { name, number } }
  }

  last
}

// For wall.txt, these are "wall.unsaved-" and ".txt".
fn around_unsaved_number(file: Path) -> (Text, Text) {
  path = file.display()
  ("{stem(path)}.unsaved-", file_name(path)[stem(path).size..])
}

// Returns a name such as wall-3, whose number is above those of the earlier exports of wall.txt.
pub fn next_export_name(places: Places) -> Text {
  io.make_folders(places.exports)
  prefix = "{stem(places.file.display())}-"
  numbers = io.list_names(places.exports)
    .filter_map(name => { u32.of(try (try name.strip_prefix(prefix)).to_int()) })

  "{prefix}{Int(numbers.max() else 0) + 1}"
}

fn file_name(path: Str) -> Str { path.cut_last('/').1 else path }

// A file's name, without its folder or its extension.
fn stem(path: Str) -> Str {
  name = file_name(path)
  before_dot = name.cut_last('.').0
  if before_dot.is_empty() { name } else { before_dot }
}

expect stem("../week.3/wall.v2.txt") == "wall.v2" and stem("wall") == "wall"

// The folder appears whole or not at all, and never replaces one that's there.
pub fn export(places: Places, name: Str, files: [handout.File]) {
  claim before file_trees.save_tree_with(_, chosen, _) { not chosen.replace_target }

  options = system.TreeOptions { max_total_bytes: Size.largest(), mode: 0o666 }
  file_trees.save_tree_with("{places.exports}/{name}", options, (edit tree) => {
    tree.add_folder(handout.questions_folder)
    for file in files { tree.add_file(file.name, fill: add => add(file.text)) }
  })
}
