// These tests save on a disk that fails, with crashes and power cuts.
import file_details
import sim
import system { FakeDisk }
import tasks
import unix { FakeProcess }
import ./helpers { places, retype }

with Fs, Disk, FileInfo, FileControl = FakeDisk.new(), Process = FakeProcess.new()

fn cut_the_power() { Disk.restart(Sim.below(9)) }

test "text that's shown as saved is on the disk, even if she goes back to it after a failed save" {
  io.save("wall.txt", "A brick wall")
  var document = Document.new("A brick wall")
  simulate(() => {
    for text in ["A wall", each("A brick wall", "A stone wall")] {
      retype(edit document, text)
      document.autosave_without_overwriting("wall.txt")
    }
  })

  cut_the_power()
  expect document.is_saved() == (document.problem is none)
  if document.is_saved() { expect io.read_text("wall.txt") == document.text() }
}

test "going back to the saved text doesn't hide a save that failed after it was written" {
  var document = Document.new("A brick wall")
  document.problem = :failed("the folder couldn't be synced")
  io.save("wall.txt", "A wall")
  document.autosave_without_overwriting("wall.txt")
  expect not document.is_saved() and document.problem is some(:changed_elsewhere)

  document.save_or_overwrite_on_ctrl_s("wall.txt")
  expect document.is_saved() and io.read_text("wall.txt") == "A brick wall"
}

test "a crash during a save leaves the old text or the new" {
  io.save("wall.txt", "A wall")
  simulate(() => sim.with_crashes(() => {
    var document = Document.new("A wall")
    retype(edit document, "A brick wall")
    document.autosave_without_overwriting("wall.txt")
  }))

  cut_the_power()
  expect io.read_text("wall.txt") is "A wall" | "A brick wall"
}

test "whatever fails, text that's put aside is whole, and replaces no file" {
  io.save("wall.txt", "theirs")
  io.save("wall.unsaved-2.txt", "earlier")
  not_saved = simulate(() => sim.with_crashes(() => {
    var document = Document.new("A wall")
    retype(edit document, "A brick wall")
    document.save_or_put_aside(places())
  }))

  cut_the_power()
  expect io.read_text("wall.txt") == "theirs" and io.read_text("wall.unsaved-2.txt") == "earlier"
  names =
    io.list_names(".").filter(name => name.starts_with("wall.un") and not name.contains("-2."))
  for name in names { expect io.read_text("./{name}") == "A brick wall" }
  expect not_saved is not none
  if not_saved?.aside is some(:written(path)) {
    expect names.any(name => path.display().ends_with(name))
  }
}

test "text is put aside in good time while another editor is stuck in the middle of a save" {
  io.save("wall.txt", "A wall")
  var document = Document.new("A wall")
  retype(edit document, "A brick wall")
  io.save_with("wall.txt", add => {
    add("A stone wall")
    _ = tasks.limit_waits(4s, () => document.save_or_put_aside(places()))
  })

  expect io.read_text("wall.unsaved-1.txt") == "A brick wall"
}

// Puts text aside for this exercise, in a folder that has these files, and returns its name.
fn name_put_aside(file: Str, others: [Str]) -> Text {
  for other in others { io.save("./{other}", "") }
  storage.put_aside(Places { ..places(), file: "./{file}" }, "text").display().trim_prefix("./")
}

test "text is put aside under the exercise's own name, and above every number that's there" {
  (file, others, expected) = each(
    ("wall", "wall.unsaved-4.txt", "wall.unsaved-1"),
    ("wall.v2.md", "wall.v2.unsaved-1.md wall.v2.unsaved-4.txt", "wall.v2.unsaved-2.md"),
    ("w.txt", "w.unsaved-9.txt w.unsaved-010.txt w.unsaved-old.txt", "w.unsaved-11.txt"),
    ("w.txt", "w.unsaved-99999999999999999999.txt", "w.unsaved-100000000000000000000.txt"),
    ("w.unsaved-1.txt", "w.unsaved-1.txt", "w.unsaved-1.unsaved-1.txt"),
  )

  expect name_put_aside(file, others.words().list()) == expected
}

test "text that's put aside doesn't replace a file whose name differs only by case" {
  Fs.ignores_case = true
  expect name_put_aside("wall.txt", ["Wall.unsaved-1.txt"]) == "wall.unsaved-2.txt"
}

type Event =
  | types
  | undoes
  | waits
  | ctrl_s
  | deleted
  | replaced(by_original: Bool)
  | chmod(can_write: Bool)

fn text_in(file: Str) -> Text? { Fs.files.get(file).map(bytes => bytes.utf8_lossy()) }

test "whatever happens to the file, neither Ctrl-S nor ending loses her text" (events: [Event]) {
  Fs.ignores_modes = true  // So another program can replace a read-only file.
  io.save("wall.txt", "wall")
  var document = Document.new("wall"), has_edited = false
  for event in events {
    (found, was_warned) = (text_in("wall.txt"), document.problem is some(:changed_elsewhere))
    match event {
      :types => retype(edit document, "A {document.text()}")
      :undoes => document.area.undo()
      :waits => document.autosave_without_overwriting("wall.txt")
      :ctrl_s => document.save_or_overwrite_on_ctrl_s("wall.txt")
      :deleted => io.remove("wall.txt")
      :replaced(by_original) => io.save("wall.txt", if by_original { "wall" } else { "theirs" })
      :chmod(can_write) => if found is not none {
        file_details.chmod("wall.txt", if can_write { 0o644 } else { 0o444 })
      }
    }

    document.note_edit()
    has_edited = has_edited or event is :types
    if event is :ctrl_s {
      if text_in("wall.txt") == document.text() {
        // An overwrite that's refused doesn't read the file, but the next automatic save does.
        expect document.problem is none or was_warned and document.problem is some(:read_only)
      } else {
        expect document.problem is not none
      }

      if found is none { expect document.problem is none }
      if found == "theirs" and not was_warned { expect text_in("wall.txt") == "theirs" }
    }
  }

  (found, names) = (text_in("wall.txt"), io.list_names("."))
  _ = document.save_or_put_aside(places())
  if has_edited {
    kept_in = if text_in("wall.txt") == document.text() { "wall.txt" } else { "wall.unsaved-1.txt" }
    expect text_in(kept_in) == document.text()
    expect io.exists("wall.unsaved-1.txt") == (kept_in != "wall.txt")
    if found is none { expect kept_in == "wall.txt" }
    if found == "theirs" { expect text_in("wall.txt") == "theirs" }
  } else {
    expect text_in("wall.txt") == found and io.list_names(".") == names
  }
}
