// These tests run the editor's commands on a disk that fails, with crashes and power cuts.
import file_details
import sim
import system { FakeDisk }
import tasks
import unix { FakeProcess }

with Fs, Disk, FileInfo, FileControl = FakeDisk.new(), Process = FakeProcess.new()

const squares = `Square {x = 2 to 4}.` + "\n---\nanswer y = x^2\nmistake Doubled: 2 * x"

fn App.retype(edit self, text: Str) { @area.replace(0, @area.text().size, text, 0) }

fn places() -> Places { Places { file: "wall.txt", folder: ".", exports: "exports" } }

fn cut_the_power() { Disk.restart(Sim.below(9)) }

test "text that's shown as saved is on the disk, even if she goes back to it after a failed save" {
  io.save("wall.txt", "A brick wall")
  var app = App.new("A brick wall")
  simulate(() => {
    for text in ["A wall", each("A brick wall", "A stone wall")] {
      app.retype(text)
      app.autosave("wall.txt")
    }
  })

  cut_the_power()
  expect app.is_saved() == (app.save_problem is none)
  if app.is_saved() { expect io.read_text("wall.txt") == app.area.text() }
}

test "going back to the saved text doesn't hide a save that failed after it was written" {
  var app = App.new("A brick wall")
  app.save_problem = :failed("the folder couldn't be synced")
  io.save("wall.txt", "A wall")
  app.autosave("wall.txt")
  expect not app.is_saved() and app.save_problem is some(:changed_elsewhere)

  app.save("wall.txt")
  expect app.is_saved() and io.read_text("wall.txt") == "A brick wall"
}

test "a crash during a save leaves the old text or the new" {
  io.save("wall.txt", "A wall")
  simulate(() => sim.with_crashes(() => {
    var app = App.new("A wall")
    app.retype("A brick wall")
    app.autosave("wall.txt")
  }))

  cut_the_power()
  expect io.read_text("wall.txt") is "A wall" | "A brick wall"
}

test "whatever fails, text that's put aside is whole, and replaces no file" {
  io.save("wall.txt", "theirs")
  io.save("wall.unsaved-2.txt", "earlier")
  notice = simulate(() => sim.with_crashes(() => {
    var app = App.new("A wall")
    app.retype("A brick wall")
    app.close(places())
    "{app.notice?.text else ""}"
  }))

  cut_the_power()
  expect io.read_text("wall.txt") == "theirs" and io.read_text("wall.unsaved-2.txt") == "earlier"
  names =
    io.list_names(".").filter(name => name.starts_with("wall.un") and not name.contains("-2."))
  for name in names { expect io.read_text("./{name}") == "A brick wall" }
  expect notice.contains("couldn't be written") or names.any(name => notice.ends_with(name))
}

test "text is put aside in good time while another editor is stuck in the middle of a save" {
  io.save("wall.txt", "A wall")
  var app = App.new("A wall")
  app.retype("A brick wall")
  io.save_with("wall.txt", add => {
    add("A stone wall")
    tasks.limit_waits(4s, () => app.close(places()))
  })

  expect io.read_text("wall.unsaved-1.txt") == "A brick wall"
}

// Puts text aside for this exercise, in a folder that has these files, and returns its name.
fn name_put_aside(file: Str, others: [Str]) -> Text {
  for other in others { io.save("./{other}", "") }
  storage.put_aside(Places { ..places(), file: "./{file}" }, "text").display().trim_prefix("./")
}

test "text is put aside under the exercise's own name, and above every number that's there" {
  (file, others, expected) = each(
    ("wall", "wall.unsaved-4.txt", "wall.unsaved-1"),
    ("wall.v2.md", "wall.v2.unsaved-1.md wall.v2.unsaved-4.txt", "wall.v2.unsaved-2.md"),
    ("w.txt", "w.unsaved-9.txt w.unsaved-010.txt w.unsaved-old.txt", "w.unsaved-11.txt"),
    ("w.txt", "w.unsaved-99999999999999999999.txt", "w.unsaved-100000000000000000000.txt"),
    ("w.unsaved-1.txt", "w.unsaved-1.txt", "w.unsaved-1.unsaved-1.txt"),
  )

  expect name_put_aside(file, others.words().list()) == expected
}

test "text that's put aside doesn't replace a file whose name differs only by case" {
  Fs.ignores_case = true
  expect name_put_aside("wall.txt", ["Wall.unsaved-1.txt"]) == "wall.unsaved-2.txt"
}

table Mode    | bits: Int | has_writer: Bool {
  read_only   | 0o444     | false
  private     | 0o400     | false
  program     | 0o555     | false
  usual       | 0o644     | true
  group_only  | 0o464     | true
  others_only | 0o446     | true
}

type Step = edit_text | undo | autosave | ctrl_s | close | export | chmod(Mode) | change_elsewhere

test "no command changes a file that nobody may write" (
  steps: [Step],
  is_root: Bool,
  is_link: Bool,
) {
  Fs.ignores_modes = is_root
  real: Path = if is_link { "real.txt" } else { "wall.txt" }
  io.save(real, squares)
  if is_link { file_details.make_symlink(real, "wall.txt") }

  var app = App.new(squares), mode = Mode.usual
  for step in steps {
    (before, was_saved) = (io.read_text(real), app.is_saved())
    match step {
      :edit_text => app.retype("A {app.area.text()}")
      :undo => app.area.undo()
      :autosave => app.autosave("wall.txt")
      :ctrl_s => app.save("wall.txt")
      :close => app.close(places())
      :export => app.export(places())
      :chmod(chosen) => {
        mode = chosen
        file_details.chmod(real, mode.bits)
      }
      :change_elsewhere => {
        Fs.files[real.display()] = concat([before, "\n# theirs"])
        continue
      }
    }

    app.follow_text()
    if not mode.has_writer { expect io.read_text(real) == before }
    if step is :ctrl_s or step is :autosave and not was_saved or step is :close and app.is_edited {
      expect (app.save_problem?.message() == "the file is read-only")
        == (not mode.has_writer and app.area.text() != before)
      if app.is_saved() { expect io.read_text(real) == app.area.text() }
    }
  }
}

type Event =
  | types
  | undoes
  | waits
  | ctrl_s
  | deleted
  | replaced(by_original: Bool)
  | chmod(can_write: Bool)

fn text_in(file: Str) -> Text? { Fs.files.get(file).map(bytes => bytes.utf8_lossy()) }

test "whatever happens to the file, neither Ctrl-S nor ending loses her text" (events: [Event]) {
  Fs.ignores_modes = true  // So another program can replace a read-only file.
  io.save("wall.txt", "wall")
  var app = App.new("wall"), has_edited = false
  for event in events {
    (found, was_warned) = (text_in("wall.txt"), app.save_problem is some(:changed_elsewhere))
    match event {
      :types => app.retype("A {app.area.text()}")
      :undoes => app.area.undo()
      :waits => app.autosave("wall.txt")
      :ctrl_s => app.save("wall.txt")
      :deleted => io.remove("wall.txt")
      :replaced(by_original) => io.save("wall.txt", if by_original { "wall" } else { "theirs" })
      :chmod(can_write) => if found is not none {
        file_details.chmod("wall.txt", if can_write { 0o644 } else { 0o444 })
      }
    }

    app.follow_text()
    has_edited = has_edited or event is :types
    if event is :ctrl_s {
      if text_in("wall.txt") == app.area.text() {
        // An overwrite that's refused doesn't read the file, but the next automatic save does.
        expect app.save_problem is none or was_warned and app.save_problem is some(:read_only)
      } else {
        expect app.save_problem is not none
      }

      if found is none { expect app.save_problem is none }
      if found == "theirs" and not was_warned { expect text_in("wall.txt") == "theirs" }
    }
  }

  (found, names) = (text_in("wall.txt"), io.list_names("."))
  app.close(places())
  if has_edited {
    kept_in = if text_in("wall.txt") == app.area.text() { "wall.txt" } else { "wall.unsaved-1.txt" }
    expect text_in(kept_in) == app.area.text()
    expect io.exists("wall.unsaved-1.txt") == (kept_in != "wall.txt")
    if found is none { expect kept_in == "wall.txt" }
    if found == "theirs" { expect text_in("wall.txt") == "theirs" }
  } else {
    expect text_in("wall.txt") == found and io.list_names(".") == names
  }
}

// The files of one export, in a fixed order.
fn exported(name: Str) -> List<Text> {
  ["questions/1.txt", "questions/2.txt", "key.txt", "exercise.txt"].map(file => {
    bytes = Fs.files.get("exports/{name}/{file}") else return "missing"
    bytes.utf8_lossy()
  })
}

fn code_in(text: Str) -> Str { text.split_text("(set ").list()[1].first_bytes(6) }

test "whatever fails, an earlier export is untouched, and a new one is whole or absent" {
  var first = App.new(squares)
  first.export(places())
  handed_out = exported("wall-1")
  expect not handed_out.has("missing")

  // The code that the changed text gets when nothing fails.
  var other = App.new("Now: {squares}")
  other.export(Places { ..places(), exports: "other" })
  new_code = code_in(io.read_text("other/wall-1/key.txt"))

  notice = simulate(() => sim.with_crashes(() => {
    var app = App.new(squares)
    app.retype("Now: {squares}")
    app.export(places())
    "{app.notice?.text else ""}"
  }))

  cut_the_power()
  expect exported("wall-1") == handed_out
  names = io.list_names("exports").filter(name => name.starts_with("wall-") and name != "wall-1")
  for name in names {
    expect exported(name) == handed_out.map(text => {
      text
        .replace("wall-1 (set {code_in(handed_out[0])})", "{name} (set {new_code})")
        .replace("Square", "Now: Square")
    })
  }

  if notice.starts_with("Exported") { expect names.any(name => notice.contains("/{name}.")) }
}
