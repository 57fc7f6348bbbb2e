// These tests run the editor's commands on a disk that fails, with crashes and power cuts.
import file_details
import sim
import system { FakeDisk }
import unix { FakeProcess }
import ./helpers { places, retype }

with Fs, Disk, FileInfo, FileControl = FakeDisk.new(), Process = FakeProcess.new()

const squares = `Square {x = 2 to 4}.` + "\n---\nanswer y = x^2\nmistake Doubled: 2 * x"

table Mode    | bits: Int | has_writer: Bool {
  read_only   | 0o444     | false
  private     | 0o400     | false
  program     | 0o555     | false
  usual       | 0o644     | true
  group_only  | 0o464     | true
  others_only | 0o446     | true
}

type Step = edit_text | undo | autosave | ctrl_s | close | export | chmod(Mode) | change_elsewhere

test "no command changes a file that nobody may write" (
  steps: [Step],
  is_root: Bool,
  is_link: Bool,
) {
  Fs.ignores_modes = is_root
  real: Path = if is_link { "real.txt" } else { "wall.txt" }
  io.save(real, squares)
  if is_link { file_details.make_symlink(real, "wall.txt") }

  var app = App.new(squares), mode = Mode.usual
  for step in steps {
    (before, was_saved) = (io.read_text(real), app.document.is_saved())
    match step {
      :edit_text => retype(edit app.document, "A {app.document.text()}")
      :undo => app.document.area.undo()
      :autosave => app.document.autosave_without_overwriting("wall.txt")
      :ctrl_s => app.press_ctrl_s("wall.txt")
      :close => _ = app.document.save_or_put_aside(places())
      :export => app.export(places())
      :chmod(chosen) => {
        mode = chosen
        file_details.chmod(real, mode.bits)
      }
      :change_elsewhere => {
        Fs.files[real.display()] = concat([before, "\n# theirs"])
        continue
      }
    }

    app.document.note_edit()
    app.resample_if_changed()
    if not mode.has_writer { expect io.read_text(real) == before }
    if step is :ctrl_s
        or step is :autosave and not was_saved
        or step is :close and app.document.is_edited {
      expect (app.document.problem?.message() == "the file is read-only")
        == (not mode.has_writer and app.document.text() != before)
      if app.document.is_saved() { expect io.read_text(real) == app.document.text() }
    }
  }
}

test "Ctrl-S says why if only others may write the file that it would overwrite" {
  Fs.ignores_modes = false
  io.save("wall.txt", "theirs")
  var app = App.new("A wall")
  app.press_ctrl_s("wall.txt")
  file_details.chmod("wall.txt", Mode.group_only.bits)
  app.press_ctrl_s("wall.txt")
  expect app.notice is some(notice) and notice.text.starts_with(`Not saved: "wall.txt"`)
  expect app.document.problem is some(:changed_elsewhere) and io.read_text("wall.txt") == "theirs"
}

// The files of one export, in a fixed order.
fn exported(name: Str) -> List<Text> {
  ["questions/1.txt", "questions/2.txt", "key.txt", "exercise.txt"].map(file => {
    bytes = Fs.files.get("exports/{name}/{file}") else return "missing"
    bytes.utf8_lossy()
  })
}

fn code_in(text: Str) -> Str { text.split_text("(set ").list()[1].first_bytes(6) }

test "whatever fails, an earlier export is untouched, and a new one is whole or absent" {
  var first = App.new(squares)
  first.export(places())
  handed_out = exported("wall-1")
  expect not handed_out.has("missing")

  // The code that the changed text gets when nothing fails.
  var other = App.new("Now: {squares}")
  other.export(Places { ..places(), exports: "other" })
  new_code = code_in(io.read_text("other/wall-1/key.txt"))

  notice = simulate(() => sim.with_crashes(() => {
    var app = App.new(squares)
    retype(edit app.document, "Now: {squares}")
    app.export(places())
    "{app.notice?.text else ""}"
  }))

  Disk.restart(Sim.below(9))  // The power is cut.
  expect exported("wall-1") == handed_out
  names = io.list_names("exports").filter(name => name.starts_with("wall-") and name != "wall-1")
  for name in names {
    expect exported(name) == handed_out.map(text => {
      text
        .replace("wall-1 (set {code_in(handed_out[0])})", "{name} (set {new_code})")
        .replace("Square", "Now: Square")
    })
  }

  if notice.starts_with("Exported") { expect names.any(name => notice.contains("/{name}.")) }
}
