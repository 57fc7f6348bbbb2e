// These tests run the editor's commands on a disk that fails, with crashes and power cuts.
import sim
import system { FakeDisk }
import unix { FakeProcess }

with Fs, Disk, FileInfo, FileControl = FakeDisk.new(), Process = FakeProcess.new()

const squares = `Square {x = 2 to 4}.` + "\n---\nanswer y = x^2\nmistake Doubled: 2 * x"

fn App.retype(edit self, text: Str) { @area.replace(0, @area.text().size, text, 0) }

fn places() -> Places { Places { file: "wall.txt", exports: "exports" } }

fn cut_the_power() { Disk.restart(Sim.below(9)) }

test "text that's shown as saved is on the disk, even if she goes back to it after a failed save" {
  io.save("wall.txt", "A brick wall")
  var app = App.new("A brick wall")
  simulate(() => {
    for text in ["A wall", each("A brick wall", "A stone wall")] {
      app.retype(text)
      app.autosave("wall.txt")
    }
  })

  cut_the_power()
  expect app.is_saved() == (app.save_problem is none)
  if app.is_saved() { expect io.read_text("wall.txt") == app.area.text() }
}

test "going back to the saved text doesn't hide a save that failed after it was written" {
  var app = App.new("A brick wall")
  app.save_problem = :failed("the folder couldn't be synced")
  io.save("wall.txt", "A wall")
  app.autosave("wall.txt")
  expect not app.is_saved() and app.save_problem is some(:changed_elsewhere)

  app.save("wall.txt")
  expect app.is_saved() and io.read_text("wall.txt") == "A brick wall"
}

test "a crash during a save leaves the old text or the new" {
  io.save("wall.txt", "A wall")
  simulate(() => sim.with_crashes(() => {
    var app = App.new("A wall")
    app.retype("A brick wall")
    app.autosave("wall.txt")
  }))

  cut_the_power()
  expect io.read_text("wall.txt") is "A wall" | "A brick wall"
}

// The files of one export, in a fixed order.
fn exported(name: Str) -> List<Text> {
  ["questions/1.txt", "questions/2.txt", "key.txt", "exercise.txt"].map(file => {
    bytes = Fs.files.get("exports/{name}/{file}") else return "missing"
    bytes.utf8_lossy()
  })
}

fn code_in(text: Str) -> Str { text.split_text("(set ").list()[1].first_bytes(6) }

test "whatever fails, an earlier export is untouched, and a new one is whole or absent" {
  var first = App.new(squares)
  first.export(places())
  handed_out = exported("wall-1")
  expect not handed_out.has("missing")

  // The code that the changed text gets when nothing fails.
  var other = App.new("Now: {squares}")
  other.export(Places { ..places(), exports: "other" })
  new_code = code_in(io.read_text("other/wall-1/key.txt"))

  notice = simulate(() => sim.with_crashes(() => {
    var app = App.new(squares)
    app.retype("Now: {squares}")
    app.export(places())
    "{app.notice?.text else ""}"
  }))

  cut_the_power()
  expect exported("wall-1") == handed_out
  names = io.list_names("exports").filter(name => name.starts_with("wall-") and name != "wall-1")
  for name in names {
    expect exported(name) == handed_out.map(text => {
      text
        .replace("wall-1 (set {code_in(handed_out[0])})", "{name} (set {new_code})")
        .replace("Square", "Now: Square")
    })
  }

  if notice.starts_with("Exported") { expect names.any(name => notice.contains("/{name}.")) }
}
