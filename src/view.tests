// A Session runs the view with no terminal.

import system { FakeDisk }

with Fs, Disk, FileInfo, FileControl = FakeDisk.new()

// Returns the text on the screen after these keys are typed.
fn screen_after(keys: Str) -> Text {
  var app = App.new(""), session = ui.Session.new((80, 24))
  session.send_keys(keys)
  frame =
    session.render((edit provider) => with ui.View = edit provider { show(edit app, "wall.txt") })
  frame.text()
}

test "the screen shows what's typed, and the keys" {
  screen = screen_after("A quiet wall")
  expect screen.contains("A quiet wall") and screen.contains("quit")
}
