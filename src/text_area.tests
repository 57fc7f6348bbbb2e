import ./keys { alt_z, click, ctrl_e, ctrl_z, down, enter, page_down, up }

// Returns the text and the screen, 12 columns by 3 rows, after these keys.
fn after_keys(text: Str, keys: Str) -> (Text, Frame) {
  var area = TextArea.new(text), session = ui.Session.new((12, 3))
  session.send_keys(keys)
  frame =
    session.render((edit provider) => with ui.View = edit provider { show("text", edit area, []) })

  (area.text(), frame)
}

fn shown_rows(frame: Frame) -> List<Text> { frame.text().lines().map(line => "{line.trim()}") }

test "Enter starts a line, and an edit can be undone and redone" {
  expect after_keys("", "one{enter}two").0 == "one\ntwo"
  expect after_keys("wall", "a{ctrl_z}").0 == "wall"
  expect after_keys("wall", "a{ctrl_z}{alt_z}").0 == "awall"
}

test "a long line wraps between words, and the arrows move through its rows" {
  (text, frame) = after_keys("a cooling wall of brick", "{down}*")
  expect text == "a cooling *wall of brick"
  expect shown_rows(frame) == ["a cooling", "*wall of", "brick"] and frame.cursor == (1, 1)
}

test "the view scrolls only when the cursor leaves it" {
  text = "1\n2\n3\n4\n5\n6"
  expect shown_rows(after_keys(text, page_down).1) == ["2", "3", "4"]
  expect shown_rows(after_keys(text, "{page_down}{up}{up}").1) == ["2", "3", "4"]
  expect shown_rows(after_keys(text, "{page_down}{up}{up}{up}").1) == ["1", "2", "3"]
}

test "a click puts the cursor between characters, however many bytes they have" {
  expect after_keys("x\n°C m²", "{click(2, 2)}*").0 == "x\n°*C m²"
  expect after_keys("x\n°C m²", "{click(11, 3)}*").0 == "x\n°C m²*"
}

test "every row is the part of the text at its offset" (text: Text, columns: u8) {
  for row in wrap_rows(text, Int(columns) + 1) { expect text[row.start..].starts_with(row.text) }
}

test "moving around changes no text" (text: Text) {
  expect after_keys(text, "{down}{ctrl_e}{down}{page_down}{up}").0 == text
}
