// The screen starts a new line at any of these, and the parser only at LF. So all text has its
// breaks changed to LF on its way into the editor.
const other_breaks = ["\r\n", "\r", "\u{b}", "\u{c}", "\u{85}", "\u{2028}", "\u{2029}"]

pub fn to_lf(text: Str) -> Text {
  var changed: Text = text
  for line_break in other_breaks { changed = changed.replace(line_break, "\n") }
  changed
}

expect to_lf("a\r\nb\r\rc\u{2029}") == "a\nb\n\nc\n"
