// A widget that edits a whole document. The library's inputs keep the cursor on their last row as
// they scroll, which suits a prompt but not a page that's revised from top to bottom.
import unicode
import extra/term_ui as ui
import extra/tui { Editor, Event, Frame, Run, StyledRange }
import ./line_breaks

// `top` is the first row that's in view.
pub data TextArea { editor: Editor, top: Size = 0 }

// One row on the screen. `start` is its offset in the document, and `text` has no line break.
type Row { start: Size, text: Text, is_wrapped: Bool }

pub fn TextArea.new(text: Str) -> TextArea {
  var editor = Editor.with_text(text, [])
  editor.set_cursor(0)
  TextArea { editor }
}

pub fn TextArea.text(self) -> Text { @editor.text() }

pub fn TextArea.cursor(self) -> Size { @editor.before_cursor.size }

pub fn TextArea.set_cursor(edit self, cursor: Size) { @editor.set_cursor(cursor) }

// Replaces part of the text, as one step for undo, and then moves the cursor.
pub fn TextArea.replace(edit self, start: Size, end: Size, replacement: Str, cursor: Size) {
  @editor.end_undo_step()
  _ = @editor.replace(start, end, replacement)
  @editor.set_cursor(cursor)
}

pub fn TextArea.undo(edit self) { _ = @editor.undo() }

pub fn TextArea.redo(edit self) { _ = @editor.redo() }

pub fn show(name: Str, edit area: TextArea, styles: [StyledRange]) {
  ui.control(name, height: :fill, has_focus => ui.with_size((columns, height) => {
    // The last column is kept for the cursor.
    rows = wrap_rows(area.text(), max(columns - 1, 1))
    ui.on_event(event => area.handle(event, rows, height))
    ui.canvas((edit frame) => area.draw(edit frame, styles, has_focus))
  }))
}

fn wrap_rows(text: Str, columns: Size) -> List<Row> {
  var rows = List<Row>(), start: Size = 0
  for line in text.split('\n') {
    pieces = tui.wrap([Run { text: line }], columns).map(runs => runs.map(run => run.text).join(""))
    if pieces.is_empty() { rows.push(Row { start, text: "", is_wrapped: false }) }
    for index, piece in pieces {
      rows.push(Row { start, text: piece, is_wrapped: index + 1 < pieces.size })
      start += piece.size
    }

    start += 1
  }

  rows
}

// Returns the column and the row at which an offset is drawn.
fn position(rows: [Row], offset: Size) -> (Size, Size) {
  index = rows.find_last_where(row => row.start <= offset) else panic("the first row starts at 0")
  row = rows[index]
  (tui.display_width(row.text.first_bytes(offset - row.start)), index)
}

// Returns the offset that's drawn nearest to a column and a row, which may be outside the text.
fn offset_near(rows: [Row], column: Int, index: Int) -> Size {
  row = rows[index.clamp(0, rows.size - 1)]
  var size: Size = 0
  for grapheme in unicode.graphemes(row.text) {
    next = size + grapheme.size

    // The end of a wrapped row is drawn at the start of the next one.
    if row.is_wrapped and next == row.text.size { break }
    if tui.display_width(row.text[..next]) > column { break }
    size = next
  }

  row.start + size
}

// Scrolls just far enough to show the cursor's row.
fn TextArea.top_showing(self, cursor_row: Size, height: Size) -> Size {
  max(min(@top, cursor_row), cursor_row + 1 - max(height, 1))
}

fn TextArea.handle(edit self, event: Event, rows: [Row], height: Size) -> Bool {
  (column, row) = position(rows, @cursor())
  @top = @top_showing(row, height)
  match event {
    :key(:enter, :plain) => return @editor.handle_event(:paste("\n"))
    :key(:char(char), :plain) if line_breaks.to_lf("{char}") == "\n" =>
      return @editor.handle_event(:paste("\n"))
    :paste(text) => return @editor.handle_event(:paste(line_breaks.to_lf(text)))
    :key(:char('z'), :ctrl) => @undo()
    :key(:char('z'), :alt) => @redo()
    :key(:up, :plain) => @editor.set_cursor(offset_near(rows, column, row - 1))
    :key(:down, :plain) => @editor.set_cursor(offset_near(rows, column, row + 1))
    :key(:page_up, :plain) => @editor.set_cursor(offset_near(rows, column, row - height))
    :key(:page_down, :plain) => @editor.set_cursor(offset_near(rows, column, row + height))
    :mouse(mouse) => match mouse.act {
      :press(:left) => @editor.set_cursor(offset_near(rows, mouse.column, @top + mouse.row))
      :scroll_up => @editor.set_cursor(offset_near(rows, column, row - 1))
      :scroll_down => @editor.set_cursor(offset_near(rows, column, row + 1))
      else => return false
    }
    else => return @editor.handle_event(event)
  }

  true
}

fn TextArea.draw(self, edit frame: Frame, styles: [StyledRange], has_focus: Bool) {
  rows = wrap_rows(@text(), max(frame.columns - 1, 1))
  (column, cursor_row) = position(rows, @cursor())
  top = @top_showing(cursor_row, frame.rows)
  for index, row in rows[top..].first_items(frame.rows) {
    frame.put_row(0, index, tui.styled_runs(row.text, styles, row.start))
  }

  // Spaces at the end of a row may pass the edge.
  if has_focus {
    frame.cursor = (min(column, frame.columns - 1), cursor_row - top)
  }
}
