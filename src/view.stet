// What the screen shows, and what each key does.
import scan
import extra/term_ui as ui
import extra/tui { Style }
import ./app { App }
import ./exercise { Exercise }
import ./help
import ./highlight
import ./samples_view
import ./storage { Places }
import ./text_area

const save_interval = 1s

// On a screen of 24 rows, any more would leave no room for the text that she has to mend.
const max_unused_rows = 8

const welcome = "Type a question, and press Ctrl-R to turn each of its numbers into a range. F1 shows what goes below it."
const alarm = Style { color: :red, bold: true }
const caution = Style { color: :yellow, bold: true }
const success = Style { color: :green }

// This runs again after every key or timer, so change the state only inside a handler, such as
// `if ui.is_pressed(…)` or `if ui.every(…)`.
pub fn show(edit app: App, places: Places) {
  ui.intercept_keys(event => {
    app.notice = none
    if app.shows_help and event is :key(:char('s'), :ctrl) {
      save_behind_help(edit app, places.file)
      return true
    }

    false
  })

  source_panel(edit app, places.file)
  shortcuts(edit app, places)
  app.document.note_edit()
  app.resample_if_changed()
  samples_panel(edit app)
  status_lines(app)
  if app.shows_help and help.show() { app.shows_help = false }

  if not app.document.is_saved() and ui.every("save", save_interval) {
    app.document.autosave_without_overwriting(places.file)
  }

  if app.is_exporting() {
    if ui.every("export", 1ms) and app.export_more(places) is some(notice) { app.notice = notice }
  } else if app.is_sampling() and ui.every("sample", 1ms) {
    app.sample_more()
  }
}

// The help may hide a warning, so this never overwrites, and closes the help if there's one to see.
fn save_behind_help(edit app: App, file: Path) {
  app.document.save_without_overwriting(file)
  app.shows_help = app.document.is_saved()
}

fn source_panel(edit app: App, file: Path) {
  title = "{file.display()}{if app.document.is_saved() { "" } else { " *" }}"
  styles = highlight.styles(app.sampled, app.problem())
  ui.panel(title, height: :fill, () => text_area.show("source", edit app.document.area, styles))
}

fn shortcuts(edit app: App, places: Places) {
  if ui.is_pressed(:function(1), help: "help") { app.shows_help = true }
  if ui.is_pressed(:char('r'), mods: :ctrl, help: "number to range") {
    app.make_range()
    ui.focus("source")
  }

  // The text takes these two itself while it has the focus.
  if ui.is_pressed(:char('z'), mods: :ctrl) { app.document.area.undo() }
  if ui.is_pressed(:char('z'), mods: :alt) { app.document.area.redo() }

  if ui.is_pressed(:char('x'), mods: :ctrl, help: "export") { app.export(places) }
  if ui.is_pressed(:char('s'), mods: :ctrl) { app.press_ctrl_s(places.file) }
  if ui.is_pressed(:char('q'), mods: :ctrl, help: "quit") { ui.quit() }
}

fn samples_panel(edit app: App) {
  ui.panel("Samples (Tab)", height: :percent(45), () => match app.samples {
    :search(search) => samples_view.show(search, edit app.selected_sample)
    :problem(_) if app.sampled.is_blank() => ui.text(welcome)
    :problem(problem) => {
      line = scan.position(app.sampled, problem.offset).line
      ui.text("Line {line}: {problem.message}", style: alarm)
    }
  })
}

fn status_lines(app: App) {
  if app.document.problem is some(problem) {
    advice = if problem is :changed_elsewhere { " (Ctrl-S overwrites it)" } else { "" }
    ui.text("Not saved: {problem.message()}{advice}", style: alarm)
  }

  if app.notice is some(notice) {
    ui.text(notice.text, style: if notice.is_warning { alarm } else { success })
  }

  if app.is_exporting() { ui.text("Exporting, once the search is done.") }
  if app.samples is :search(search) { unused_ranges(search.batch.exercise) }
  ui.key_help()
}

// This isn't a problem that stops the export, since she may want a number as a distraction.
fn unused_ranges(exercise: Exercise) {
  names = exercise.unused_ranges()
  if names.is_empty() { return }

  ui.column(height: :at_most(max_unused_rows), () => {
    ui.text("No answer uses {names.join(", ")}", style: caution)
  })
}
