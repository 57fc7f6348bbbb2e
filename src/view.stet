// What the screen shows, and what each key does.
import extra/term_ui as ui
import ./app { App }
import ./text_area

// This runs again after every key or timer, so change the state only inside a handler, such as
// `if ui.is_pressed(…)` or `if ui.every(…)`.
pub fn show(edit app: App) {
  ui.panel("Exercise", height: :fill, () => text_area.show("source", edit app.area, []))
  if ui.is_pressed(:char('q'), mods: :ctrl, help: "quit") { ui.quit() }
  ui.key_help()
}
