// variants FILE [--out FOLDER]
//
// An editor for word problems whose numbers vary from student to student.
import cli
import file_details
import file_trees
import io
import screen_io { ScreenIo }
import system
import tasks
import terminal
import extra/term_ui as ui
import ./app { App }
import ./document { Document, NotSaved }
import ./storage { Places }
import ./view

// Files are only changed by the functions whose claims say when they may be.
claim never uses files except [
  io.read_text,
  io.update,
  io.save_new,
  io.make_folders,
  io.list_names,
  file_details.metadata,
  file_trees.save_tree_with,
  file_trees.TreeWriter.add_folder,
  file_trees.TreeWriter.add_file,
]

claim never uses io.update except [storage.write_unless_changed, storage.overwrite]
claim never uses storage.write_unless_changed except [Document.save_without_overwriting]
claim never uses storage.overwrite except [Document.save_or_overwrite_on_ctrl_s]
claim never uses io.save_new except [storage.put_aside]
claim never uses storage.put_aside except [Document.save_or_put_aside]
claim never uses file_trees.save_tree_with except [storage.export]
claim never uses storage.export except [App.export_more]

// Edits the word problem in FILE, which is saved as you type.
data Options {
  file: cli.File,
  out: cli.File?,  // put exports in this folder, in place of ./exports
}

Options is cli.Cli { file as "FILE", out as "--out FOLDER" }

// How long the program has to finish after a signal such as SIGTERM.
const time_to_stop = 5s

// Quitting doesn't drop an export, but a signal does.
fn finish_exports(edit app: App, places: Places) {
  while app.is_exporting() and tasks.yield_now() {
    if app.export_more(places) is some(notice) {
      Log.line("variants: {system.unquoted_line(notice.text)}")
    }
  }
}

// Makes her text safe before it waits for any exports.
fn finish(edit app: App, places: Places) -> NotSaved? {
  not_saved = as_cleanup(() => app.document.save_or_put_aside(places))
  if not app.is_exporting() { return not_saved }

  finish_exports(edit app, places)

  // The file may have been changed or deleted during that wait.
  not_saved else as_cleanup(() => app.document.save_or_put_aside(places))
}

// Takes over the terminal, runs the view until it ends, saves, and then puts the terminal back.
// `not_saved` is set even if that last step fails.
fn run_on_screen(edit app: App, places: Places, edit not_saved: NotSaved?) -> ui.Ending {
  (ending, received) = terminal.full_screen(time_to_stop, screen => with ScreenIo = screen.io() {
    view_ending = ui.run(edit app, (edit draft, edit provider) => with ui.View = edit provider {
      view.show(edit draft, places)
    })

    // Signals are still caught here, so one can't end the program before the text is safe.
    not_saved = finish(edit app, places)
    view_ending
  })

  // If a signal stopped the program, it exits by that signal once main has returned.
  if received is some(signal) { Signals.exit_with_signal(signal) }
  ending
}

fn print_unsaved_text(document: Document, not_saved: NotSaved) {
  Console.print(document.text())
  reason = system.unquoted_line(not_saved.problem.message())
  Log.line("variants: the exercise is printed above, as it wasn't saved: {reason}")
  aside = match not_saved.aside {
    :written(path) => "a copy is in {path.display()}"
    :failed(error) => "a copy couldn't be written: {error}"
  }

  Log.line("variants: {system.unquoted_line(aside)}")
}

fn main() -> u8 {
  options = cli.read<Options>("variants") catch e { return cli.report(e) }
  places = Places {
    file: options.file.path(),
    folder: "{options.file.setting().parent_folder()}",
    exports: if options.out is some(folder) { folder.path() } else { "exports" },
  }

  text = storage.load(places.file) catch e { return io.report(1, "variants: {e}") }

  var app = App.new(text), not_saved: NotSaved? = none
  app.look_for_unsaved_text(places)
  exit_code: u8 = {
    match run_on_screen(edit app, places, edit not_saved) {
      :quit => 0
      :interrupted => 130  // as a shell reports Ctrl-C
    }
  } catch e {
    io.report(1, "variants: can't use the terminal: {e}")
  }

  if not_saved is some(outcome) {
    print_unsaved_text(app.document, outcome)
    return 1
  }

  exit_code
}
