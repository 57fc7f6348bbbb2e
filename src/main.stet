// variants FILE [--out FOLDER]
//
// An editor for word problems whose numbers vary from student to student.
import cli
import file_details
import file_trees
import io
import screen_io { ScreenIo }
import system
import tasks
import terminal
import extra/term_ui as ui
import ./app { App }
import ./storage { Places }
import ./view

// Files are only changed by the functions whose claims say when they may be.
claim never uses files except [
  io.read_text,
  io.update,
  io.save_new,
  io.make_folders,
  io.list_names,
  file_details.metadata,
  file_trees.save_tree_with,
  file_trees.TreeWriter.add_folder,
  file_trees.TreeWriter.add_file,
]

claim never uses io.update except [storage.save, storage.overwrite]
claim never uses storage.save except [App.ensure_saved]
claim never uses storage.overwrite except [App.save]
claim never uses io.save_new except [storage.put_aside]
claim never uses storage.put_aside except [App.close]
claim never uses file_trees.save_tree_with except [storage.export]
claim never uses storage.export except [App.export_more]

// Edits the word problem in FILE, which is saved as you type.
data Options {
  file: cli.File,
  out: cli.File?,  // put exports in this folder, in place of ./exports
}

Options is cli.Cli { file as "FILE", out as "--out FOLDER" }

// How long the program has to finish after a signal such as SIGTERM.
const time_to_stop = 5s

// Quitting doesn't drop an export, but a signal does.
fn finish_exports(edit app: App, places: Places) {
  while app.is_exporting() and tasks.yield_now() {
    if app.export_more(places) is some(notice) {
      Log.line("variants: {system.unquoted_line(notice.text)}")
    }
  }
}

// Takes over the terminal, runs the view until it ends, saves, and then puts the terminal back.
fn run_on_screen(edit app: App, places: Places) -> ui.Ending {
  (ending, received) = terminal.full_screen(time_to_stop, screen => with ScreenIo = screen.io() {
    view_ending = ui.run(edit app, (edit draft, edit provider) => with ui.View = edit provider {
      view.show(edit draft, places)
    })

    // Signals are still caught here, so one can't end the program before the text is safe.
    as_cleanup(() => app.close(places))
    if app.is_exporting() {
      finish_exports(edit app, places)

      // The file may have been changed or deleted during that wait.
      if app.is_saved() { as_cleanup(() => app.close(places)) }
    }

    view_ending
  })

  // If a signal stopped the program, it exits by that signal once main has returned.
  if received is some(signal) { Signals.exit_with_signal(signal) }
  ending
}

fn main() -> u8 {
  options = cli.read<Options>("variants") catch e { return cli.report(e) }
  places = Places {
    file: options.file.path(),
    folder: "{options.file.setting().parent_folder()}",
    exports: if options.out is some(folder) { folder.path() } else { "exports" },
  }

  text = storage.load(places.file) catch e { return io.report(1, "variants: {e}") }

  var app = App.new(text)
  app.look_for_unsaved_text(places)
  exit_code: u8 = {
    match run_on_screen(edit app, places) {
      :quit => 0
      :interrupted => 130  // as a shell reports Ctrl-C
    }
  } catch e {
    io.report(1, "variants: can't use the terminal: {e}")
  }

  if app.save_problem is some(problem) and not app.has_only_looked() {
    Console.print(app.area.text())
    reason = system.unquoted_line(problem.message())
    Log.line("variants: the exercise is printed above, as it wasn't saved: {reason}")
    if app.notice is some(notice) { Log.line("variants: {system.unquoted_line(notice.text)}") }
    return 1
  }

  exit_code
}
