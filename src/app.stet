// The state of the editor, and how it samples and exports the text. Saving is in document.stet.
import cores
import io
import ./document { Document }
import ./exercise { Exercise, Problem }
import ./handout
import ./ranging
import ./search { Search, max_tries }
import ./storage { Places }

// How many samples are tried between one look at the keyboard and the next. Any part may be carried
// into any later one, so a sample's work grows with the square of their number.
fn tries_per_slice(exercise: Exercise) -> Size { min(250, 2500 / exercise.parts.size.pow(2)) }

// However slow the formulas are, a slice ends after this long, so keys and signals are seen in
// time.
const max_slice_time = 50ms

pub type Samples = search(Frozen<Search>) | problem(Problem)

// The text as it was at a Ctrl-X, and its search.
pub data Export { source: Text, search: Frozen<Search> }

pub data App {
  document: Document,
  samples: Samples,
  // The text that `samples` came from.
  sampled: Text,
  // Those that are still to be written, oldest first.
  exports: List<Export> = [],
  selected_sample: Size = 0,
  shows_help: Bool = false,
  // What came of the last command. It's shown until the next key.
  notice: Notice? = none,
}

pub data Notice { text: Text, is_warning: Bool }

pub fn App.new(text: Str) -> App {
  App { document: Document.new(text), samples: start_sampling(text), sampled: text }
}

fn start_sampling(text: Str) -> Samples {
  var search =
    Frozen.of(Search.new(Exercise.parse(text) catch problem { return :problem(problem) }))
  run_slice(edit search, tries_per_slice(search.batch.exercise))
  :search(search)
}

fn run_slice(edit frozen: Frozen<Search>, tries: Size) {
  frozen.edit_value(search => {
    end = Clock.monotonic() + max_slice_time
    for _ in 0..tries {
      search.advance(1)
      if search.status() is not :running or Clock.monotonic() >= end { break }
    }
  })
}

pub fn App.resample_if_changed(edit self) {
  claim @sampled == (old self).document.text()

  text = @document.text()
  if text == @sampled { return }

  @samples = start_sampling(text)
  @sampled = text
}

pub fn App.problem(self) -> Problem? {
  if @samples is :problem(problem) { problem } else { none }
}

pub fn App.is_sampling(self) -> Bool { @samples is :search(search) and search.status() is :running }

pub fn App.sample_more(edit self) {
  if edit @samples is :search(search) {
    run_slice(edit search, tries_per_slice(search.batch.exercise))
  }
}

// The cursor is left after the new range's name, since she'll usually want a better one.
pub fn App.make_range(edit self) {
  edit area = @document.area
  change = ranging.propose(area.text(), area.cursor()) catch refusal {
    area.set_cursor(ranging.cursor_after_refusal(area.text(), area.cursor()))
    return @warn(refusal.message)
  }

  area.replace(change.span.start, change.span.end, change.replacement, change.name_end)
}

// Exports the text as it is now. If its search is a long one, `export_more` finishes the job.
pub fn App.export(edit self, places: Places) {
  claim before App.export_more(app, _) { app.exports.last()?.source == (old self).document.text() }

  @resample_if_changed()
  :search(search) = @samples else return @warn("Not exported: finish the exercise first.")
  @exports.push(Export { source: @sampled, search })
  @notice = @export_more(places)
}

pub fn App.is_exporting(self) -> Bool { not @exports.is_empty() }

// Gives the oldest export a slice of its search. If that ends it, returns how the export went.
pub fn App.export_more(edit self, places: Places) -> Notice? {
  require @is_exporting()

  claim never uses storage.export except [write_export]
  claim before write_export(_, _, written, _) { written == old @exports[0].source }

  // An export keeps its text and its turn until there's an outcome to tell her of.
  spec finished = if result is none { 0 } else { 1 }
  claim @exports.size == old @exports.size - finished
  claim every index, waiting in @exports {
    waiting.source == (old @exports)[index + finished].source
  }

  source = @exports[0].source
  var search = @exports[0].search
  run_slice(edit search, max_tries)

  // The same text has the same search, so it needn't be done twice.
  if source == @sampled { @samples = :search(search) }
  for edit waiting in @exports {
    if waiting.source == source { waiting.search = search }
  }

  if search.status() is :running { return none }

  _ = @exports.remove(0)
  if search.batch.versions.is_empty() { return warning("Not exported: every sample was rejected.") }

  name = write_export(places, search.value, source, @document.is_in_file(places.file)) catch e {
    return warning("Not exported: {e}")
  }

  Notice {
    text: "Exported to {places.exports.display()}/{name}. {search.summary()}",
    is_warning: search.batch.missing() > 0,
  }
}

// Returns the name of the new folder.
fn write_export(places: Places, search: Search, source: Str, is_in_file: Bool) -> Text {
  require search.status() is not :running

  claim before storage.export(_, folder, files) { files == handout.files(folder, search, source) }

  name = storage.next_export_name(places)

  // A key with many parts can take minutes, and a signal mustn't wait for it.
  files = cores.compute(() => Frozen.of(handout.files(name, search, source)))
    else fail io.error(places.exports, :canceled)

  if is_in_file {
    storage.export(places, name, files.value)
  } else {
    // This is slower, but a signal doesn't wait for thousands of files to be synced or removed.
    cores.without_blocking(() => storage.export(places, name, files.value))
  }

  name
}

fn warning(text: Str) -> Notice { Notice { text, is_warning: true } }

fn App.warn(edit self, text: Str) { @notice = warning(text) }

pub fn App.press_ctrl_s(edit self, file: Path) {
  @document.save_or_overwrite_on_ctrl_s(file) catch e { @warn("Not saved: {e}") }
}

// Tells her of any text that an earlier run couldn't save.
pub fn App.look_for_unsaved_text(edit self, places: Places) {
  found = storage.last_unsaved(places) catch e {
    return @warn("Couldn't look for text that wasn't saved: {e}")
  }

  if found is some(last) {
    @warn("See {last.name} for text that couldn't be saved earlier.")
  }
}
