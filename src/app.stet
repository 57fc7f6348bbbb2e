// The state of the editor, and what the user can do to it.
import cores
import io
import ./exercise { Exercise, Problem }
import ./handout
import ./ranging
import ./search { Search, max_tries }
import ./storage { ChangedElsewhere, Places, ReadOnly }
import ./text_area { TextArea }

// How many samples are tried between one look at the keyboard and the next. Any part may be carried
// into any later one, so a sample's work grows with the square of their number.
fn tries_per_slice(exercise: Exercise) -> Size { min(250, 2500 / exercise.parts.size.pow(2)) }

// However slow the formulas are, a slice ends after this long, so keys and signals are seen in
// time.
const max_slice_time = 50ms

pub type Samples = search(Frozen<Search>) | problem(Problem)

// The text as it was at a Ctrl-X, and its search.
pub data Export { source: Text, search: Frozen<Search> }

pub data App {
  area: TextArea,
  samples: Samples,
  // The text that `samples` came from.
  sampled: Text,
  // Those that are still to be written, oldest first.
  exports: List<Export> = [],
  selected_sample: Size = 0,
  shows_help: Bool = false,
  // The text as it was last read or saved.
  saved: Text,
  // Whether she has ever changed the text, even if she's undone that since.
  is_edited: Bool = false,
  save_problem: SaveProblem? = none,
  // What came of the last command. It's shown until the next key.
  notice: Notice? = none,
}

pub type SaveProblem = changed_elsewhere | read_only | failed(Text)

pub fn SaveProblem.message(self) -> Text {
  match self {
    :changed_elsewhere => "another program changed the file"
    :read_only => "the file is read-only"
    :failed(reason) => reason
  }
}

pub data Notice { text: Text, is_warning: Bool }

pub fn App.new(text: Str) -> App {
  App { area: TextArea.new(text), samples: start_sampling(text), sampled: text, saved: text }
}

fn start_sampling(text: Str) -> Samples {
  var search =
    Frozen.of(Search.new(Exercise.parse(text) catch problem { return :problem(problem) }))
  run_slice(edit search, tries_per_slice(search.batch.exercise))
  :search(search)
}

fn run_slice(edit frozen: Frozen<Search>, tries: Size) {
  frozen.edit_value(search => {
    end = Clock.monotonic() + max_slice_time
    for _ in 0..tries {
      search.advance(1)
      if search.status() is not :running or Clock.monotonic() >= end { break }
    }
  })
}

// Starts the sampling again if the text has changed.
pub fn App.follow_text(edit self) {
  claim @sampled == (old self).area.text()
  claim @is_edited == (old @is_edited or @sampled != old @sampled)

  text = @area.text()
  if text == @sampled { return }

  @samples = start_sampling(text)
  @sampled = text
  @is_edited = true
}

pub fn App.problem(self) -> Problem? {
  if @samples is :problem(problem) { problem } else { none }
}

pub fn App.is_sampling(self) -> Bool { @samples is :search(search) and search.status() is :running }

pub fn App.sample_more(edit self) {
  if edit @samples is :search(search) {
    run_slice(edit search, tries_per_slice(search.batch.exercise))
  }
}

// The cursor is left after the new range's name, since she'll usually want a better one.
pub fn App.make_range(edit self) {
  change = ranging.propose(@area.text(), @area.cursor()) catch refusal {
    @area.set_cursor(ranging.cursor_after_refusal(@area.text(), @area.cursor()))
    return @warn(refusal.message)
  }

  @area.replace(change.span.start, change.span.end, change.replacement, change.name_end)
}

// Exports the text as it is now. If its search is a long one, `export_more` finishes the job.
pub fn App.export(edit self, places: Places) {
  claim before App.export_more(app, _) { app.exports.last()?.source == (old self).area.text() }

  @follow_text()
  :search(search) = @samples else return @warn("Not exported: finish the exercise first.")
  @exports.push(Export { source: @sampled, search })
  @notice = @export_more(places)
}

pub fn App.is_exporting(self) -> Bool { not @exports.is_empty() }

// Gives the oldest export a slice of its search. If that ends it, returns how the export went.
pub fn App.export_more(edit self, places: Places) -> Notice? {
  require @is_exporting()

  claim never uses storage.export except [write_export]
  claim before write_export(_, _, written, _) { written == old @exports[0].source }

  // An export keeps its text and its turn until there's an outcome to tell her of.
  spec finished = if result is none { 0 } else { 1 }
  claim @exports.size == old @exports.size - finished
  claim every index, waiting in @exports {
    waiting.source == (old @exports)[index + finished].source
  }

  source = @exports[0].source
  var search = @exports[0].search
  run_slice(edit search, max_tries)

  // The same text has the same search, so it needn't be done twice.
  if source == @sampled { @samples = :search(search) }
  for edit waiting in @exports {
    if waiting.source == source { waiting.search = search }
  }

  if search.status() is :running { return none }

  _ = @exports.remove(0)
  if search.batch.versions.is_empty() { return warning("Not exported: every sample was rejected.") }

  name = write_export(places, search.value, source, @is_in_file(places.file)) catch e {
    return warning("Not exported: {e}")
  }

  Notice {
    text: "Exported to {places.exports.display()}/{name}. {search.summary()}",
    is_warning: search.batch.missing() > 0,
  }
}

// Returns the name of the new folder.
fn write_export(places: Places, search: Search, source: Str, is_in_file: Bool) -> Text {
  require search.status() is not :running

  claim before storage.export(_, folder, files) { files == handout.files(folder, search, source) }

  name = storage.next_export_name(places)

  // A key with many parts can take minutes, and a signal mustn't wait for it.
  files = cores.compute(() => Frozen.of(handout.files(name, search, source)))
    else fail io.error(places.exports, :canceled)

  if is_in_file {
    storage.export(places, name, files.value)
  } else {
    // This is slower, but a signal doesn't wait for thousands of files to be synced or removed.
    cores.without_blocking(() => storage.export(places, name, files.value))
  }

  name
}

fn warning(text: Str) -> Notice { Notice { text, is_warning: true } }

fn App.warn(edit self, text: Str) { @notice = warning(text) }

// A save that failed may have been written all the same, so then `saved` may not be in the file.
pub fn App.is_saved(self) -> Bool { @save_problem is none and @area.text() == @saved }

// Another program may have changed or deleted the file since the text was saved.
fn App.is_in_file(self, file: Path) -> Bool { @is_saved() and storage.holds(file, @area.text()) }

pub fn App.has_only_looked(self) -> Bool { not @is_edited and @area.text() == @saved }

// Saves any changes, unless the file is read-only or another program has changed it.
pub fn App.autosave(edit self, file: Path) {
  // The text is either saved or known not to be. Only a save that succeeded counts, or finding that
  // a read-only file has the text already.
  claim @save_problem is not none or @saved == @area.text()
  claim if @save_problem is none and not (old self).is_saved() {
    storage.save(file, _, _) returned _ or storage.holds(file, _) returned true
  }

  claim before storage.holds(_, text) { text == (old self).area.text() }

  claim before storage.save(_, text, last_saved) {
    text == (old self).area.text() and last_saved == old @saved
  }

  claim storage.overwrite never called

  if not @is_saved() { @ensure_saved(file) }
}

// The same, but even with no changes it looks at the file, and writes it again if it's missing.
pub fn App.ensure_saved(edit self, file: Path) {
  spec text = (old self).area.text()
  claim if @save_problem is none {
    @saved == text
      and (storage.save(file, text, _) returned _ or storage.holds(file, text) returned true)
  }

  claim before storage.holds(_, sought) { sought == text }
  claim before storage.save(_, written, last_saved) { written == text and last_saved == old @saved }
  claim storage.overwrite never called

  if @is_in_file(file) { return }

  storage.save(file, @area.text(), @saved) catch e {
    @save_problem = match e {
      ChangedElsewhere(_) => :changed_elsewhere
      ReadOnly(_) => :read_only
      io.Error(reason) => :failed("{reason}")
    }

    // She may have undone her edits. Only the file can tell, as it may have changed since `saved`.
    if @save_problem is not some(:read_only) or not storage.holds(file, @area.text()) { return }
  }

  @saved = @area.text()
  @save_problem = none
}

// Saves now. This overwrites another program's change, but only once she's been told of it.
pub fn App.save(edit self, file: Path) {
  // Unless there's a problem to show, this very call wrote the text or found it in the file.
  claim if @save_problem is none {
    text = (old self).area.text()
    storage.save(file, text, _) returned _
      or storage.overwrite(file, text) returned _
      or storage.holds(file, text) returned true
  }

  claim before storage.overwrite(_, text) {
    old @save_problem is some(:changed_elsewhere) and text == (old self).area.text()
  }

  // The warning goes only if the save succeeded.
  claim if old @save_problem is some(:changed_elsewhere) and @save_problem is none {
    storage.overwrite(file, _) returned _
  }

  if @save_problem is not some(:changed_elsewhere) { return @ensure_saved(file) }

  storage.overwrite(file, @area.text()) catch e {
    match e {
      ReadOnly(_) => @save_problem = :read_only
      io.Error(reason) => @warn("Not saved: {reason}")
    }

    return
  }

  @saved = @area.text()
  @save_problem = none
}

// Tells her of any text that an earlier run couldn't save.
pub fn App.look_for_unsaved_text(edit self, places: Places) {
  found = storage.last_unsaved(places) catch e {
    return @warn("Couldn't look for text that wasn't saved: {e}")
  }

  if found is some(last) {
    @warn("See {last.name} for text that couldn't be saved earlier.")
  }
}

// Saves for the last time. If that fails, the text is put aside, and the notice says how that went.
pub fn App.close(edit self, places: Places) {
  spec text = (old self).area.text()

  // Text that she edited is written or found in the file by this very call, or else all of it is
  // handed over to be put aside.
  claim if not old @is_edited and text == old @saved {
    storage.save never called and storage.put_aside never called
  } else if @save_problem is none {
    @saved == text
      and (storage.save(places.file, text, _) returned _
        or storage.holds(places.file, text) returned true)
      and storage.put_aside never called
  } else {
    storage.put_aside called and @notice is not none
  }

  claim before storage.put_aside(_, written) { written == text }

  if @has_only_looked() { return }

  @ensure_saved(places.file)
  if @is_saved() { return }

  path = storage.put_aside(places, @area.text()) catch e {
    return @warn("a copy couldn't be written: {e}")
  }

  @warn("a copy is in {path.display()}")
}
