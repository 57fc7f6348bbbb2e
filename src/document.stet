// The text that's being edited, and every way that it's saved.
import io
import ./storage { ChangedElsewhere, Places, ReadOnly }
import ./text_area { TextArea }

pub data Document {
  area: TextArea,
  // The text as it was last read or saved.
  saved: Text,
  // Whether she has ever changed the text, even if she's undone that since.
  is_edited: Bool = false,
  problem: SaveProblem? = none,
}

pub type SaveProblem = changed_elsewhere | read_only | failed(Text)

pub fn SaveProblem.message(self) -> Text {
  match self {
    :changed_elsewhere => "another program changed the file"
    :read_only => "the file is read-only"
    :failed(reason) => reason
  }
}

// Why edited text wasn't saved at the end, and how putting it aside went.
pub data NotSaved { problem: SaveProblem, aside: Aside }
pub type Aside = written(Path) | failed(io.Error)

pub fn Document.new(text: Str) -> Document { Document { area: TextArea.new(text), saved: text } }

pub fn Document.text(self) -> Text { @area.text() }

// Call this after every key, so that an edit counts even once it's been undone or saved.
pub fn Document.note_edit(edit self) {
  claim @is_edited == (old @is_edited or (old self).text() != old @saved)

  if not @is_edited { @is_edited = @text() != @saved }
}

// A save that failed may have been written all the same, so then `saved` may not be in the file.
pub fn Document.is_saved(self) -> Bool { @problem is none and @text() == @saved }

// Another program may have changed or deleted the file since the text was saved.
pub fn Document.is_in_file(self, file: Path) -> Bool {
  @is_saved() and storage.holds(file, @text())
}

// The timer's save, which doesn't touch the disk unless there's something to save.
pub fn Document.autosave_without_overwriting(edit self, file: Path) {
  spec text = (old self).text()

  // The text is either saved or known not to be. Only a save that succeeded counts, or finding that
  // a read-only file has the text already.
  claim @problem is not none or @saved == @text()
  claim if @problem is none and not (old self).is_saved() {
    storage.write_unless_changed(file, _, _) returned _ or storage.holds(file, _) returned true
  }

  claim before storage.holds(_, sought) { sought == text }
  claim before storage.write_unless_changed(_, written, last_saved) {
    written == text and last_saved == old @saved
  }

  claim storage.overwrite never called

  if not @is_saved() { @save_without_overwriting(file) }
}

// Sees that the file holds the text, even if it has to be written again after it was deleted. A
// file that's read-only, or that another program has changed, is left alone and recorded as the
// problem.
pub fn Document.save_without_overwriting(edit self, file: Path) {
  spec text = (old self).text()
  claim if @problem is none {
    @saved == text
      and (storage.write_unless_changed(file, text, _) returned _
        or storage.holds(file, text) returned true)
  }

  claim before storage.holds(_, sought) { sought == text }
  claim before storage.write_unless_changed(_, written, last_saved) {
    written == text and last_saved == old @saved
  }

  claim storage.overwrite never called

  if @is_in_file(file) { return }

  storage.write_unless_changed(file, @text(), @saved) catch e {
    @problem = match e {
      ChangedElsewhere(_) => :changed_elsewhere
      ReadOnly(_) => :read_only
      io.Error(reason) => :failed("{reason}")
    }

    // She may have undone her edits. Only the file can tell, as it may have changed since `saved`.
    if @problem is not some(:read_only) or not storage.holds(file, @text()) { return }
  }

  @mark_saved()
}

// This is the only save that overwrites another program's change, and only once she's been warned
// of it. If the disk refuses that, it fails, and the warning stays so that she can try again.
pub fn Document.save_or_overwrite_on_ctrl_s(edit self, file: Path) {
  spec text = (old self).text()

  // Unless there's a problem to show, this very call wrote the text or found it in the file.
  claim if @problem is none {
    storage.write_unless_changed(file, text, _) returned _
      or storage.overwrite(file, text) returned _
      or storage.holds(file, text) returned true
  }

  claim before storage.overwrite(_, written) {
    old @problem is some(:changed_elsewhere) and written == text
  }

  // The warning goes only if the save succeeded.
  claim if old @problem is some(:changed_elsewhere) and @problem is none {
    storage.overwrite(file, _) returned _
  }

  if @problem is not some(:changed_elsewhere) { return @save_without_overwriting(file) }

  storage.overwrite(file, @text()) catch ReadOnly {} {
    @problem = :read_only
    return
  }

  @mark_saved()
}

fn Document.mark_saved(edit self) {
  @saved = @text()
  @problem = none
}

// Keeps her edits safe when the editor ends, and returns none if they're in the file or she made
// none. It can be called again after that, but each call that can't save makes another copy.
pub fn Document.save_or_put_aside(edit self, places: Places) -> NotSaved? {
  spec text = (old self).text()

  // Text that she edited is written or found in the file by this very call, or else all of it is
  // handed over to be put aside.
  claim if not old @is_edited and text == old @saved {
    result is none and storage.write_unless_changed never called and storage.put_aside never called
  } else if @problem is none {
    result is none
      and @saved == text
      and (storage.write_unless_changed(places.file, text, _) returned _
        or storage.holds(places.file, text) returned true)
      and storage.put_aside never called
  } else {
    result is not none and storage.put_aside called
  }

  claim before storage.put_aside(_, written) { written == text }

  @note_edit()
  if not @is_edited { return none }

  @save_without_overwriting(places.file)
  problem = try @problem
  aside = Aside.written(storage.put_aside(places, @text())) catch e { :failed(e) }
  NotSaved { problem, aside }
}
