// The state of the editor, and what the user can do to it.
import io
import ./storage { ChangedElsewhere }
import ./text_area { TextArea }

pub data App {
  area: TextArea,
  // The text as it was last read or saved.
  saved: Text,
  // Why the last save failed, if it did.
  save_problem: Text? = none,
}

pub fn App.new(text: Str) -> App { App { area: TextArea.new(text), saved: text } }

pub fn App.is_saved(self) -> Bool { @area.text() == @saved }

// Saves any changes, unless another program has changed the file.
pub fn App.autosave(edit self, file: Path) {
  @save_problem = none
  if @is_saved() { return }

  storage.save(file, @area.text(), @saved) catch e {
    @save_problem = match e {
      ChangedElsewhere(_) => "another program changed the file (Ctrl-S overwrites it)"
      io.Error(reason) => "{reason}"
    }

    return
  }

  @saved = @area.text()
}

pub fn App.overwrite(edit self, file: Path) {
  storage.overwrite(file, @area.text()) catch e {
    @save_problem = "{e}"
    return
  }

  @saved = @area.text()
  @save_problem = none
}
