// The state of the editor, and what the user can do to it. This module uses no ports.
import ./text_area { TextArea }

pub data App { area: TextArea }

pub fn App.new(text: Str) -> App { App { area: TextArea.new(text) } }
