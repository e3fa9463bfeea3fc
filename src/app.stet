// The state of the interface, and what the caller can do to it. This module knows nothing about the
// screen.
import ./dance { Dance }
import ./editor { Edit, Editor }

pub data App {
  editor: Editor,
  // A message that's shown until the next key.
  notice: Text = "",
}

pub fn App.new(take opened: Dance) -> App { App { editor: Editor.new(opened) } }

pub fn App.dance(self) -> read Dance { @editor.draft.dance }
pub fn App.cursor(self) -> Size { @editor.draft.cursor }

pub fn App.apply(edit self, change: Edit) {
  if @editor.apply(change) { return }
  @notice = if @editor.draft.selected() is some(figure) {
    "{figure.call()} can't change that way."
  } else {
    "No figure is selected."
  }
}

pub fn App.select(edit self, cursor: Int) { @editor.select(cursor) }

pub fn App.undo(edit self) {
  if not @editor.undo() { @notice = "There's nothing to undo." }
}

pub fn App.redo(edit self) {
  if not @editor.redo() { @notice = "There's nothing to redo." }
}
