// What each key does.
import extra/term_ui as ui
import ./app { App }
import ./editor { Edit }
import ./figures { Kind }

const edit_keys: List<(Char, Edit)> = [
  ('+', :revise(:longer)),
  ('=', :revise(:longer)),
  ('-', :revise(:shorter)),
  ('w', :revise(:other_dancers)),
  ('m', :revise(:mirrored)),
  (']', :revise(:further)),
  ('[', :revise(:less_far)),
  ('n', :revise(:with_next)),
  ('K', :move_up),
  ('J', :move_down),
  ('N', :clear),
]

fn is_typed(char: Char) -> Bool { ui.is_pressed(:char(char)) }

pub fn handle(edit app: App) {
  ui.intercept_keys(_ => {
    app.notice.clear()
    false
  })

  handle_editing(edit app)
  if is_typed('q') { ui.quit() }
}

fn handle_editing(edit app: App) {
  for kind in Kind.all {
    if is_typed(kind.key) { app.apply(:insert(kind)) }
  }

  for (key, change) in edit_keys {
    if is_typed(key) { app.apply(change) }
  }

  if ui.is_pressed(:backspace) or ui.is_pressed(:delete) { app.apply(:remove) }
  if ui.is_pressed(:up) or is_typed('k') { app.select(app.cursor() - 1) }
  if ui.is_pressed(:down) or is_typed('j') { app.select(app.cursor() + 1) }
  if is_typed('u') { app.undo() }
  if is_typed('U') { app.redo() }
}
