// What each key does.
import extra/term_ui as ui
import ./app { App }
import ./editor { Edit }
import ./figures { Kind }

const edit_keys: List<(Char, Edit)> = [
  ('+', :revise(:longer)),
  ('=', :revise(:longer)),
  ('-', :revise(:shorter)),
  ('w', :revise(:other_dancers)),
  ('m', :revise(:mirrored)),
  (']', :revise(:further)),
  ('[', :revise(:less_far)),
  ('n', :revise(:with_next)),
  ('K', :move_up),
  ('J', :move_down),
  ('F', :change_line_up),
  ('N', :begin_another),
]

fn is_typed(char: Char) -> Bool { ui.is_pressed(:char(char)) }

pub fn handle(edit app: App) {
  claim handle_editing called
  claim is_typed('S') called
  claim after is_typed(char) returned true {
    if char == 'S' { App.save(_, :open_card) called }
  }

  claim is_typed('A') called
  claim after is_typed(char) returned true {
    if char == 'A' { App.save(_, :by_title) called }
  }

  ui.intercept_keys(_ => {
    app.notice.clear()
    false
  })

  handle_editing(edit app)
  handle_playing(edit app)
  if is_typed('?') { app.screen = :help }
  if is_typed('v') { app.screen = :card }
  if is_typed('T') { app.screen = :retitling("") }
  if is_typed('S') or ui.is_pressed(:char('s'), mods: :ctrl) { _ = app.save(:open_card) }
  if is_typed('A') { _ = app.save(:by_title) }
  if is_typed('q') {
    if app.would_lose_dance() { app.screen = :quitting } else { ui.quit() }
  }
}

fn handle_editing(edit app: App) {
  // A key that edits always reaches the editor.
  claim after is_typed(char) returned true {
    every kind in Kind.all {
      if kind.key == char { App.apply(_, :insert(kind)) called }
    }
  }

  claim after is_typed(char) returned true {
    every bound in edit_keys {
      if bound.0 == char { App.apply(_, bound.1) called }
    }
  }

  claim after ui.is_pressed(key: pressed) returned true {
    if pressed is :backspace | :delete { App.apply(_, :remove) called }
  }

  claim after is_typed(char) returned true {
    if char == 'u' { App.undo called }
  }

  claim after is_typed(char) returned true {
    if char == 'U' { App.redo called }
  }

  for kind in Kind.all {
    if is_typed(kind.key) { app.apply(:insert(kind)) }
  }

  for (key, change) in edit_keys {
    if is_typed(key) { app.apply(change) }
  }

  if ui.is_pressed(:backspace) or ui.is_pressed(:delete) { app.apply(:remove) }
  if ui.is_pressed(:up) or is_typed('k') { app.select(app.cursor() - 1) }
  if ui.is_pressed(:down) or is_typed('j') { app.select(app.cursor() + 1) }
  if ui.is_pressed(:home) or is_typed('g') { app.select(0) }
  if ui.is_pressed(:end) or is_typed('G') { app.select(app.dance().figures.size) }
  if ui.is_pressed(:tab) { app.next_warning() }
  if is_typed('u') { app.undo() }
  if is_typed('U') { app.redo() }
}

fn handle_playing(edit app: App) {
  claim app.dance() == old app.dance()

  if is_typed(' ') { app.play_or_stop() }
  if ui.is_pressed(:enter) { app.preview() }
  if ui.is_pressed(:right) { app.step_forward() }
  if ui.is_pressed(:left) { app.step_back() }
  if is_typed('.') { app.next_round() }
  if is_typed(',') { app.previous_round() }
  if is_typed('f') { app.follow_next() }
  if is_typed('C') { app.resize_hall() }
}
