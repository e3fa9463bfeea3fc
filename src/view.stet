// What the screen shows, and what each key does.
import extra/term_ui as ui
import ./app { App }
import ./figures { Kind }
import ./walkthrough
import ./warnings

// This runs again after every key or timer, so change the state only inside a handler.
pub fn show(edit app: App) {
  ui.panel("Dance", height: :fill, () => {
    for figure in app.figures { ui.label("({figure.beats}) {figure.call()}") }
  })

  walked = walkthrough.walk(app.figures)
  ui.text(walked.end.verdict())
  for warning in warnings.find(walked) { ui.text(warning.text()) }

  for kind in Kind.all {
    if ui.is_pressed(:char(kind.key), help: kind.title) { app.insert(kind) }
  }

  if ui.is_pressed(:char('q'), help: "quit") { ui.quit() }
  ui.key_help()
}
