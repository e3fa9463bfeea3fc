// What the screen shows.
import extra/term_ui as ui
import extra/tui { Style }
import ./app { App }
import ./figures { Kind }
import ./keys
import ./walkthrough
import ./warnings

// This runs again after every key or timer, so change the state only inside a handler.
pub fn show(edit app: App) {
  ui.panel(app.dance().title, height: :fill, () => {
    for index, figure in app.dance().figures {
      ui.label("({figure.beats}) {figure.call()}", style: Style {
        reverse: index + 1 == app.cursor(),
      })
    }
  })

  walked = walkthrough.walk(app.dance().figures)
  ui.text(walked.end.verdict())
  for warning in warnings.find(walked) { ui.text(warning.text()) }
  ui.label(app.notice)
  ui.text(Kind.all.map(kind => "{kind.key} {kind.title}").join("  "))
  keys.handle(edit app)
}
