// What the screen shows.
import extra/term_ui as ui
import extra/tui { Style }
import ./app { App }
import ./figures { Kind }
import ./floor_view
import ./keys
import ./playhead
import ./warnings

// A brisk contra tune has 120 beats a minute.
const tick_time = 500ms / playhead.ticks_per_beat

// This runs again after every key or timer, so change the state only inside a handler.
pub fn show(edit app: App) {
  walked = app.walked()
  ui.row(() => {
    ui.panel(app.dance().title, width: :fill, height: :fill, () => {
      for index, figure in app.dance().figures {
        ui.label("({figure.beats}) {figure.call()}", style: Style {
          reverse: index + 1 == app.cursor(),
        })
      }
    })

    floor_view.show(app, walked)
  })

  ui.text(walked.end.verdict())
  for warning in warnings.find(walked) { ui.text(warning.text()) }
  ui.label(app.notice)
  ui.text(Kind.all.map(kind => "{kind.key} {kind.title}").join("  "))
  keys.handle(edit app)
  if app.transport is not :stopped and ui.every("tick", tick_time) { app.tick() }
}
