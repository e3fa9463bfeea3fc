// The verdict on progression, and the warnings.
import extra/term_ui as ui
import extra/tui { Style }
import ./app { App }
import ./walkthrough { Walkthrough }
import ./warnings { Warning }

pub fn show(app: App, walked: Walkthrough, found: [Warning], height: Size) {
  title = if found.is_empty() {
    "No warnings"
  } else {
    "{found.size.with_noun("warning", "warnings")} · Tab goes to the next"
  }

  ui.panel(title, height: :fixed(height), () => {
    verdict(walked)
    first = app.first_warning(found)
    for offset in 0..min(found.size, height) {
      warning = found[(first + offset) % found.size]
      ui.text(warning.text(), style: Style {
        color: :yellow,
        bold: warning.figure == app.cursor() - 1,
      })
    }
  })
}

fn verdict(walked: Walkthrough) {
  if walked.steps.is_empty() {
    return ui.text("Press a figure's key to begin, such as b and then s.")
  }

  (mark, color): (Str, tui.Color) = if walked.end.has_progressed() {
    ("✓", :green)
  } else {
    ("✗", :red)
  }

  ui.text("{mark} {walked.end.verdict()}", style: Style { color })
}
