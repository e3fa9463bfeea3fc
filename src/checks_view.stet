// The verdict on progression, and the warnings.
import extra/term_ui as ui
import extra/tui { Run, Style }
import ./app { App }
import ./walkthrough { Walkthrough }
import ./warnings { Warning }

const border = 2

// The sequence above keeps this many rows, however long a warning is.
const rows_for_sequence = 5

// `columns` and `rows` are the room that this shares with the sequence. It takes under half of the
// rows, unless it needs more to show the verdict and the first warning in full.
pub fn show(app: App, walked: Walkthrough, found: [Warning], columns: Size, rows: Size) {
  width = max(1, columns - border)
  var lines = tui.wrap([verdict(walked)], width), height = rows * 3 / 7
  first = app.first_warning(found)
  for offset in 0..min(found.size, rows) {
    warning = found[(first + offset) % found.size]
    style = Style { color: :yellow, bold: warning.figure == app.cursor() - 1 }
    wrapped = tui.wrap([Run { text: "! {warning.text()}", style }], width)
    if offset == 0 {
      height = max(height, min(lines.size + wrapped.size + border, rows - rows_for_sequence))
    }

    if offset > 0 and lines.size + wrapped.size + border > height { break }
    lines.append(wrapped)
  }

  ui.panel(title(found.size), height: :fixed(height), () => ui.canvas((edit frame) => {
    for row, line in lines { frame.put_row(0, row, line) }
  }))
}

fn title(count: Size) -> Text {
  match count {
    0 => "No warnings"
    1 => "1 warning"
    else => "{count} warnings · Tab goes to the next"
  }
}

fn verdict(walked: Walkthrough) -> Run {
  // The green tick is for a dance that progresses with every figure danced, and for no other.
  spec is_sound = walked.end.has_progressed() and every step in walked.steps { step.is_danced() }
  claim if walked.steps.size > 0 {
    result.text.starts_with("✓") == is_sound and (result.style.color is :green) == is_sound
  }

  // So it's never for a dance that calls a third couple.
  claim every step in walked.steps {
    if step.figure.is_with_next
        and step.before.has_moved_on
        and step.before.formation.has_ones_below() {
      not result.text.starts_with("✓") and result.style.color is not :green
    }
  }

  claim if walked.steps.size > 0 {
    result.text.starts_with("✗") == not walked.end.has_progressed()
      and result.text.ends_with(walked.verdict())
  }

  if walked.steps.is_empty() {
    return Run { text: "Press a figure's key to begin, such as b and then s." }
  }

  (mark, color): (Str, tui.Color) = if not walked.end.has_progressed() {
    ("✗", :red)
  } else if walked.undanced() > 0 {
    ("?", :yellow)
  } else {
    ("✓", :green)
  }

  Run { text: "{mark} {walked.verdict()}", style: Style { color } }
}
