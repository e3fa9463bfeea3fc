// The list of figures, each beside a bar that shows where it falls in its phrase.
import unicode
import extra/term_ui as ui
import extra/tui { Frame, Style }
import ./app { App }
import ./figures { phrase_beats, tune_beats }
import ./sheet { Row }
import ./walkthrough { Walkthrough }
import ./warnings { Warning }

// With this many columns, a bar has a cell for each beat. With fewer, it has one for two.
const roomy_columns = 60
const call_column = 4

pub fn show(app: App, walked: Walkthrough, found: [Warning]) {
  unsaved = if app.has_unsaved_changes() { " · unsaved" } else { "" }
  ui.panel(
    "{app.dance().title} · {walked.beats}/{tune_beats} beats{unsaved}",
    height: :fill,
    () => {
      ui.canvas((edit frame) => draw(edit frame, app, walked, found))
    },
  )
}

fn draw(edit frame: Frame, app: App, walked: Walkthrough, found: [Warning]) {
  rows = sheet.rows(walked)

  // Lines count from the one above the first row, which stands for the start of the dance.
  selected =
    (rows.find_where(row => row.entry is :begins(index) and index + 1 == app.cursor()) else -1) + 1
  first = (selected - frame.rows / 2).clamp(0, max(0, rows.size + 1 - frame.rows))
  for line in first..min(rows.size + 1, first + frame.rows) {
    if line == 0 {
      frame.put(call_column, 0, "Take hands four", Style {
        dim: selected != 0,
        reverse: selected == 0,
      })

      continue
    }

    row = rows[line - 1]
    is_warned = row.entry is :begins(index) and found.any(warning => warning.figure == index)
    style = Style {
      color: if is_warned { :yellow } else { :usual },
      dim: row.entry is not :begins(_),
      reverse: line == selected,
    }

    bar_column = frame.columns - phrase_beats / beats_per_cell(frame)
    frame.put(0, line - first, row.heading(), Style { bold: true })
    if is_warned {
      frame.put(call_column - 1, line - first, "!", Style { color: :yellow, bold: true })
    }

    frame.put(call_column, line - first, row_text(row, walked, bar_column - call_column - 1), style)
    draw_bar(edit frame, bar_column, line - first, row, app.now.beat())
  }
}

fn beats_per_cell(frame: Frame) -> Int {
  if frame.columns >= roomy_columns { 1 } else { 2 }
}

fn row_text(row: Row, walked: Walkthrough, columns: Int) -> Text {
  (call, beats) = match row.entry {
    :begins(index) => (walked.steps[index].figure.call(), "{walked.steps[index].figure.beats}")
    :continues(_) => ("  continues", "")
    :unfilled => ("{row.beats.with_noun("beat", "beats")} to fill", "")
  }

  unicode.fit(call, max(0, columns - 3)) + beats.pad_start(3)
}

// The beats up to `danced` are drawn in another color, so the bars also show the playhead.
fn draw_bar(edit frame: Frame, column: Int, line: Int, row: Row, danced: Int) {
  (width, phrase_start) = (beats_per_cell(frame), row.start - row.start % phrase_beats)
  for cell in 0..phrase_beats / width {
    beat = phrase_start + cell * width
    glyph = bar_glyph(fills(row, beat), fills(row, beat + width - 1))
    style = if glyph == "·" {
      Style { dim: true }
    } else {
      Style { color: if max(beat, row.start) < danced { :cyan } else { :blue } }
    }

    frame.put(column + cell, line, glyph, style)
  }
}

fn fills(row: Row, beat: Int) -> Bool {
  row.entry is not :unfilled and row.start <= beat < row.start + row.beats
}

table bar_glyph(has_left: Bool, has_right: Bool) -> Str {
  true  | true  => "▄"
  true  | false => "▖"
  false | true  => "▗"
  false | false => "·"
}
