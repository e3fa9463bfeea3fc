// The list of figures, each beside a bar that shows where it falls in its phrase.
import unicode
import extra/term_ui as ui
import extra/tui { Frame, Run, Style }
import ./app { App }
import ./figures { phrase_beats, tune_beats }
import ./sheet { Row }
import ./walkthrough { Walkthrough }
import ./warnings { Warning }

// With this many columns, a bar has a cell for each beat. With fewer, it has one for two.
const roomy_columns = 60
const call_column = 4
const beats_columns = 3
const indent = "  "

// A long title is cut to `heading_columns`, so that the rest of the heading never is.
pub fn show(app: App, walked: Walkthrough, found: [Warning], heading_columns: Int) {
  unsaved = if app.has_unsaved_changes() { " · unsaved" } else { "" }
  status = " · {walked.beats}/{tune_beats} beats{unsaved}"
  title = unicode.truncate(app.dance().title, max(0, heading_columns - status.char_count()))
  ui.panel(title + status, height: :fill, () => {
    ui.canvas((edit frame) => draw(edit frame, app, walked, found))
  })
}

// A row of the sheet takes as many lines as its call needs. The start of the dance has no row.
data Line { row: Row?, call: Text, is_first: Bool, is_selected: Bool }

fn draw(edit frame: Frame, app: App, walked: Walkthrough, found: [Warning]) {
  bar_column = frame.columns - phrase_beats / beats_per_cell(frame)
  call_columns = max(0, bar_column - call_column - beats_columns - 1)
  for y, line in visible_lines(walked, app.cursor(), call_columns, frame) {
    row = line.row else {
      frame.put(call_column, y, line.call, Style {
        dim: not line.is_selected,
        reverse: line.is_selected,
      })

      continue
    }

    is_warned = row.entry is :begins(index) and found.any(warning => warning.figure == index)
    style = Style {
      color: if is_warned { :yellow } else { :usual },
      dim: row.entry is not :begins(_),
      reverse: line.is_selected,
    }

    beats = if line.is_first and row.entry is :begins(index) {
      "{walked.steps[index].figure.beats}"
    } else {
      ""
    }

    text = unicode.fit(line.call, call_columns) + beats.pad_start(beats_columns)
    frame.put(call_column, y, text, style)
    if not line.is_first { continue }

    frame.put(0, y, row.heading(), Style { bold: true })
    if is_warned {
      frame.put(call_column - 1, y, "!", Style { color: :yellow, bold: true })
    }

    draw_bar(edit frame, bar_column, y, row, app.now.beat())
  }
}

// Returns the lines that fit in the frame, scrolled to have the selected figure near the middle.
fn visible_lines(walked: Walkthrough, cursor: Size, call_columns: Int, frame: Frame) -> List<Line> {
  (rows, height) = (sheet.rows(walked), Int(frame.rows))
  selected = rows.find_where(row => row.entry is :begins(index) and index + 1 == cursor) else -1

  var lines = List<Line>()
  for at in max(-1, selected - height)..min(rows.size, selected + height + 1) {
    row: Row? = if at < 0 { none } else { rows[at] }

    // The top row has no bar, so it can run on to the edge.
    columns = if row is none { frame.columns - call_column } else { call_columns }
    for index, call in wrapped(row_text(row, walked), columns) {
      lines.push(Line { row, call, is_first: index == 0, is_selected: at == selected })
    }
  }

  middle = lines.find_where(line => line.is_selected) else panic("the selected row is laid out")
  first = (middle - height / 2).clamp(0, max(0, lines.size - height))
  copy lines[first..].first_items(height)
}

fn beats_per_cell(frame: Frame) -> Int {
  if frame.columns >= roomy_columns { 1 } else { 2 }
}

fn row_text(row: Row?, walked: Walkthrough) -> Text {
  laid = row else return "Take hands four: {walked.line_up.title}"
  match laid.entry {
    :begins(index) => walked.steps[index].figure.call()
    :continues(_) => "{indent}continues"
    :unfilled => "{laid.beats.with_noun("beat", "beats")} to fill"
  }
}

// "1 1/2" stays in one piece, since a line that ended in "right 1" would read as another call.
fn wrapped(call: Str, columns: Int) -> List<Text> {
  if call.size <= columns { return [call] }
  var lines = List<Text>()
  for runs in tui.wrap(
    [Run { text: call.replace("1 ", "1\u{a0}") }],
    max(1, columns - indent.size),
  ) {
    text = runs.map(run => run.text).join("").trim().replace("\u{a0}", " ")
    lines.push(if lines.is_empty() { text } else { indent + text })
  }

  lines
}

expect wrapped("Circle left 1 1/4", 16) == ["Circle left", "  1 1/4"]

// The beats up to `danced` are drawn in another color, so the bars also show the playhead.
fn draw_bar(edit frame: Frame, column: Int, line: Int, row: Row, danced: Int) {
  (width, phrase_start) = (beats_per_cell(frame), row.start - row.start % phrase_beats)
  for cell in 0..phrase_beats / width {
    beat = phrase_start + cell * width
    glyph = bar_glyph(fills(row, beat), fills(row, beat + width - 1))
    style = if glyph == "·" {
      Style { dim: true }
    } else {
      Style { color: if max(beat, row.start) < danced { :cyan } else { :blue } }
    }

    frame.put(column + cell, line, glyph, style)
  }
}

fn fills(row: Row, beat: Int) -> Bool {
  row.entry is not :unfilled and row.start <= beat < row.start + row.beats
}

table bar_glyph(has_left: Bool, has_right: Bool) -> Str {
  true  | true  => "▄"
  true  | false => "▖"
  false | true  => "▗"
  false | false => "·"
}
