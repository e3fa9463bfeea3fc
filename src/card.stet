// The calling card: a dance as plain text that a caller can read, print and edit, and that this
// program can read back.
import extra/tui { Run }
import ./dance { Dance }
import ./figures { Beats, Figure }
import ./sheet
import ./walkthrough
import ./warnings

const formation_line = "Duple improper contra"
const continued = "..."
const remark_mark = ">"
const remark_columns = 70

pub fn write(written: Dance) -> Text {
  walked = walkthrough.walk(written.figures)
  var card = "{written.title}\n{formation_line}\n"
  for row in sheet.rows(walked) {
    entry = match row.entry {
      :begins(index) => figure_text(written.figures[index])
      :continues(_) => "     {continued}"
      :unfilled => break
    }

    if not row.heading().is_blank() { card.add("\n") }
    card.add("{row.heading()}  {entry}\n")
  }

  card.add(remark(walked.verdict()))
  for warning in warnings.find(walked) { card.add(remark("Warning. {warning.text()}")) }
  card
}

fn figure_text(figure: Figure) -> Text { "{"({figure.beats})".pad_start(4)} {figure.call()}" }

fn remark(text: Str) -> Text {
  var paragraph = "\n"
  for row in tui.wrap([Run { text }], remark_columns) {
    paragraph.add("{remark_mark} {row.map(run => run.text).join("").trim()}\n")
  }

  paragraph
}

pub table Problem | message: LogLine {
  no_title        | "expected the dance's title"
  no_formation    | "expected \"Duple improper contra\", as on a calling card"
  bad_beats       | "expected from 1 to 64 beats in parentheses, as in \"(8) Robins chain\""
  unknown_call    | "that isn't a figure that this program knows"
}

pub data Unreadable { line_number: Size, problem: Problem }

// The phrase headings and the remarks are skipped, since they follow from the figures. Any other
// line that isn't a figure is refused, because the next save would drop it.
pub fn read(card: Str) -> Dance {
  lines = card.lines()
  title = dance.title_from(lines.first() else "")
    else fail Unreadable { line_number: 1, problem: :no_title }
  if not (lines.get(1) is some(second) and second.trim().equals_no_case_ascii(formation_line)) {
    fail Unreadable { line_number: 2, problem: :no_formation }
  }

  var listed = List<Figure>()
  for index in 2..lines.size {
    entry = without_heading(lines[index].trim())
    if entry.is_empty() or entry == continued or entry.starts_with(remark_mark) { continue }
    listed.push(read_figure(entry) catch problem {
      fail Unreadable { line_number: index + 1, problem }
    })
  }

  Dance { title, figures: listed }
}

fn without_heading(line: Str) -> Str {
  for heading in ["A1", "A2", "B1", "B2", "++"] {
    if line.strip_prefix(heading) is some(rest) { return rest.trim() }
  }

  line
}

fn read_figure(entry: Str) -> Figure {
  (digits, some(call)) =
    (entry.strip_prefix("(") else fail Problem.bad_beats).cut(')') else fail Problem.bad_beats
  beats = Beats.of(digits.to_int() else fail Problem.bad_beats) else fail Problem.bad_beats
  figure =
    figures_by_call.get(call.words().list().join(" ").lower_ascii()) else fail Problem.unknown_call
  Figure { ..figure, beats }
}

const figures_by_call = index_calls()

fn index_calls() -> Map<Text, Figure> {
  var calls = Map<Text, Figure>()
  for move in figures.all_moves() {
    for is_with_next in [false, true] {
      figure = Figure { move, beats: 1, is_with_next }
      calls[figure.call().lower_ascii()] = figure
    }
  }

  calls
}
