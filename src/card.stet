// The calling card: a dance as plain text that a caller can read, print and edit, and that this
// program can read back.
part proofs/card

import unicode
import extra/tui { Run }
import ./dance { Dance, Note }
import ./figures { Beats, Figure }
import ./formation { LineUp }
import ./sheet
import ./walkthrough
import ./warnings

const continued = "..."
const remark_mark = ">"
const remark_columns = 70

// Every remark that this program writes begins with one of these.
const remark_openings: List<Text> = ["Progresses", "Doesn't progress", "Warning."]

pub fn write(written: Dance) -> Text {
  claim result.starts_with("{written.title}\n{line_up_text(written.line_up)}\n")

  walked = walkthrough.walk(written.figures, written.line_up)
  var card = "{written.title}\n{line_up_text(written.line_up)}\n"
  for row in sheet.rows(walked) {
    entry = match row.entry {
      :begins(index) => figure_text(written.figures[index])
      :continues(_) => "     {continued}"
      :unfilled => break
    }

    if not row.heading().is_blank() { card.add("\n") }
    card.add("{row.heading()}  {entry}\n")
  }

  if not written.notes.is_empty() { card.add("\n") }
  for note in written.notes { card.add("{note}\n") }

  card.add(remark(walked.verdict()))
  for warning in warnings.find(walked) { card.add(remark("Warning. {warning.text()}")) }
  card
}

// A note may hold anything, and a terminal would act on an escape in one, as by clearing the
// screen.
pub fn printable(card: Str) -> Text {
  claim is_safe_to_print(result)
  claim if is_safe_to_print(card) { result == card }

  var safe = ""
  for char in card.chars {
    invariant if is_safe_to_print(card) { safe + _rest == card }

    safe.push_char(
      if char.is_unsafe_to_print() and char is not '\n' | '\t' { '\u{fffd}' } else { char }
    )
  }

  safe
}

pub spec fn is_safe_to_print(card: Str) -> Bool {
  card.chars.all(char => char == '\n' or char == '\t' or not char.is_unsafe_to_print())
}

fn line_up_text(line_up: LineUp) -> Text { "{line_up.title} contra" }

fn figure_text(figure: Figure) -> Text { "{"({figure.beats})".pad_start(4)} {figure.call()}" }

fn remark(text: Str) -> Text {
  var paragraph = "\n"
  for row in tui.wrap([Run { text }], remark_columns) {
    paragraph.add("{remark_mark} {row.map(run => run.text).join("").trim()}\n")
  }

  paragraph
}

pub table Problem | message: LogLine {
  no_title        | "expected the dance's title"
  no_line_up      | "expected \"Duple improper contra\", \"Becket contra\" or \"Counterclockwise Becket contra\""
  bad_beats       | "expected from 1 to 64 beats in parentheses, as in \"(8) Robins chain\""
  unknown_call    | "that isn't a figure that this program knows"
  unknown_remark  | "\">\" is for the program's own remarks, so begin your note with \"Note:\" instead"
}

pub data Unreadable { line_number: Size, problem: Problem }

// The phrase headings and the program's remarks are skipped, since they follow from the figures.
// Any other line that isn't a figure or a note is refused, because the next save would drop it.
pub fn read(card: Str) -> Dance {
  claim if succeeds { read_line_up(card.lines().get(1) else "") == result.line_up }

  lines = card.lines()
  title = dance.title_from(lines.first() else "")
    else fail Unreadable { line_number: 1, problem: :no_title }
  line_up = read_line_up(lines.get(1) else "")
    else fail Unreadable { line_number: 2, problem: :no_line_up }

  var listed = List<Figure>(), notes = List<Note>()
  for index in 2..lines.size {
    entry = without_heading(lines[index].trim())
    if Note.of(unicode.trim(lines[index])) is some(note) {
      notes.push(note)
    } else if remark_on(lines[index]) is some(words) {
      is_joined_on = remark_on(lines[index - 1]) is not none
      if not is_joined_on and not remark_openings.any(opening => words.starts_with(opening)) {
        fail Unreadable { line_number: index + 1, problem: :unknown_remark }
      }
    } else if not entry.is_empty() and entry != continued {
      listed.push(read_figure(entry) catch problem {
        fail Unreadable { line_number: index + 1, problem }
      })
    }
  }

  Dance { title, line_up, figures: listed, notes }
}

// Whatever its title, a card that's read back has the line-up that it was written with.
pub proof fn opens_in_the_same_line_up(written: Dance) {
  claim if read(write(written)) returns opened { opened.line_up == written.line_up }

  title_is_one_line(written.title)
  line_up_reads_back(written.line_up)
  if write(written) returns card {
    second_line_is(card, written.title, line_up_text(written.line_up))
  }
}

fn read_line_up(line: Str) -> LineUp? {
  LineUp.all.first_where(line_up => line.trim().equals_no_case_ascii(line_up_text(line_up)))
}

fn remark_on(line: Str) -> Str? {
  (try without_heading(line.trim()).strip_prefix(remark_mark)).trim()
}

fn without_heading(line: Str) -> Str {
  for heading in ["A1", "A2", "B1", "B2", "++"] {
    if line.strip_prefix(heading) is some(rest) { return rest.trim() }
  }

  line
}

fn read_figure(entry: Str) -> Figure {
  (digits, some(call)) =
    (entry.strip_prefix("(") else fail Problem.bad_beats).cut(')') else fail Problem.bad_beats
  beats = Beats.of(digits.to_int() else fail Problem.bad_beats) else fail Problem.bad_beats
  figure =
    figures_by_call.get(call.words().list().join(" ").lower_ascii()) else fail Problem.unknown_call
  Figure { ..figure, beats }
}

const figures_by_call = index_calls()

fn index_calls() -> Map<Text, Figure> {
  var calls = Map<Text, Figure>()
  for move in figures.all_moves() {
    for is_with_next in [false, true] {
      if is_with_next and not move.can_be_with_next() { continue }
      figure = Figure { move, beats: 1, is_with_next }
      calls[figure.call().lower_ascii()] = figure
    }
  }

  calls
}
