import unicode
import ./repertoire { figure }

const simplicity_card = """
  Simplicity Swing
  Duple improper contra

  A1   (4) Neighbors balance
      (12) Neighbors swing

  A2   (8) Circle left 3/4
       (8) Partners swing

  B1   (8) Long lines forward and back
       (8) Robins chain

  B2   (8) Star left once
       (8) Next neighbors do-si-do once

  > Progresses: each couple ends one place along, on the proper sides,
  > with new neighbors.

  """

test "a card gives the figures by phrase, and the verdict" {
  simplicity = Dance { title: "Simplicity Swing", figures: repertoire.simplicity_swing() }
  expect write(simplicity) == simplicity_card and read(simplicity_card) == simplicity
}

test "a dance with warnings has a card too, which lists them" {
  expect write(Dance { figures: [figure(20, :pause)] }) == """
    Untitled
    Duple improper contra

    A1  (20) Pause

    A2       ...

    > Doesn't progress: everyone ends where they began.

    > Warning. Beat 1 (A1:1): Pause runs 4 beats past the end of its phrase.

    > Warning. Beat 21 (A2:5): The dance ends with 44 beats of the tune
    > still to fill.

    """
}

test "any dance reads back from its card" (typed_title: Text, listed: List<Figure>) {
  title = dance.title_from(typed_title) else "Untitled"
  written = Dance { title, line_up: each(LineUp.all), figures: listed }
  expect read(write(written)) == written
}

test "so does any title that a dance could be given" (written: Dance) {
  expect read(write(written)) == written
}

test "a card with plain notes is printed just as it's saved" (drawn: Dance) {
  card = write(Dance { ..drawn, notes: ["Note: by\tZoë,  for 踊"] })
  expect printable(card) == card
}

test "a card has the verdict and every warning, in full" (written: Dance) {
  walked = walkthrough.walk(written.figures, written.line_up)
  remarks = write(written).lines()[2..].filter_map(line => line.strip_prefix("> ")).join(" ")
  expect remarks
    == walked.verdict()
      + warnings.find(walked).map(warning => " Warning. {warning.text()}").join("")
}

test "every call reads back, and so does a title that looks like something else" {
  written = Dance {
    title: each("> Remark", "A1 (8) Pause", "Duple improper contra", "Été à Noël"),
    figures: figures.all_moves().flat_map(move => if move is :slide(_) {
      [figure(64, move)]
    } else {
      [figure(64, move), repertoire.with_next(1, move)]
    }),
  }

  expect read(write(written)) == written
}

test "a card that was typed by hand may be untidy" {
  expect read("\u{feff}Mine \r\nduple improper contra\r\nA1\r\n(8)robins   CHAIN \r\n")
    == Dance { title: "Mine", figures: [figure(8, :chain(:robin))] }
}

test "a card's second line names its formation, in any case" {
  (line_up, line): (LineUp, Str) = each(
    (:improper, "Duple improper contra"),
    (:becket, "Becket contra"),
    (:counterclockwise, "Counterclockwise Becket contra"),
  )
  expect write(Dance { line_up }).lines()[1] == line
  typed = each(line.lower_ascii(), " {line.upper_ascii()}\r")
  expect read("Becket contra\n{typed}\n") == Dance { title: "Becket contra", line_up }
}

test "any other second line is refused, with all three formations" {
  expect read(
    "Mine\n" + each("", "Becket", "Clockwise Becket contra", "Becket contra dance")
  ) fails Unreadable { line_number: 2, problem: :no_line_up }
  for line_up in LineUp.all {
    expect "{Problem.no_line_up.message}".contains("\"{line_up_text(line_up)}\"")
  }
}

test "a slide with the next is refused by its line" {
  card = write(Dance { figures: repertoire.sliding_midway() })
  expect card.lines()[12] == "B2   (2) Slide left"
  expect read(card.replace("Slide left", "Slide left with the next")) fails Unreadable {
    line_number: 13,
    problem: :unknown_call,
  }
}

test "a line that can't be read is refused by its number" {
  expect read("") fails Unreadable { line_number: 1, problem: :no_title }
  expect read("milk\neggs\n") fails Unreadable { line_number: 2, problem: :no_line_up }
  top = "Mine\nDuple improper contra\n\n"
  expect read(
    top + each("(8) Mad robin", "(2) Slide left with the next", "(2) Slide right with the next")
  ) fails Unreadable { line_number: 4, problem: :unknown_call }
  expect read(
    top + each("(0) Pause", "(65) Pause", "(8 Pause", "(x) Pause", "Call this one slowly")
  ) fails Unreadable { line_number: 4, problem: :bad_beats }
}

// What may be found on a line of a card, after the first two.
table Line  | text: Str {
  blank     | ""
  heading   | "A2"
  call      | "(8) Robins chain"
  note      | "Note: "
  untidy    | " \t nOTE:"
  verdict   | "> Progresses, but"
  no_good   | "> Doesn't progress:"
  warning   | "  >Warning."
  by_hand   | "> Teach it"
  lookalike | "B1 > warning:"
}

fn Line.is_marked(self) -> Bool { @text.has('>') }

test "a save keeps every note on a card that opens, and no remark of the caller's gets that far" (
  lines: List<(Line, Text)>,
) {
  var text = "Note: a title\nDuple improper contra\n", notes = "", calls = List<Figure>()
  for index, (line, words) in lines {
    is_note = line is :note | :untidy
    written = line.text + if is_note or line.is_marked() { words.replace("\n", " ") } else { "" }
    if line is :by_hand | :lookalike and not (index > 0 and lines[index - 1].0.is_marked()) {
      expect read(text + written) fails Unreadable { .. }
      _ = read(text + written) catch e {
        expect e.line_number == index + 3 and "{e.problem.message}".contains("Note:")
      }

      break
    }

    text.add("{written}\n")
    if is_note { notes.add("{unicode.trim(written)}\n") }
    if line is :call { calls.push(figure(8, :chain(:robin))) }
  }

  plain = write(Dance { title: "Note: a title", figures: calls })
  (top, some(remarks)) = plain.cut_text("\n>") else panic("a card has a verdict")
  saved = write(read(text))
  expect saved == if notes.is_empty() { plain } else { "{top}\n{notes}\n>{remarks}" }
  expect read(saved) == read(text)
}
