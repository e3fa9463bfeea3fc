// The reminders at the foot of the screen, and the page of help.
import extra/term_ui as ui
import extra/tui { Run, Style }
import ./app { App }
import ./figures { Kind }
import ./formation { LineUp }
import ./glossary

data KeyHelp { keys: Text, brief: Text, detail: Text }

// A key with no brief is only on the page of help.
fn key(keys: Str, brief: Str, detail: Str) -> KeyHelp { KeyHelp { keys, brief, detail } }

const editing_keys: List<KeyHelp> = [
  key("↑↓", "select", "Select a figure. So do k and j."),
  key("Home End", "", "Select the start or the end. So do g and G."),
  key("+-", "beats", "Give the figure a beat more, or a beat less."),
  key("w", "who", "Change who dances it, or who starts it."),
  key("m", "mirror", "Swap left for right, or along for across."),
  key("[]", "how far", "Go less far round, or further."),
  key("n", "next", "Dance it with the next neighbors."),
  key("K J", "", "Move it up or down."),
  key("Del", "remove", "Remove it. So does Backspace."),
  key("u", "undo", "Undo. U redoes."),
  key("T", "", "Give the dance a title."),
  key("F", "", "Change the formation, keeping the title, figures and notes."),
  key("N", "", "Begin another dance: empty, duple improper and with no notes."),
]

const playing_keys: List<KeyHelp> = [
  key("Space", "play", "Play or stop."),
  key("Enter", "", "Play just the selected figure."),
  key("←→", "step", "Step back or forward one beat."),
  key(",.", "round", "Go to the same beat of the round before, or after."),
  key("f", "follow", "Follow the next dancer."),
  key("C", "", "Have four, five or six couples in the hall."),
  key("Tab", "", "Go to the next warning."),
  key("v", "card", "View the calling card."),
  key("S", "save", "Save the calling card. So does Ctrl-S."),
  key("A", "", "Save it under its title, in the folder dances. More is below."),
  key("?", "help", "Show this page."),
  key("q", "quit", "Quit."),
]

const key_style = Style { color: :cyan, bold: true }

// The figures' keys take two rows at 80 columns, and this many are in the first.
const kinds_in_first_row = 8

pub fn footer(app: App) {
  ui.column(height: :fixed(2), () => {
    if not app.notice.is_empty() {
      ui.text(app.notice, style: Style { bold: true })
    } else if app.editor.draft.selected() is some(figure) {
      ui.text(glossary.explain(figure.move))
    } else {
      ui.text(line_up_hint(app.dance().line_up))
    }
  })

  figure_keys = Kind.all.map(kind => key("{kind.key}", kind.title, ""))
  key_row(figure_keys[..kinds_in_first_row], Style { color: :green, bold: true })
  key_row(figure_keys[kinds_in_first_row..], Style { color: :green, bold: true })
  key_row(editing_keys, key_style)
  key_row(playing_keys, key_style)
}

fn line_up_hint(line_up: LineUp) -> Text {
  "{glossary.line_up(line_up)} F changes that. New figures go below."
}

fn key_row(entries: [KeyHelp], style: Style) {
  var runs = List<Run>()
  for entry in entries {
    if entry.brief.is_empty() { continue }
    runs.push(Run { text: if runs.is_empty() { entry.keys } else { "  {entry.keys}" }, style })
    runs.push(Run { text: " {entry.brief}", style: Style { dim: true } })
  }

  ui.styled_text(runs, wraps: false)
}

pub fn page() {
  ui.label("Keys", style: Style { bold: true })
  for entry in editing_keys + playing_keys { definition(entry.keys, 10, entry.detail) }

  ui.label("")
  ui.label("How the figures are interpreted", style: Style { bold: true })
  for kind in Kind.all {
    definition("{kind.key}", 3, "{kind.move.call()}. {glossary.explain(kind.move)}")
  }

  definition("n", 3, "With the next. {glossary.with_next}")

  ui.label("")
  ui.label("Formations", style: Style { bold: true })
  for line_up in LineUp.all { ui.text(glossary.line_up(line_up)) }
  ui.text(glossary.line_ups)

  ui.label("")
  ui.label("Changing neighbors", style: Style { bold: true })
  ui.text(glossary.changing_neighbors)

  ui.label("")
  ui.label("Saving under the title", style: Style { bold: true })
  ui.text(
    "A saves The Baby Rose as dances/the-baby-rose.txt, in the folder where you started the "
      + "program, and asks first if another card has that name. From then on S saves there too, "
      + "even after T or N, but any save asks before it replaces one dance with another. To open "
      + "it again, start the program with dances/the-baby-rose.txt after its name."
  )

  ui.label("")
  ui.label("If the terminal is closed", style: Style { bold: true })
  ui.text(
    "An unsaved dance is written to unsaved-dance-1.txt, in the folder where you started the "
      + "program. If that name is taken, it gets the lowest number that isn't. The same goes for a "
      + "signal that ends the program. Ctrl-C only prints the card."
  )
}

fn definition(term: Str, columns: Size, meaning: Str) {
  ui.row(() => {
    ui.label(term, style: key_style, width: :fixed(columns))
    ui.text(meaning, width: :fill)
  })
}

test "every explanation fits in the footer at 80 columns" {
  for move in figures.all_moves() {
    expect tui.wrap([Run { text: glossary.explain(move) }], 80).size <= 2
  }

  for line_up in LineUp.all {
    expect tui.wrap([Run { text: line_up_hint(line_up) }], 80).size <= 2
  }
}
