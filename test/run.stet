// Types into the built program, PROGRAM, on a terminal of its own, and checks what it draws.
import exec
import file_details
import io
import net
import settings
import tasks
import extra/tui

// Plays the program's output on `screen`, which is a terminal emulator, until that shows `text`.
fn wait_for(terminal: net.Conn, edit screen: tui.Pane, text: Str) {
  while not screen.frame(0).text().contains(text) {
    output = tasks.limit_waits(30s, () => terminal.next()) catch _ { none }
    _ = screen.push(output else panic("it didn't show {text}, but {screen.frame(0).text()}"))
  }
}

// Starts the program. Each exchange is some keys, and what they have to bring to the screen.
fn start_and_type(exchanges: [(Str, Str)]) -> (exec.Child, net.ConnId) {
  program = settings.program("PROGRAM") else panic("PROGRAM isn't set")
  options = exec.Start {
    input: :terminal,
    output: :terminal,
    rows: 24,
    columns: 80,
    input_permit: exec.any_input(),
  }

  :started(child) = exec.start(program, options) else panic("it didn't start")
  terminal = Exec.stream(child, :input) else panic("it has no terminal")
  var screen = tui.Pane.new(80, 24, 0)
  wait_for(terminal, edit screen, "Take hands four")
  for (keys, expected) in exchanges {
    terminal.add(keys.bytes)
    wait_for(terminal, edit screen, expected)
  }

  (child, terminal)
}

fn converse(exchanges: [(Str, Str)]) {
  (child, terminal) = start_and_type(exchanges)
  terminal.add("q".bytes)

  // Read to the end, since it can't end while the terminal's buffer is full.
  while tasks.limit_waits(30s, () => terminal.next()) is not none {}
  if not exec.wait_for_end(child) is :exited(0) { panic("it didn't end cleanly") }
}

// Closes the terminal on an unsaved figure, as closing its window would.
fn check_rescue() {
  saved = io.read_text("dance.txt")
  (child, terminal) = start_and_type([("e", "unsaved")])
  Net.close(terminal)
  if not exec.wait_for_end(child) is :killed(1) { panic("it didn't end by the hangup") }

  rescued = io.read_text("unsaved-dance-1.txt")
  if rescued.count("(7) Robins chain") != 10_000 or not rescued.contains("(4) Petronella turn") {
    panic("the dance wasn't rescued")
  }

  if io.read_text("dance.txt") != saved { panic("the card was changed") }
}

// Only the built program is held to its limits, and only a real disk to its length of a name.
fn check_saving_by_title() {
  saved = io.read_text("dance.txt")
  converse([
    ("T{"a".repeat(300)}\rA", "Not saved: "),
    ("uT../../Up & Away\rA", "Saved the calling card in dances/up-away.txt."),
    ("e", "unsaved"),
    ("S", "Saved the calling card in dances/up-away.txt."),
  ])

  titled = io.read_text("dances/up-away.txt")
  if titled.count("(7) Robins chain") != 10_000 or not titled.contains("(4) Petronella turn") {
    panic("the dance wasn't saved under its title")
  }

  if io.read_text("dance.txt") != saved { panic("the card was changed") }
}

// Closes the terminal on a dance with no edits, whose card has been deleted. Reading the pipe
// that's put in its place would never end.
fn check_rescue_of_deleted_card() {
  saved = io.read_text("dance.txt")
  (child, terminal) = start_and_type([])
  io.remove("dance.txt")
  file_details.make_pipe("dance.txt", 0o600)
  Net.close(terminal)
  if not exec.wait_for_end(child) is :killed(1) { panic("it didn't end by the hangup") }
  if io.read_text("unsaved-dance-2.txt") != saved { panic("the only copy wasn't rescued") }
}

fn main() {
  converse([
    (" ", "Round 1/8, beat"),
    ("gh", "Robin 1 is out of reach"),
    ("S", "Saved the calling card in dance.txt"),
  ])
  converse([("j", "First Night · 72/64 beats")])
  converse([
    ("NFic--slhybws", "No warnings"),
    ("S", "That card holds another dance"),
    ("R", "Saved the calling card"),
  ])
  converse([("g", "Take hands four: Becket"), ("G.", "Round 2/8, beat 64")])

  // A dance has no limit on its length, and this is a thousand times a real one.
  io.save("dance.txt", "Long\nDuple improper contra\n" + "(7) Robins chain\n".repeat(10_000))
  converse([("G", "beat 70000"), ("tS", "Saved the calling card")])
  check_rescue()
  check_saving_by_title()
  check_rescue_of_deleted_card()
}
