// contra [FILE]
//
// Composes a contra dance on the terminal, and keeps it in FILE as a calling card.
import cli
import io
import screen_io { ScreenIo }
import sockets { SignalQueue }
import tasks
import terminal
import unix { SignalKind }
import extra/term_ui as ui
import ./app { App }
import ./card
import ./card_file { CardFile }
import ./dance { Dance }
import ./view

// Composes a contra dance, and checks its hands, timing and progression.
data Options {
  file: cli.File?,  // the calling card to open or create, which is dance.txt if left out
}

Options is cli.Cli { file as "FILE" }

// How long the program has to finish after a signal such as SIGTERM.
const time_to_stop = 5s

// These would end the program on the spot, with its work unsaved. Of those that are left out,
// `terminal.full_screen` catches the first three, and the rest don't end a program. It catches
// :quit too, but not a repeat of it.
const other_fatal_signals: List<SignalKind> = SignalKind.all.filter(
  kind => kind.can_be_received and kind is not :term | :int | :hup | :winch | :chld | :cont | :tstp
)

const sample_card: Str = embed "sample.txt"

// Someone who names no file and has saved none is new here, so they get a dance to play with.
fn open(named: cli.File?) -> CardFile {
  if named is some(file) { return CardFile.open(file.path(), Dance {}) }
  CardFile.open("dance.txt", card.read(sample_card))
}

fn run_view(edit app: App) -> ui.Ending {
  options = ui.Options { uses_mouse: false, uses_alt: false }
  ui.run(edit app, options, (edit draft, edit provider) => with ui.View = edit provider {
    view.show(edit draft)
  })
}

// Takes over the terminal, runs the view until it ends or a signal comes, and then puts the
// terminal back.
fn run_on_screen(edit app: App, other_signals: SignalQueue) -> ui.Ending {
  (ending, received) = terminal.full_screen(time_to_stop, screen => with ScreenIo = screen.io() {
    tasks.cancel_when(
      () => run_view(edit app),
      () => {
        if other_signals.next() is some(signal) { Signals.exit_with_signal(signal) }
      },
    )
  })

  // If a signal stopped the program, it exits by that signal once main has returned.
  if received is some(signal) { Signals.exit_with_signal(signal) }
  ending
}

// Nobody was asked whether to save, so the card that was opened is left alone. The work goes to the
// terminal, and unless the caller pressed Ctrl-C, to a file of its own.
fn keep_unsaved(edit app: App) {
  // Whether the dance is unsaved depends on the card as it has just been found.
  claim app.file.was_looked_at() and identical(app, App { ..old app, file: app.file })

  claim (card_file.rescue called) == (app.has_unsaved_changes() and not app.has_pressed_ctrl_c)
  claim before card_file.rescue(unsaved) { unsaved == old app.dance() }
  claim never uses files except [card_file.rescue, CardFile.look_again]
  claim if app.has_unsaved_changes() { Console.print called }
  claim before Console.print(printed) {
    printed.ends_with(card.printable(card.write(old app.dance())))
  }

  // A card with no character that's unsafe to print is printed whole.
  claim before Console.print(printed) {
    if card.is_safe_to_print(card.write(old app.dance())) {
      printed.ends_with(card.write(old app.dance()))
    }
  }

  // The file comes first, since printing can end the program if the terminal is gone.
  claim before card_file.rescue(_) { Console.print never called }

  if not app.would_lose_dance() { return }
  heading = if app.has_pressed_ctrl_c { "This dance wasn't saved" } else { rescue(app.dance()) }
  Console.print("{heading}:\n\n{card.printable(card.write(app.dance()))}")
}

// Returns what to tell the caller about it.
fn rescue(unsaved: Dance) -> Text {
  path = card_file.rescue(unsaved) catch e {
    return "This dance wasn't saved, and couldn't be written to a new file ({e.reason})"
  }

  "This dance wasn't saved, so it's been put in {path.display()}"
}

// Returns the exit code.
fn compose(take file: CardFile, other_signals: SignalQueue) -> u8 {
  // However else the screen closes, unsaved work is kept.
  claim run_on_screen never called or run_on_screen returned :quit or keep_unsaved called
  claim if run_on_screen returned :quit { keep_unsaved never called }
  claim before run_on_screen(_, _) { CardFile.look_again never called }

  var app = App.new(file)
  ending = run_on_screen(edit app, other_signals) catch e {
    keep_unsaved(edit app)
    return io.report(1, "contra: can't use the terminal: {e}")
  }

  if ending is :quit { return 0 }
  keep_unsaved(edit app)
  130  // as a shell reports Ctrl-C
}

fn main() -> u8 {
  options = cli.read<Options>("contra") catch e { return cli.report(e) }
  file = open(options.file) catch e {
    return match e {
      io.Error(reason) => io.report(1, "contra: can't open the card: {reason}")
      card.Unreadable(line) =>
        io.report(1, "contra: line {line.line_number} of the card: {line.problem.message}")
    }
  }

  // These stay caught to the end, so that a second one can't cut a rescue short.
  sockets.receive_signals(other_fatal_signals, other_signals => compose(file, other_signals))
}
