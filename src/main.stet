// contra [FILE]
//
// Composes a contra dance on the terminal, and keeps it in FILE as a calling card.
import cli
import io
import screen_io { ScreenIo }
import terminal
import extra/term_ui as ui
import ./app { App }
import ./card
import ./card_file { CardFile }
import ./dance { Dance }
import ./view

// Composes a contra dance, and checks its hands, timing and progression.
data Options {
  file: cli.File?,  // the calling card to open or create, which is dance.txt if left out
}

Options is cli.Cli { file as "FILE" }

// How long the program has to finish after a signal such as SIGTERM.
const time_to_stop = 5s

const sample_card: Str = embed "sample.txt"

// Someone who names no file and has saved none is new here, so they get a dance to play with.
fn open(named: cli.File?) -> CardFile {
  if named is some(file) { return CardFile.open(file.path(), Dance {}) }
  CardFile.open("dance.txt", card.read(sample_card))
}

// Takes over the terminal, runs the view until it ends, and then puts the terminal back.
fn run_on_screen(edit app: App) -> ui.Ending {
  (ending, received) = terminal.full_screen(time_to_stop, screen => with ScreenIo = screen.io() {
    options = ui.Options { uses_mouse: false, uses_alt: false }
    ui.run(edit app, options, (edit draft, edit provider) => with ui.View = edit provider {
      view.show(edit draft)
    })
  })

  // If a signal stopped the program, it exits by that signal once main has returned.
  if received is some(signal) { Signals.exit_with_signal(signal) }
  ending
}

// Nobody was asked whether to save, so the file is left alone and the work goes to the terminal.
fn print_unsaved(app: App) {
  claim if app.has_unsaved_changes() { Console.print called }
  claim before Console.print(printed) { printed.ends_with(card.write(app.dance())) }

  if app.has_unsaved_changes() {
    Console.print("This dance wasn't saved:\n\n{card.write(app.dance())}")
  }
}

fn main() -> u8 {
  // However else the screen closes, unsaved work is printed.
  claim run_on_screen never called or run_on_screen returned :quit or print_unsaved called

  options = cli.read<Options>("contra") catch e { return cli.report(e) }
  file = open(options.file) catch e {
    return match e {
      io.Error(reason) => io.report(1, "contra: can't open the card: {reason}")
      card.Unreadable(line) =>
        io.report(1, "contra: line {line.line_number} of the card: {line.problem.message}")
    }
  }

  var app = App.new(file)
  ending = run_on_screen(edit app) catch e {
    print_unsaved(app)
    return io.report(1, "contra: can't use the terminal: {e}")
  }

  if ending is :quit { return 0 }
  print_unsaved(app)
  130  // as a shell reports Ctrl-C
}
