// Runs the view with no terminal, for the tests of the screen and the keys, and reads back what it
// draws and saves. A test that uses it has to provide a FakeDisk, as this file does.
import system { FakeDisk }
import unicode
import extra/term_ui as ui
import ./app { App }
import ./card
import ./card_file { CardFile }
import ./dance { Dance }
import ./playhead { ticks_per_beat }
import ./repertoire
import ./view

with Fs, Disk, FileInfo, FileControl = FakeDisk.new()

pub const right = "\x1b[C"
pub const left = "\x1b[D"
pub const home = "\x1b[H"
pub const end = "\x1b[F"
pub const delete = "\x1b[3~"

pub data Rig { app: App, session: ui.Session }

// Opens the card at `path` as the program does, and starts with `fresh` if there's no such file.
pub fn Rig.new(take fresh: Dance, size: (Int, Int) = (80, 24), path: Path = "dance.txt") -> Rig {
  Rig { app: App.new(CardFile.open(path, fresh)), session: ui.Session.new(size) }
}

pub fn Rig.screen(edit self) -> Text {
  @session.render((edit provider) => with ui.View = edit provider { view.show(edit @app) }).text()
}

// An Escape has to come last, since a terminal sends Alt with a letter as Escape and that letter.
pub fn Rig.press(edit self, typed: Str) -> Text {
  @session.send_keys(typed)
  @screen()
}

// There are 120 beats in a minute.
pub fn Rig.wait(edit self, beats: Int) -> Text {
  for _ in 0..beats * ticks_per_beat {
    @session.advance(500ms / ticks_per_beat)
    _ = @screen()
  }

  @screen()
}

pub fn baby_rose() -> Rig {
  Rig(Dance { title: "The Baby Rose", figures: repertoire.baby_rose() })
}

pub fn screen_after(typed: Str) -> Text {
  var rig = Rig(Dance {})
  rig.press(typed)
}

pub fn words_of(screen: Str) -> Text { screen.words().list().join(" ") }

// Returns the words in the left-hand panels at 80 columns, as one line.
pub fn left_side(screen: Str) -> Text {
  words_of(
    screen.lines().map(line => unicode.first_graphemes(line, 49).replace("│", " ")).join(" ")
  )
}

// A dancer as the floor draws them, with a name such as L1 and an arrow for the way that they face.
pub data Drawn { name: Text, arrow: Char, column: Int }

// Reads the dancers off the floor, row by row, even where an arm or a trail touches their label.
pub fn dancers_on(screen: Str) -> List<Drawn> {
  var found = List<Drawn>()
  for line in screen.lines() {
    cells = line.char_list()
    for column in 0..cells.size {
      if cells[column..] is [role, couple, arrow, ..] and role is 'L' | 'R' and couple.is_digit() {
        found.push(Drawn { name: "{role}{couple}", arrow, column })
      }
    }
  }

  found
}

pub fn names_on(screen: Str) -> List<Text> { dancers_on(screen).map(drawn => drawn.name) }

// Lists those dancers as in "R1↓ L1↓ L2↑ R2↑".
pub fn floor_of(screen: Str) -> Text {
  dancers_on(screen).map(drawn => "{drawn.name}{drawn.arrow}").join(" ")
}

pub fn asks_to_replace(screen: Str, name: Str) -> Bool {
  screen.contains("shift+r replace it") and screen.contains(name)
}

pub fn dance_in(name: Str) -> Dance { card.read(Fs.files[name].utf8_lossy()) }
