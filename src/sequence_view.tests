import system { FakeDisk }
import ./dance { Dance }
import ./figures { Figure }
import ./repertoire { figure }
import ./rig { Rig, screen_after, words_of }

with Fs, Disk, FileInfo, FileControl = FakeDisk.new()

test "the figures are laid against the phrases" {
  screen = words_of(screen_after("s+y"))
  expect screen.contains("A1 Neighbors swing 9 ▄▄▄▄▖···")
  expect screen.contains("!Robins start a full hey 16 ····▗▄▄▄")
  expect screen.contains("A2 continues ▄▄▄▄▖···")
  expect screen.contains("B2 16 beats to fill ········")
}

test "a long dance scrolls to the selected figure" {
  expect screen_after("z".repeat(40) + "t").contains("Partners California twirl")
  expect screen_after("t" + "z".repeat(40) + "g").contains("Partners California twirl")
}

test "each figure that has a warning is marked in the list" {
  screen = words_of(screen_after("lhl"))
  expect screen.contains("!Robins chain") and not screen.contains("!Long lines")
}

// Returns the words of the list of figures, as one line, without the bars or the marks of warnings.
fn sequence_on(screen: Str) -> Text {
  var words = List<Text>()
  for line in screen.lines()[1..] {
    if line.starts_with("╰") { break }
    listed = line.split_text("│").get(1) else panic("the list has a border")
    for word in listed.words() {
      if word.bytes.is_ascii() { words.push(word.trim_prefix("!")) }
    }
  }

  words.join(" ")
}

test "the list shows how far an allemande with the next neighbors goes" {
  expect sequence_on(screen_after("pan")).contains("1 1/2")
  expect sequence_on(screen_after("pan]")).contains("twice")
}

test "a long title doesn't hide the count of beats, or that the dance is unsaved" {
  expect screen_after("sTThe Baby Rose, by David Kaynor (variation)\r")
    .contains("8/64 beats · unsaved")
}

test "every call can be read in full in the list, at any width from 80 columns" {
  (columns, is_with_next) = (each(80, 97, 100, 160), each(false, true))
  for move in figures.all_moves() {
    if is_with_next and move is :slide(_) { continue }
    shown = Figure { move, beats: 9, is_with_next }
    padding = List.filled(10, figure(16, :pause))
    var rig = Rig(Dance { figures: padding + [shown] + padding }, (columns, 24))
    rig.app.select(padding.size + 1)
    expect sequence_on(rig.screen()).replace(" 9", "").contains("++ {shown.call()} ")
  }
}
