// The screen as a whole. Each of its panels has its own tests.
import system { FakeDisk }
import unicode
import ./dance { Dance }
import ./repertoire { figure }
import ./rig { Rig, baby_rose, delete, left_side }

with Fs, Disk, FileInfo, FileControl = FakeDisk.new()

test "an empty dance says how to begin, and has nothing to undo, adjust or save" {
  var rig = Rig(Dance {}, path: "x.txt")
  expect left_side(rig.screen()).contains("Press a figure's key to begin, such as b and then s.")
  expect rig.press("u").contains("There's nothing to undo.")
  expect rig.press("U").contains("There's nothing to redo.")
  expect rig.press(each("+", delete)).contains("No figure is selected.")
  _ = rig.press("q")
  expect rig.session.has_quit() and Fs.files.is_empty()
}

test "nothing is cut short at 80 by 24" {
  var rig = baby_rose()
  for _ in 0..9 {
    expect not rig.press("j").contains("…") and rig.screen().contains("Star left once")
  }
}

test "the headings give the beats, the round and what's unsaved in full, whatever the title" {
  title: dance.Title = each("Reel", "The Baby Rose, by David Kaynor (variation)", "踊".repeat(40))
  (beats, round) = (each(8, 64, 128), each(1, 12))
  var rig = Rig(Dance { title, figures: List.filled(beats / 8, figure(8, :swing(:neighbors))) })
  [heading, ..] = rig.press("CCG" + ".".repeat(round - 1)).lines() else panic("it's drawn")
  expect heading.contains("Round {round}/12, beat {beats}") and heading.contains("{beats}/64 beats")
  expect heading.contains(unicode.first_graphemes(title, 4))
  expect not (heading.cut_text("/64 beats").1 else "").contains("…")
  expect rig.press("+").contains("{beats + 1}/64 beats · unsaved")
}

test "a title is typed without its letters being taken as figures, and heads the card" {
  var rig = Rig(Dance {})
  expect rig.press("sTSquash\r").contains("Squash · 8/64 beats")
  expect rig.press("Tno\x1b").contains("Squash · 8/64")
    and rig.press("T \r").contains("Squash · 8/64")
  expect rig.press("v").contains("A1   (8) Neighbors swing") and rig.screen().contains("Squash")
}

test "a screen of any size can be drawn" (columns: u8, rows: u8) {
  var rig = Rig(Dance { figures: repertoire.baby_rose() }, (Int(columns), Int(rows)))
  for typed in ["", "jjjh", "C.", "v", "\x1b", "?", "\x1b", "q"] { _ = rig.press(typed) }
}
