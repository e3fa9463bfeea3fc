// Saving with A.
import system { FakeDisk }
import ./card
import ./dance { Dance }
import ./repertoire
import ./rig { Rig, dance_in, screen_after, words_of }
import ./saving_notes { noted_card }

with Fs, Disk, FileInfo, FileControl = FakeDisk.new()

test "a variation is saved beside its original, and the card that A wrote last is the open one" {
  butter = Dance {
    title: "Butter",
    line_up: :becket,
    figures: repertoire.butter(),
    notes: ["Note: by Gene Hubert"],
  }

  Fs.write_file("b.txt", card.write(butter))
  var rig = Rig(Dance {}, path: "b.txt")
  variation = "dances/butter-2-short-swing.txt"
  screen = rig.press("G-TButter #2 (short swing)\rA")
  expect screen.contains("Saved the calling card in {variation}.")
    and not screen.contains("unsaved")
  expect Fs.files[variation].starts_with("Butter #2 (short swing)\nBecket contra\n")
  expect Fs.files[variation].contains("(11) Partners swing\n\nNote: by Gene Hubert\n")
  expect Fs.files[variation].contains("tune")

  expect rig.press("uu").contains("unsaved") and rig.app.dance() == butter
  expect rig.press("S").contains("Saved the calling card in {variation}.")
  expect rig.press("A").contains("Saved the calling card in dances/butter.txt.")
  _ = rig.press("G-qy")
  expect rig.session.has_quit() and Fs.files["dances/butter.txt"].contains("(11) Partners swing")
  expect dance_in(variation) == butter and Fs.files["b.txt"] == card.write(butter).bytes
  expect Fs.files.size == 3
}

test "A names the file after the title, and says where it is" {
  (typed, name) = each(
    ("TMary’s Café Reel!\r", "dances/marys-café-reel.txt"),
    ("T3-33-33\r", "dances/3-33-33.txt"),
    ("T../../Up & Away\r", "dances/up-away.txt"),
    ("TВАЛЬС\r", "dances/вальс.txt"),
    ("", "dances/untitled.txt"),
  )
  expect screen_after(typed + "A").contains("Saved the calling card in {name}.")
  expect Fs.files.keys() == [name]
}

test "if A can't save, it says why, and the card that was open stays open" {
  var rig = Rig(Dance {}, path: "x.txt")
  expect rig.press("bsT?!\rA").contains("Not saved: the title needs a letter or a digit.")
  expect not Fs.is_folder("dances")

  screen = rig.press("T{"a".repeat(300)}\rA")
  expect screen.contains("Not saved: {system.FsError.invalid}") and screen.contains("unsaved")
  expect words_of(screen).contains("The title may be too long")
  _ = rig.press("S")
  expect Fs.files.keys() == ["x.txt"] and dance_in("x.txt") == rig.app.dance()
}

test "A leaves the dance, the selection, undo and redo as they were, whether or not it saves" {
  var rig = Rig(Dance {})
  _ = rig.press(each("", "T?!\r", "T{"a".repeat(300)}\r") + "bschuk")
  before = copy rig.app.editor
  _ = rig.press("A")
  expect rig.app.editor == before
}

test "A writes the card that S does, for any dance" (opened: Dance) {
  note: dance.Note = "Note: by Zoë"
  var rig = Rig(Dance { ..opened, notes: opened.notes + [note] })
  _ = rig.press("TReel\rSA")
  expect Fs.files["dances/reel.txt"] == Fs.files["dance.txt"]
}

test "retitling, N and undo don't change which card is open" {
  var rig = Rig(Dance {})
  _ = rig.press("sTReel\rA" + each("TJig\rS", "NSR", "uuS"))
  expect Fs.files.keys() == ["dances/reel.txt"] and dance_in("dances/reel.txt") == rig.app.dance()
}

test "A asks before it replaces a dance whose title has the same name, even on the open card" {
  var rig = Rig(Dance {})
  _ = rig.press("sTButter\rA")
  if each(false, true) { rig = Rig(Dance {}) }
  screen = rig.press("lTButter+\rA")
  expect screen.contains("that name is taken") and screen.contains("dances/butter.txt")
  expect rig.press("\x1b").contains("unsaved") and dance_in("dances/butter.txt").title == "Butter"

  expect rig.press("AR").contains("Saved the calling card in dances/butter.txt.")
  _ = rig.press("hS")
  expect Fs.files.keys() == ["dances/butter.txt"]
  expect dance_in("dances/butter.txt") == rig.app.dance()
}

test "if A isn't allowed to replace a file, the card that was open is still open and saved" {
  Fs.write_file("dances/untitled.txt", "milk")
  var rig = Rig(Dance {})
  expect not rig.press("sSA\x1b").contains("unsaved")
  expect rig.press("lS").contains("Saved the calling card in dance.txt.")
  expect Fs.files["dances/untitled.txt"] == "milk"
}

test "agreeing that A may replace a file doesn't give up a later change to it" {
  Fs.write_file("dances/untitled.txt", "first")
  var rig = Rig(Dance {})
  _ = rig.press("sA")
  Fs.write_file("dances/untitled.txt", "second")
  expect rig.press("R").contains("is taken") and Fs.files["dances/untitled.txt"] == "second"
  expect rig.press("R").contains("Saved the calling card")
}

test "A saves to the open card as S does, however its path was spelled" {
  Fs.write_file("dances/rose.txt", noted_card)
  var rig =
    Rig(Dance {}, path: each<Path>("dances/rose.txt", "./dances/rose.txt", "/here/dances/rose.txt"))
  expect rig.press("lA").contains("Saved the calling card in dances/rose.txt.")
  expect rig.press("hA").contains("Saved") and dance_in("dances/rose.txt") == rig.app.dance()

  Fs.files["dances/rose.txt"].extend("Note: by hand\n")
  expect rig.press("A").contains("is taken") and rig.press("\x1b").contains("unsaved")
  expect Fs.files["dances/rose.txt"].ends_with("Note: by hand\n")
}

test "A goes back to an earlier card unasked only if that already holds this dance" {
  var rig = Rig(Dance {})
  expect rig.press("sTReel\rATJig\rAuA").contains("Saved the calling card in dances/reel.txt.")
  expect rig.press("UlA").contains("is taken") and dance_in("dances/jig.txt").figures.size == 1
}

test "the question can be answered at 80 by 24, however long the name" {
  Fs.write_file("dances/{"a".repeat(240)}.txt", "milk")
  screen = screen_after("T{"a".repeat(240)}\rA")
  expect screen.contains("want both.") and screen.contains("shift+r replace it")
}
