// A caller's notes on a card, through edits and saves.
import system { FakeDisk }
import ./card
import ./dance { Dance }
import ./rig { Rig }

with Fs, Disk, FileInfo, FileControl = FakeDisk.new()

pub const noted_card = """
  Rose
  Duple improper contra
  Note: by Zoë, for beginners
  (4) Neighbors balance
    note: (8) Robins chain > is the other ending
  (12) Neighbors swing
  """

const both_notes = "Note: by Zoë, for beginners\nnote: (8) Robins chain > is the other ending"

fn with_notes() -> Rig {
  Fs.write_file("dance.txt", noted_card)
  Rig(Dance {})
}

test "notes are shown on the card, and saved between the figures and the verdict" {
  var rig = with_notes()
  expect rig.app.dance().figures.size == 2 and not rig.app.has_unsaved_changes()
  screen = rig.press("Sv")
  expect both_notes.lines().all(note => screen.contains(note))

  saved = copy Fs.files["dance.txt"]
  expect saved.contains("balance\n    (12) Neighbors swing\n\n{both_notes}\n\n> Progresses")
  var reopened = Rig(Dance {})
  expect reopened.press("S").contains("Saved") and Fs.files["dance.txt"] == saved
}

test "notes outlast the figures, the title and an N that's undone, but not one that stands" {
  var rig = with_notes()
  _ = rig.press(each("Nu", "G\x7f\x7f", "TReel\r") + "S")
  expect Fs.files["dance.txt"].contains("\n\n{both_notes}\n\n> ")
  _ = rig.press("NSR")
  expect Fs.files["dance.txt"] == card.write(Dance {}).bytes
}

test "F keeps the title, the figures and the notes, and N goes back to duple improper" {
  var rig = with_notes()
  opened = copy rig.app.dance()
  expect rig.press("F").contains("unsaved")
  expect rig.app.dance() == Dance { ..opened, line_up: :becket }
  expect not rig.press("u").contains("unsaved") and rig.app.dance() == opened
  expect rig.press("UN").contains("Take hands four: Duple improper") and rig.app.dance() == Dance {}
}
