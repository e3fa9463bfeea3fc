import file_details
import system { FakeDisk }
import tasks
import ./repertoire

with Fs, Disk, FileInfo, FileControl = FakeDisk.new()

// The dance that the program would start with there, which is an empty one if there's no file.
fn reopen(path: Path) -> Dance { CardFile.open(path, Dance {}).saved }

test "a power cut at any point of a save leaves the old card or the new one" {
  run_as_written()
  (earlier, later) =
    (Dance { figures: repertoire.baby_rose() }, Dance { figures: repertoire.heartbeat() })
  var file = CardFile.open("dance.txt", Dance {})
  file.save(:open_card, earlier, first_id)

  Fs.power_loss_after = Fs.changes_tried + each(0..12)
  file.save(:open_card, later, first_id) catch _ {}
  Disk.restart(each(0..4))

  reopened = reopen("dance.txt")
  expect reopened == later or (reopened == earlier and file.saved == earlier)
}

test "whichever step of a save fails, a dance counts as saved only if the file has it" {
  run_as_written()
  (earlier, later) =
    (Dance { figures: repertoire.baby_rose() }, Dance { figures: repertoire.heartbeat() })
  var file = CardFile.open("dance.txt", Dance {})
  file.save(:open_card, earlier, first_id)

  Fs.failing_changes = [Fs.changes_tried + each(0..12)]
  file.save(:open_card, later, first_id) catch _ {}

  reopened = reopen("dance.txt")
  expect [earlier, later].all(known => known == reopened or not file.holds(known))

  // Whichever card was left there is this program's own, so the next save has nothing to ask.
  Fs.failing_changes = []
  file.save(:open_card, Dance {}, first_id)
}

// Returns whether the dance was saved.
fn try_saving(take opened: CardFile, current: Dance) -> Bool {
  var file = opened
  file.save(:open_card, current, first_id) catch _ { return false }
  true
}

test "of two copies that save at the same time, just one is told that it saved" {
  (mine, theirs) =
    (Dance { figures: repertoire.baby_rose() }, Dance { figures: repertoire.heartbeat() })
  if each(false, true) { io.save("dance.txt", card.write(Dance {})) }
  opened = CardFile.open("dance.txt", Dance {})
  (is_mine_saved, is_theirs_saved) =
    tasks.all(() => try_saving(opened, mine), () => try_saving(opened, theirs))
  expect is_mine_saved != is_theirs_saved
  expect reopen("dance.txt") == if is_mine_saved { mine } else { theirs }
}

test "a new card has the same permissions as any other new file" {
  var file = CardFile.open("dance.txt", Dance {})
  file.save(:open_card, Dance {}, first_id)
  io.save("other.txt", "")
  expect file_details.metadata("dance.txt", follow: true)?.mode
    == file_details.metadata("other.txt", follow: true)?.mode
}

test "whichever step of a save by title fails, the open card stays open, and isn't misjudged" {
  run_as_written()
  (earlier, later) = (
    Dance { title: each("Reel", "Reel?"), figures: repertoire.baby_rose() },
    Dance { title: "Reel", figures: repertoire.heartbeat() },
  )
  opened: Path = each("dance.txt", "./dances/reel.txt")
  var file = CardFile.open(opened, earlier)
  io.make_folders("dances")
  if each(false, true) { file.save(:open_card, earlier, first_id) }

  Fs.failing_changes = [Fs.changes_tried + each(0..16)]
  var is_saved = true
  file.save(:by_title, later, first_id) catch _ { is_saved = false }
  Fs.failing_changes = []

  expect file.path.display() == if is_saved { "dances/reel.txt" } else { opened.display() }
  expect file.holds(later) == is_saved
  reopened = CardFile.open(file.path, earlier).saved
  expect [earlier, later].all(known => known == reopened or not file.holds(known))

  // Whichever card was left there is this program's own, so the next save has nothing to ask.
  file.save(:open_card, Dance {}, first_id)
}

test "a dance that was saved by title outlasts a power cut, and so does its new folder" {
  run_as_written()
  current = Dance { figures: repertoire.baby_rose() }
  var file = CardFile.open("dance.txt", Dance {})
  Fs.power_loss_after = Fs.changes_tried + each(0..16)
  file.save(:by_title, current, first_id) catch _ {}
  Disk.restart(each(0..4))

  reopened = reopen("dances/untitled.txt")
  expect reopened == current or (reopened == Dance {} and not file.holds(current))
}

// Returns whether the dance was saved.
fn try_saving_by_title(current: Dance) -> Bool {
  var file = CardFile.open("dance.txt", Dance {})
  file.save(:by_title, current, first_id) catch _ { return false }
  true
}

test "of two copies that save under one title at the same time, just one is told that it saved" {
  (mine, theirs) =
    (Dance { figures: repertoire.baby_rose() }, Dance { figures: repertoire.heartbeat() })
  (is_mine_saved, is_theirs_saved) =
    tasks.all(() => try_saving_by_title(mine), () => try_saving_by_title(theirs))
  expect is_mine_saved != is_theirs_saved
  expect reopen("dances/untitled.txt") == if is_mine_saved { mine } else { theirs }
}

test "a link among the dances doesn't lead a save by title out of their folder" {
  io.make_folders("dances")
  file_details.make_symlink("../dance.txt", "dances/untitled.txt")
  var file = CardFile.open("dance.txt", Dance {})
  if each(false, true) { file.save(:open_card, Dance {}, first_id) }
  before = copy Fs.files
  expect file.save(:by_title, Dance { line_up: :becket }, first_id) fails io.Error {
    reason: :denied,
    ..,
  }

  expect Fs.files == before
}

test "a file called dances is left alone" {
  Fs.write_file("dances", "milk")
  var file = CardFile.open("dance.txt", Dance {})
  expect file.save(:by_title, Dance {}, first_id) fails io.Error { path: "dances", .. }
  expect Fs.files.keys() == ["dances"] and Fs.files["dances"] == "milk"
}
