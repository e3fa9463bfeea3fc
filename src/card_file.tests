import file_details
import system { FakeDisk }
import tasks
import ./repertoire

with Fs, Disk, FileInfo, FileControl = FakeDisk.new()

test "a power cut at any point of a save leaves the old card or the new one" {
  run_as_written()
  (earlier, later) =
    (Dance { figures: repertoire.baby_rose() }, Dance { figures: repertoire.heartbeat() })
  var file = CardFile.open("dance.txt", Dance {})
  file.save(earlier)

  Fs.power_loss_after = Fs.changes_tried + each(0..12)
  file.save(later) catch _ {}
  Disk.restart(each(0..4))

  reopened = CardFile.open("dance.txt", Dance {}).saved
  expect reopened == later or (reopened == earlier and file.saved == earlier)
}

test "whichever step of a save fails, a dance counts as saved only if the file has it" {
  run_as_written()
  (earlier, later) =
    (Dance { figures: repertoire.baby_rose() }, Dance { figures: repertoire.heartbeat() })
  var file = CardFile.open("dance.txt", Dance {})
  file.save(earlier)

  Fs.failing_changes = [Fs.changes_tried + each(0..12)]
  file.save(later) catch _ {}

  reopened = CardFile.open("dance.txt", Dance {}).saved
  expect [earlier, later].all(known => known == reopened or not file.holds(known))

  // Whichever card was left there is this program's own, so the next save has nothing to ask.
  Fs.failing_changes = []
  file.save(Dance {})
}

// Returns whether the dance was saved.
fn try_saving(take opened: CardFile, current: Dance) -> Bool {
  var file = opened
  file.save(current) catch _ { return false }
  true
}

test "of two copies that save at the same time, just one is told that it saved" {
  (mine, theirs) =
    (Dance { figures: repertoire.baby_rose() }, Dance { figures: repertoire.heartbeat() })
  if each(false, true) { io.save("dance.txt", card.write(Dance {})) }
  opened = CardFile.open("dance.txt", Dance {})
  (is_mine_saved, is_theirs_saved) =
    tasks.all(() => try_saving(opened, mine), () => try_saving(opened, theirs))
  expect is_mine_saved != is_theirs_saved
  expect CardFile.open("dance.txt", Dance {}).saved == if is_mine_saved { mine } else { theirs }
}

test "a new card has the same permissions as any other new file" {
  var file = CardFile.open("dance.txt", Dance {})
  file.save(Dance {})
  io.save("other.txt", "")
  expect file_details.metadata("dance.txt", follow: true)?.mode
    == file_details.metadata("other.txt", follow: true)?.mode
}
