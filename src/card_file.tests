import sim
import system { FakeDisk }
import ./repertoire

with Fs, Disk, FileInfo, FileControl = FakeDisk.new()

test "a power cut at any point of a save leaves the old card or the new one" {
  run_as_written()
  (earlier, later) =
    (Dance { figures: repertoire.baby_rose() }, Dance { figures: repertoire.heartbeat() })
  var file = CardFile.open("dance.txt", Dance {})
  file.save(earlier)

  Fs.power_loss_after = Fs.changes_tried + each(0..12)
  file.save(later) catch _ {}
  Disk.restart(each(0..4))

  reopened = CardFile.open("dance.txt", Dance {}).saved
  expect reopened == later or (reopened == earlier and file.saved == earlier)
}

test "whichever step of a save fails, a dance counts as saved only if the file has it" {
  run_as_written()
  (earlier, later) =
    (Dance { figures: repertoire.baby_rose() }, Dance { figures: repertoire.heartbeat() })
  var file = CardFile.open("dance.txt", Dance {})
  file.save(earlier)

  Fs.failing_changes = [Fs.changes_tried + each(0..12)]
  file.save(later) catch _ {}

  reopened = CardFile.open("dance.txt", Dance {}).saved
  expect [earlier, later].all(known => known == reopened or not file.holds(known))
}
