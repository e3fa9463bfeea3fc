import sim
import system { FakeDisk }
import ./repertoire

with Fs, Disk, FileInfo, FileControl = FakeDisk.new()

test "a power cut at any point of a save leaves the old card or the new one" {
  run_as_written()
  (earlier, later) =
    (Dance { figures: repertoire.baby_rose() }, Dance { figures: repertoire.heartbeat() })
  var file = CardFile.open("dance.txt", Dance {})
  file.save(earlier)

  Fs.power_loss_after = Fs.changes_tried + each(0..12)
  file.save(later) catch _ {}
  Disk.restart(each(0..4))

  reopened = CardFile.open("dance.txt", Dance {}).saved
  expect reopened == later or (reopened == earlier and file.saved == earlier)
}
