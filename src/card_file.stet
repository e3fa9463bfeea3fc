// The file that holds the calling card.
import io
import ./card
import ./dance { Dance }

pub data CardFile {
  path: Path,
  // The dance as it was last opened or saved.
  saved: Dance,
  // A save can fail after it has replaced the file, and then the file may hold either dance.
  is_in_doubt: Bool = false,
}

// Whether opening the file again would bring back this dance.
pub fn CardFile.holds(self, current: Dance) -> Bool { not @is_in_doubt and @saved == current }

// If there's no such file yet, the dance starts as `fresh`, and nothing is written until it's
// saved.
pub fn CardFile.open(take path: Path, take fresh: Dance) -> CardFile {
  text = io.read_text(path) catch io.Error { reason: :missing, .. } {
    return CardFile { path, saved: fresh }
  }

  CardFile { path, saved: card.read(text) }
}

pub fn CardFile.save(edit self, current: Dance) {
  // Any dance is saved, whatever its warnings: only the disk can refuse it.
  claim io.save called

  // A dance counts as saved only once the disk has it.
  claim if succeeds { io.save returned _ and @saved == current }
  claim if fails { @saved == old @saved }
  claim if succeeds { @holds(current) }
  claim if fails and not @is_in_doubt { old @holds(current) }

  @is_in_doubt = not @holds(current)
  io.save(@path, card.write(current))
  (@saved, @is_in_doubt) = (current, false)
}
