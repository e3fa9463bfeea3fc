// The file that holds the calling card.
import io
import ./card
import ./dance { Dance }

pub data CardFile {
  path: Path,
  // The dance as it was last opened or saved.
  saved: Dance,
}

// If there's no such file yet, the dance starts as `fresh`, and nothing is written until it's
// saved.
pub fn CardFile.open(take path: Path, take fresh: Dance) -> CardFile {
  text = io.read_text(path) catch io.Error { reason: :missing, .. } {
    return CardFile { path, saved: fresh }
  }

  CardFile { path, saved: card.read(text) }
}

pub fn CardFile.save(edit self, current: Dance) {
  // Any dance is saved, whatever its warnings: only the disk can refuse it.
  claim io.save called

  // A dance counts as saved only once the disk has it.
  claim if succeeds { io.save returned _ and @saved == current }
  claim if fails { @saved == old @saved }

  io.save(@path, card.write(current))
  @saved = current
}
