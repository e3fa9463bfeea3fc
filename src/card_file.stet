// The file that holds the calling card.
import io
import ./card
import ./dance { Dance }

// Only opening and saving can say what the file holds.
pub type CardFile {
  pub readonly path: Path,
  // The dance as it was last opened or saved.
  pub readonly saved: Dance,
  // A save can fail after it has replaced the file, and then the file may hold either dance.
  is_in_doubt: Bool = false,
}

// Whether opening the file again would bring back this dance.
pub fn CardFile.holds(self, current: Dance) -> Bool { not @is_in_doubt and @saved == current }

// If there's no such file yet, the dance starts as `fresh`, and nothing is written until it's
// saved.
pub fn CardFile.open(take path: Path, take fresh: Dance) -> CardFile {
  claim never uses files except [files.read]
  claim before io.read_text(source, _) { source == path }
  claim if succeeds { result.path == path and not result.is_in_doubt }
  claim if succeeds {
    every io.read_text(_, _) returned contents { result.saved == card.read(contents) }
  }

  text = io.read_text(path) catch io.Error { reason: :missing, .. } {
    return CardFile { path, saved: fresh }
  }

  CardFile { path, saved: card.read(text) }
}

pub fn CardFile.save(edit self, current: Dance) {
  // Any dance is saved, whatever its warnings: only the disk can refuse it.
  claim io.save called

  // What goes to the disk is this dance's card, in the file that was opened, and nothing else.
  claim before io.save(target, contents, is_durable) {
    target == old @path and contents == card.write(current).bytes and is_durable
  }

  claim never uses files except [io.save]
  claim @path == old @path

  // A dance counts as saved only once the disk has it.
  claim if succeeds { io.save returned _ and @saved == current }
  claim if fails { @saved == old @saved }
  claim if succeeds { @holds(current) }
  claim if fails and not @is_in_doubt { old @holds(current) }

  @is_in_doubt = not @holds(current)
  io.save(@path, card.write(current))
  (@saved, @is_in_doubt) = (current, false)
}
