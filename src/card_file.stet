// The file that holds the calling card, the folder of cards that are saved under their titles, and
// the files that unsaved work is rescued to.
import file_changes { Snapshot }
import io
import ./card
import ./card_name
import ./dance { Dance }

// A new card gets the usual permissions, less the umask. An existing one keeps its own.
const new_file_mode = 0o666

// Only opening and saving can say what the file holds.
pub type CardFile {
  pub readonly path: Path,
  // The dance as it was last opened or saved.
  pub readonly saved: Dance,
  // A save can fail after it has replaced the file, or find that something else has. Then the file
  // may not hold that dance.
  is_in_doubt: Bool = false,
  // What a save may find in the file and replace: the text that was last opened or saved, that of
  // any save that has failed since, and any change that the caller has given up.
  replaceable: List<List<u8>> = [],
}

// Whether opening the file again would bring back this dance, as far as this program has seen.
pub fn CardFile.holds(self, current: Dance) -> Bool { not @is_in_doubt and @saved == current }

// If there's no such file yet, the dance starts as `fresh`, and nothing is written until it's
// saved.
pub fn CardFile.open(take path: Path, take fresh: Dance) -> CardFile {
  claim never uses files except [files.read]
  claim before io.read_text(source, _) { source == path }
  claim if succeeds { result.path == path and not result.is_in_doubt }
  claim if succeeds {
    every io.read_text(_, _) returned contents {
      result.saved == card.read(contents) and result.replaceable == [contents.bytes]
    }
  }

  text = io.read_text(path) catch io.Error { reason: :missing, .. } {
    return CardFile { path, saved: fresh }
  }

  CardFile { path, saved: card.read(text), replaceable: [text.into_bytes()] }
}

// The file holds something that a save may not replace without asking.
pub type Changed { pub readonly path: Path, contents: List<u8> }

pub fn CardFile.save(edit self, current: Dance) {
  // Any dance is saved, whatever its warnings: only the disk or a change to the file can stop it.
  claim file_changes.snapshot called
  claim after file_changes.snapshot(_, _) returned found {
    if old @may_replace(found) { Snapshot.replace_if_unchanged called }
  }

  // What goes to the disk is this dance's card, in the file that was opened, and nothing else.
  claim before Snapshot.replace_if_unchanged(_, target, contents, _) {
    target == old @path and contents == card.write(current).bytes
  }

  claim never uses files except [files.read, Snapshot.replace_if_unchanged]
  claim @path == old @path

  // It takes the place of nothing that the caller hasn't seen or given up.
  claim before Snapshot.replace_if_unchanged(replaced, _, _, _) { old @may_replace(replaced) }
  claim every known in @replaceable {
    known == card.write(current).bytes or (fails and old @replaceable.has(known))
  }

  // A dance counts as saved only once the disk has it.
  claim if succeeds {
    Snapshot.replace_if_unchanged returned _ and @saved == current
  }

  claim if fails { @saved == old @saved }
  claim if succeeds { @holds(current) }
  claim if fails and not @is_in_doubt { old @holds(current) }

  @is_in_doubt = not @holds(current)
  found = file_changes.snapshot(@path)
  if found.bytes is some(contents) and not @replaceable.has(contents) {
    @is_in_doubt = true
    fail Changed { path: @path, contents }
  }

  written = card.write(current).into_bytes()
  @replaceable.push_unique(written)
  found.replace_if_unchanged(@path, written, mode: new_file_mode)
  (@saved, @is_in_doubt, @replaceable) = (current, false, [written])
}

spec fn CardFile.may_replace(self, found: Snapshot) -> Bool {
  contents = found.bytes else return true
  @replaceable.has(contents)
}

// Lets the next save replace that change, though not a later one.
pub fn CardFile.give_up(edit self, change: Changed) {
  claim @replaceable == old @replaceable + [change.contents]

  @replaceable.push(change.contents)
}

// The title has no letter or digit.
pub type NoName {}

// Saves the dance in the folder of dances, and from then on that's the card that's open.
// `given_up` is what an earlier try found there, if the caller has said to replace it.
pub fn CardFile.save_by_title(edit self, current: Dance, given_up: Changed? = none) {
  // Whatever the title, it makes only that folder, and writes only a file that's directly in it.
  claim never uses files except [files.read, io.make_folders, CardFile.save]
  claim before io.make_folders(folder, _) { folder.bytes == "dances".bytes }
  claim before CardFile.save(file, _) {
    card_name.from_title(current.title) is some(name)
      and card_name.is_plain(name)
      and file.path == in_dances(name)
  }

  // It's saved as any card is, whatever its warnings. Only the title or the disk can stop that.
  claim before CardFile.save(_, saving) { saving == current }
  claim (io.make_folders called) == (card_name.from_title(current.title) is not none)
  claim after io.make_folders(_, _) returned _ { CardFile.save called }

  // Unless the caller has given it up, it replaces only this same card, or else what the open card
  // may be saved over, if that's the same file and has the same title.
  claim before CardFile.save(file, _) {
    every known in file.replaceable {
      known == card.write(current).bytes
        or (given_up is some(change) and known == change.contents)
        or (io.is_same_file(old @path, file.path) returned true
          and current.title == old @saved.title
          and old @replaceable.has(known))
    }
  }

  // The card that's written becomes the open one, and only once the disk has it.
  claim succeeds == (CardFile.save returned _)
  claim if succeeds {
    @holds(current)
      and card_name.from_title(current.title) is some(name)
      and @path == in_dances(name)
  }

  claim if fails { @path == old @path and @saved == old @saved }

  name = card_name.from_title(current.title) else fail NoName {}
  path = in_dances(name)
  io.make_folders("dances")

  // Different titles can have one name, so even the open card may hold a dance that's to be kept.
  was_open = @is_at(path)
  var titled = CardFile { ..self, path }
  if not was_open or current.title != @saved.title {
    titled.replaceable = [card.write(current).into_bytes()]
  }

  if given_up is some(change) { titled.give_up(change) }
  titled.save(current) catch e {
    // The open card may have had no file until this save made it.
    if was_open or @is_at(path) {
      @is_in_doubt = titled.is_in_doubt
      for contents in titled.replaceable { @replaceable.push_unique(contents) }
    }

    fail e
  }

  self = titled
}

fn in_dances(name: Str) -> Path {
  claim not result.is_valid() or result.bytes.starts_with("dances/")

  "dances/{name}.txt"
}

// Whether this card's file is there, however its path is spelled. If the disk can't say, the answer
// is no, so that trouble with the open card doesn't stop a dance from being saved somewhere else.
fn CardFile.is_at(self, path: Path) -> Bool {
  io.is_same_file(@path, path) catch _ { false }
}

// Writes the dance's card to a new file in the working folder, and returns that file's name.
pub fn rescue(unsaved: Dance) -> Path {
  // No file is ever replaced, even one that another copy of the program has just made.
  claim never uses files except [io.save_new]
  claim before io.save_new(_, contents) { contents == card.write(unsaved).bytes }
  claim io.save_new called
  claim if succeeds { io.save_new(path: result) returned _ }

  written = card.write(unsaved)
  var number = 1
  loop {
    path: Path = "unsaved-dance-{number}.txt"
    io.save_new(path, written) catch io.Error { reason: :exists, .. } {
      number += 1
      continue
    }

    return path
  }
}
