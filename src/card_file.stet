// The file that holds the calling card, the folder of cards that are saved under their titles, and
// the files that unsaved work is rescued to.
import file_changes { Snapshot }
import io
import ./card
import ./card_name
import ./dance { Dance, DanceId, first_id }

// A new card gets the usual permissions, less the umask. An existing one keeps its own.
const new_file_mode = 0o666

// Only opening and saving can say what the file holds.
pub type CardFile {
  pub readonly path: Path,
  // The dance as it was last opened or saved.
  pub readonly saved: Dance,
  // What the file held then, or none if there was no file.
  saved_text: List<u8>? = none,
  // A save can fail after it has replaced the file, and something else can turn out to have changed
  // or removed it. Then the file may not hold that dance.
  is_in_doubt: Bool = false,
  // What a save may find in the file and replace: the text that was last opened or saved, that of
  // any save that has failed since, and any change that the caller has given up.
  replaceable: List<Replaceable> = [],
}

// Only a save of that one dance may replace these contents.
data Replaceable { id: DanceId, contents: List<u8> }

// Whether opening the file again would bring back this dance, as far as this program has seen.
pub fn CardFile.holds(self, current: Dance) -> Bool { not @is_in_doubt and @saved == current }

// If there's no such file yet, the dance starts as `fresh`, and nothing is written until it's
// saved.
pub fn CardFile.open(take path: Path, take fresh: Dance) -> CardFile {
  claim never uses files except [files.read]
  claim before io.read_text(source, _) { source == path }
  claim if succeeds { result.path == path and not result.is_in_doubt }
  claim if succeeds {
    every io.read_text(_, _) returned contents {
      result.saved == card.read(contents)
        and result.saved_text == contents.bytes
        and result.replaceable is [known]
        and known.id == first_id
        and known.contents == contents.bytes
    }
  }

  text = io.read_text(path) catch io.Error { reason: :missing, .. } {
    return CardFile { path, saved: fresh }
  }

  saved = card.read(text)
  contents = text.into_bytes()
  CardFile {
    path,
    saved,
    saved_text: contents,
    replaceable: [Replaceable { id: first_id, contents }],
  }
}

// Reads the file, in case it has gone, changed or become unreadable since it was opened or saved.
pub fn CardFile.look_again(edit self) {
  claim never uses files except [files.read]
  claim before io.read(source, _) { source == old @path }
  claim identical(self, CardFile { ..old self, is_in_doubt: @is_in_doubt })

  // A dance that had a file still counts as saved exactly when that has just been read, unchanged.
  claim (not @is_in_doubt)
    == (not old @is_in_doubt
      and (@saved_text is none or any io.read(_, _) returned found { @saved_text == found }))

  if @saved_text is some(text) and not is_known_to_hold(@path, text) { @is_in_doubt = true }
}

// Only a regular file is read, since a pipe in its place could keep the caller waiting forever.
fn is_known_to_hold(path: Path, text: [u8]) -> Bool {
  (io.stat(path)?.kind == :file and io.read(path, max_bytes: text.size) == text) catch _ { false }
}

// Whether this is what a look at the file has just found, and not only what was remembered.
pub spec fn CardFile.was_looked_at(self) -> Bool {
  any CardFile.look_again(file) returned _ { identical(file, self) }
}

// The file holds something that a save may not replace without asking.
pub type Conflict { pub readonly path: Path, pub readonly cause: Cause, contents: List<u8> }

pub type Cause =
  | changed_elsewhere  // Something else has written to the open card.
  | another_dance      // The open card is of another of this run's dances.
  | name_taken         // A save by title found its file in use, whoever wrote that.

pub fn CardFile.save(edit self, current: Dance, id: DanceId) {
  // Any dance is saved, whatever its warnings: only the disk or what the file holds can stop it.
  claim file_changes.snapshot called
  claim after file_changes.snapshot(_, _) returned found {
    if old @may_replace(found, id, card.write(current).bytes) {
      Snapshot.replace_if_unchanged called
    }
  }

  // What goes to the disk is this dance's card, in the file that was opened, and nothing else.
  claim before Snapshot.replace_if_unchanged(_, target, contents, _) {
    target == old @path and contents == card.write(current).bytes
  }

  claim never uses files except [files.read, Snapshot.replace_if_unchanged]
  claim @path == old @path

  // It takes the place of no other dance, and of nothing that the caller hasn't seen, unless
  // they've given that up.
  claim before Snapshot.replace_if_unchanged(replaced, _, _, _) {
    old @may_replace(replaced, id, card.write(current).bytes)
  }

  claim every known in @replaceable {
    (known.id == id and known.contents == card.write(current).bytes)
      or (fails and old @replaceable.has(known))
  }

  // A dance counts as saved only once the disk has it.
  claim if succeeds {
    Snapshot.replace_if_unchanged returned _
      and @saved == current
      and @saved_text == card.write(current).bytes
  }

  claim if fails { @saved == old @saved and @saved_text == old @saved_text }
  claim if succeeds { @holds(current) }
  claim if fails and not @is_in_doubt {
    old @holds(current)
      or (not old @is_in_doubt
        and Snapshot.replace_if_unchanged never called
        and any file_changes.snapshot(_, _) returned found { found.bytes == old @saved_text })
  }

  was_in_doubt = @is_in_doubt
  @is_in_doubt = not @holds(current)
  found = file_changes.snapshot(@path)
  written = card.write(current).into_bytes()
  if found.bytes is some(contents)
      and contents != written
      and not @replaceable.has(Replaceable { id, contents }) {
    @is_in_doubt = was_in_doubt or found.bytes != @saved_text
    is_another_dance = @replaceable.any(known => known.contents == contents)
    cause: Cause = if is_another_dance { :another_dance } else { :changed_elsewhere }
    fail Conflict { path: @path, cause, contents }
  }

  own = Replaceable { id, contents: written }
  @replaceable.push_unique(own)
  found.replace_if_unchanged(@path, written, mode: new_file_mode)
  (@saved, @saved_text, @is_in_doubt, @replaceable) = (current, written, false, [own])
}

spec fn CardFile.may_replace(self, found: Snapshot, id: DanceId, written: [u8]) -> Bool {
  contents = found.bytes else return true
  contents == written or @replaceable.has(Replaceable { id, contents })
}

// Lets that dance's next save replace that change, though not a later one.
pub fn CardFile.give_up(edit self, conflict: Conflict, id: DanceId) {
  claim @replaceable == old @replaceable + [Replaceable { id, contents: conflict.contents }]

  @replaceable.push(Replaceable { id, contents: conflict.contents })
}

// The title has no letter or digit.
pub type NoName {}

// Saves the dance in the folder of dances, and from then on that's the card that's open.
// `given_up` is what an earlier try found there, if the caller has said to replace it.
pub fn CardFile.save_by_title(edit self, current: Dance, id: DanceId, given_up: Conflict? = none) {
  // Whatever the title, it makes only that folder, and writes only a file that's directly in it.
  claim never uses files except [files.read, io.make_folders, CardFile.save]
  claim before io.make_folders(folder, _) { folder.bytes == "dances".bytes }
  claim before CardFile.save(file, _) {
    card_name.from_title(current.title) is some(name)
      and card_name.is_plain(name)
      and file.path == in_dances(name)
  }

  // It's saved as any card is, whatever its warnings. Only the title or the disk can stop that.
  claim before CardFile.save(_, saving, saving_id) { saving == current and saving_id == id }
  claim (io.make_folders called) == (card_name.from_title(current.title) is not none)
  claim after io.make_folders(_, _) returned _ { CardFile.save called }

  // Unless the caller has given it up, it replaces only this same card, or else what the open card
  // may be saved over, if that's the same file and has the same title.
  claim before CardFile.save(file, _) {
    every known in file.replaceable {
      (given_up is some(conflict) and known.contents == conflict.contents)
        or (io.is_same_file(old @path, file.path) returned true
          and current.title == old @saved.title
          and old @replaceable.has(known))
    }
  }

  // The card that's written becomes the open one, and only once the disk has it.
  claim succeeds == (CardFile.save returned _)
  claim if succeeds {
    @holds(current)
      and card_name.from_title(current.title) is some(name)
      and @path == in_dances(name)
  }

  claim if fails {
    @path == old @path and @saved == old @saved and @saved_text == old @saved_text
  }

  name = card_name.from_title(current.title) else fail NoName {}
  path = in_dances(name)
  io.make_folders("dances")

  // Different titles can have one name, so even the open card may hold a dance that's to be kept.
  was_open = @is_at(path)
  var titled = CardFile { ..self, path }
  if not was_open or current.title != @saved.title { titled.replaceable = [] }
  if given_up is some(conflict) { titled.give_up(conflict, id) }
  titled.save(current, id) catch e {
    // The open card may have had no file until this save made it.
    if was_open or @is_at(path) {
      @is_in_doubt = titled.is_in_doubt
      for known in titled.replaceable { @replaceable.push_unique(known) }
    }

    match e {
      Conflict(conflict) => fail Conflict { ..conflict, cause: :name_taken }
      io.Error(error) => fail error
    }
  }

  self = titled
}

fn in_dances(name: Str) -> Path {
  claim not result.is_valid() or result.bytes.starts_with("dances/")

  "dances/{name}.txt"
}

// Whether this card's file is there, however its path is spelled. If the disk can't say, the answer
// is no, so that trouble with the open card doesn't stop a dance from being saved somewhere else.
fn CardFile.is_at(self, path: Path) -> Bool {
  io.is_same_file(@path, path) catch _ { false }
}

// Writes the dance's card to a new file in the working folder, and returns that file's name.
pub fn rescue(unsaved: Dance) -> Path {
  // No file is ever replaced, even one that another copy of the program has just made.
  claim never uses files except [io.save_new]
  claim before io.save_new(_, contents) { contents == card.write(unsaved).bytes }
  claim io.save_new called
  claim if succeeds { io.save_new(path: result) returned _ }

  written = card.write(unsaved)
  var number = 1
  loop {
    path: Path = "unsaved-dance-{number}.txt"
    io.save_new(path, written) catch io.Error { reason: :exists, .. } {
      number += 1
      continue
    }

    return path
  }
}
