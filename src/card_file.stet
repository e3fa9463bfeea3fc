// The file that holds the calling card, the folder of cards that are saved under their titles, and
// the files that unsaved work is rescued to.
import file_changes { Snapshot }
import io
import ./card
import ./card_name
import ./dance { Dance, DanceId, first_id }

// A new card gets the usual permissions, less the umask. An existing one keeps its own.
const new_file_mode = 0o666

// Only opening and saving can say what the file holds.
pub type CardFile {
  pub readonly path: Path,
  // The dance as it was last opened or saved.
  pub readonly saved: Dance,
  status: Status = :no_file,
  // What a save may find in the file and replace. First comes the text that was last opened or
  // saved, if any. A save that fails adds its own text, and any that was given up for it.
  versions: List<Version> = [],
} where status is not :intact or versions.size > 0

// Whether the file has the saved dance. A save can fail after it has replaced the file, and
// something else can turn out to have changed or removed it. Only a save clears that doubt.
type Status = no_file | intact | in_doubt

// A text of the file, which only a save of that one dance may replace.
data Version { id: DanceId, contents: List<u8> }

// A file that has just been read or written, and so has that dance as this text.
fn CardFile.intact(take path: Path, take saved: Dance, take version: Version) -> CardFile {
  CardFile { path, saved, status: :intact, versions: [version] }
}

// What the file held when it was opened or saved, unless there was none or it's in doubt.
fn CardFile.saved_text(self) -> [u8]? {
  if @status is :intact { @versions[0].contents[..] } else { none }
}

// Whether opening the file again would bring back this dance, as far as this program has seen.
pub fn CardFile.holds(self, current: Dance) -> Bool {
  @status is not :in_doubt and @saved == current
}

// If there's no such file yet, the dance starts as `fresh`, and nothing is written until it's
// saved.
pub fn CardFile.open(take path: Path, take fresh: Dance) -> CardFile {
  claim never uses files except [files.read]
  claim before io.read_text(source, _) { source == path }
  claim if succeeds { result.path == path and result.status is not :in_doubt }
  claim if succeeds {
    every io.read_text(_, _) returned contents {
      result.saved == card.read(contents)
        and result.saved_text() == contents.bytes
        and result.versions is [known]
        and known.id == first_id
        and known.contents == contents.bytes
    }
  }

  text = io.read_text(path) catch io.Error { reason: :missing, .. } {
    return CardFile { path, saved: fresh }
  }

  saved = card.read(text)
  CardFile.intact(path, saved, Version { id: first_id, contents: text.into_bytes() })
}

// Reads the file, in case it has gone, changed or become unreadable since it was opened or saved.
pub fn CardFile.look_again(edit self) {
  claim never uses files except [files.read]
  claim before io.read(source, _) { source == old @path }
  claim identical(self, CardFile { ..old self, status: @status })

  // A dance that had a file still counts as saved exactly when that has just been read, unchanged.
  claim if old @saved_text() is some(text)
      and not any io.read(_, _) returned found { found == text } {
    @status is :in_doubt
  } else {
    @status == old @status
  }

  if @saved_text() is some(text) and not is_known_to_hold(@path, text) { @status = :in_doubt }
}

// Only a regular file is read, since a pipe in its place could keep the caller waiting forever.
fn is_known_to_hold(path: Path, text: [u8]) -> Bool {
  (io.stat(path)?.kind == :file and io.read(path, max_bytes: text.size) == text) catch _ { false }
}

// Whether this is what a look at the file has just found, and not only what was remembered.
pub spec fn CardFile.was_looked_at(self) -> Bool {
  any CardFile.look_again(file) returned _ { identical(file, self) }
}

// Where a save goes: to the card that's open, or to the folder of dances, under the dance's title.
pub type Target = open_card | by_title

// The title has no letter or digit.
pub type NoName {}

// The file holds something that a save may not replace without asking.
pub type Conflict { pub readonly path: Path, pub readonly cause: Cause, found: Version }

// What's in the way, and the kind of save that can run into it.
pub table Cause     | target: Target {
  changed_elsewhere | :open_card
  another_dance     | :open_card
  name_taken        | :by_title
}

// Saves the dance, and from then on the file that it went to is the open card. `given_up` is what
// an earlier try found there, if the caller has said to replace it.
pub fn CardFile.save(
  edit self,
  target: Target,
  current: Dance,
  id: DanceId,
  given_up: Conflict? = none,
) {
  // Whatever the title, it makes no folder but the one for dances.
  claim never uses files except [files.read, io.make_folders, write]
  claim before io.make_folders(folder, _) { folder.bytes == "dances".bytes }
  claim (io.make_folders called)
    == (target is :by_title and card_name.from_title(current.title) is not none)

  // Any dance goes on to be written, whatever its warnings, and to the file that was asked for.
  claim if target is :open_card { write called }
  claim after io.make_folders(_, _) returned _ { write called }
  claim before write(path, saving, saving_id, _, passed_on) {
    (old self).leads_to(target, current, path)
      and (saving == current and saving_id == id and identical(passed_on, given_up))
  }

  // A save by title may replace the open card's versions only if that's the same file, and has the
  // same title.
  claim before write(path, _, _, replaceable, _) {
    if target is :open_card {
      replaceable == old @versions
    } else {
      replaceable.is_empty()
        or (replaceable == old @versions
          and io.is_same_file(old @path, path) returned true
          and current.title == old @saved.title)
    }
  }

  // It lets a later save replace nothing new, but for this card and what the caller has given up.
  claim every known in @versions {
    (known.id == id and known.contents == card.write(current).bytes)
      or (fails and (old @versions.has(known) or given_up?.found == known))
  }

  // A dance counts as saved, and its file as the open card, only once the disk has it.
  claim succeeds == (write returned _)
  claim if succeeds {
    @holds(current)
      and @saved_text() == card.write(current).bytes
      and (old self).leads_to(target, current, @path)
  }

  claim if fails {
    @path == old @path
      and @saved == old @saved
      and (@status is :in_doubt or (@status == old @status and @saved_text() == old @saved_text()))
  }

  claim if fails and target is :open_card and @status is not :in_doubt {
    old @holds(current)
      or (Snapshot.replace_if_unchanged never called
        and any file_changes.snapshot(_, _) returned found { found.bytes == old @saved_text() })
  }

  path = if target is :by_title { make_place_for(current.title) } else { copy @path }
  was_open = target is :open_card or @is_at(path)

  // Different titles can have one name, so even the open card may hold a dance that's to be kept.
  is_same_card = was_open and (target is :open_card or current.title == @saved.title)
  replaceable = if is_same_card { @versions[..] } else { [] }
  written = write(path, current, id, replaceable, given_up) catch setback {
    // The open card may have had no file until this save made it.
    if was_open or @is_at(path) { @note_setback(setback, current, given_up) }
    match setback {
      :unread(error) | :unfinished(error, _) => fail error
      :occupied(found) => fail Conflict { path, cause: @cause(target, found), found }
    }
  }

  self = CardFile.intact(path, current, written)
}

// Whether a save to that target belongs at this path, which for a title is directly in `dances`.
spec fn CardFile.leads_to(self, target: Target, current: Dance, path: Path) -> Bool {
  if target is :open_card { return path == @path }
  name = card_name.from_title(current.title) else return false
  card_name.is_plain(name) and path == in_dances(name)
}

// How far a save got: it couldn't read the file, found this in its way, or failed to write this.
type Setback = unread(io.Error) | occupied(Version) | unfinished(io.Error, Version)

// Puts the dance's card in the file, unless that holds some other text that it may not replace.
fn write(
  path: Path,
  current: Dance,
  id: DanceId,
  replaceable: [Version],
  given_up: Conflict?,
) -> Version {
  // Only the disk or what the file holds can stop it.
  claim file_changes.snapshot called
  claim after file_changes.snapshot(_, _) returned found {
    if may_replace(found, current, id, replaceable, given_up) {
      Snapshot.replace_if_unchanged called
    }
  }

  // What goes to the disk is this dance's card, in this file, and nothing else.
  claim never uses files except [files.read, Snapshot.replace_if_unchanged]
  claim before Snapshot.replace_if_unchanged(_, written_to, contents, _) {
    written_to == path and contents == card.write(current).bytes
  }

  // It takes the place of no other dance, and of nothing that the caller hasn't seen, unless
  // they've given that up.
  claim before Snapshot.replace_if_unchanged(replaced, _, _, _) {
    may_replace(replaced, current, id, replaceable, given_up)
  }

  claim succeeds == (Snapshot.replace_if_unchanged returned _)

  snapshot = file_changes.snapshot(path) catch error { fail Setback.unread(error) }
  written = Version { id, contents: card.write(current).into_bytes() }
  if snapshot.bytes is some(contents) and contents != written.contents {
    found = Version { id, contents }
    if not replaceable.has(found) and given_up?.found != found { fail Setback.occupied(found) }
  }

  snapshot.replace_if_unchanged(path, written.contents, mode: new_file_mode) catch error {
    fail Setback.unfinished(error, written)
  }

  written
}

spec fn may_replace(
  found: Snapshot,
  current: Dance,
  id: DanceId,
  replaceable: [Version],
  given_up: Conflict?,
) -> Bool {
  contents = found.bytes else return true
  contents == card.write(current).bytes
    or replaceable.has(Version { id, contents })
    or given_up?.found == Version { id, contents }
}

// Takes in what a failed save means for the open card. The next try needn't ask about a text that
// was given up, or that this one may have left.
fn CardFile.note_setback(edit self, setback: Setback, current: Dance, given_up: Conflict?) {
  is_still_saved = match setback {
    // Nothing was written, so what was found settles it.
    :occupied(found) => @saved_text() == found.contents
    // There's no telling which dance the file has now, which matters only if they differ.
    :unread(_) | :unfinished(_, _) => @saved == current
  }

  if not is_still_saved { @status = :in_doubt }
  if given_up is some(conflict) { @versions.push_unique(conflict.found) }
  if setback is :unfinished(_, written) { @versions.push_unique(written) }
}

fn CardFile.cause(self, target: Target, found: Version) -> Cause {
  if target is :by_title { return :name_taken }
  is_known = @versions.any(known => known.contents == found.contents)
  if is_known { :another_dance } else { :changed_elsewhere }
}

// Returns the path for a card with this title, and makes the folder of dances if need be.
fn make_place_for(title: Str) -> Path {
  name = card_name.from_title(title) else fail NoName {}
  io.make_folders("dances")
  in_dances(name)
}

fn in_dances(name: Str) -> Path {
  claim not result.is_valid() or result.bytes.starts_with("dances/")

  "dances/{name}.txt"
}

// Whether this card's file is there, however its path is spelled. If the disk can't say, the answer
// is no, so that trouble with the open card doesn't stop a dance from being saved somewhere else.
fn CardFile.is_at(self, path: Path) -> Bool {
  io.is_same_file(@path, path) catch _ { false }
}

// Writes the dance's card to a new file in the working folder, and returns that file's name.
pub fn rescue(unsaved: Dance) -> Path {
  // No file is ever replaced, even one that another copy of the program has just made.
  claim never uses files except [io.save_new]
  claim before io.save_new(_, contents) { contents == card.write(unsaved).bytes }
  claim io.save_new called
  claim if succeeds { io.save_new(path: result) returned _ }

  written = card.write(unsaved)
  var number = 1
  loop {
    path: Path = "unsaved-dance-{number}.txt"
    io.save_new(path, written) catch io.Error { reason: :exists, .. } {
      number += 1
      continue
    }

    return path
  }
}
