// Saving with S, when something else may have written to the card.
import system { FakeDisk }
import ./card
import ./dance { Dance }
import ./rig { Rig, dance_in }

with Fs, Disk, FileInfo, FileControl = FakeDisk.new()

test "a save doesn't wipe out a figure that was added by hand while the card was open" {
  var rig = Rig(Dance {})
  _ = rig.press("bsS")
  Fs.files["dance.txt"].extend("(8) Robins chain\n")
  _ = rig.press("lS")
  expect Fs.files["dance.txt"].contains("Robins chain") and rig.app.has_unsaved_changes()
}

test "a second copy of the program doesn't wipe out the dance that the first one saved" {
  var first = Rig(Dance {}), second = Rig(Dance {})
  _ = first.press("bscS")
  _ = second.press(each("lS", "lqy"))
  expect dance_in("dance.txt") == first.app.dance()
  expect not second.session.has_quit()
}

type Copy = first | second

// What can happen to a card that two copies of the program have open. To insist is to save, and
// then say that whatever is in the file may be replaced.
type Happening = compose(Copy) | save(Copy) | insist(Copy) | edit_by_hand | delete
type Happenings = List<Happening> where 6 <= it.size <= 16

test "a save goes through unless it would wipe out what its caller hasn't seen or given up" (
  is_new: Bool,
  happenings: Happenings,
) {
  if not is_new {
    Fs.files["dance.txt"] = copy "Mine\r\nduple improper contra\r\n".bytes
  }

  var rigs = [Rig(Dance {}, (50, 10)), Rig(Dance {}, (50, 10))]
  var last_seen: List<List<u8>?> = [Fs.files.get("dance.txt"), Fs.files.get("dance.txt")]
  for happening in happenings {
    match happening {
      :compose(who) => _ = rigs[Int(who)].press(if who is :first { "h" } else { "l" })
      :edit_by_hand => Fs.files.get_or_insert("dance.txt", []).extend("> Teach it slowly.\n")
      :delete => _ = Fs.files.swap_remove("dance.txt")
      :save(who) | :insist(who) => {
        edit rig = rigs[Int(who)]
        before: List<u8>? = copy Fs.files.get("dance.txt")
        screen = rig.press(if happening is :save(_) { "S" } else { "SR" })
        written = card.write(rig.app.dance()).into_bytes()
        if happening is :insist(_)
            or before is none
            or before == last_seen[Int(who)]
            or before == written {
          expect Fs.files["dance.txt"] == written
          expect not rig.app.has_unsaved_changes()
          last_seen[Int(who)] = Fs.files["dance.txt"]
        } else {
          expect Fs.files.get("dance.txt") == before and screen.contains("has changed")
          _ = rig.press("\x1b")
        }
      }
    }
  }
}

test "agreeing to replace one change doesn't give up a later one" {
  var rig = Rig(Dance {})
  Fs.files["dance.txt"] = copy "first".bytes
  expect rig.press("sS").contains("shift+r replace it")
  Fs.files["dance.txt"] = copy "second".bytes
  expect rig.press("R").contains("has changed") and Fs.files["dance.txt"] == "second"
  expect rig.press("R").contains("Saved the calling card")
}

test "once a save has found the file changed, q asks even if the dance is as it was saved" {
  var rig = Rig(Dance {})
  _ = rig.press("sS")
  Fs.files["dance.txt"] = copy "other".bytes
  expect rig.press("S\x1b").contains("unsaved") and rig.press("q").contains("before you go?")
}
