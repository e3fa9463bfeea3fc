// Saving once N has begun another dance.
import system { FakeDisk }
import ./card
import ./dance { Dance }
import ./repertoire { figure }
import ./rig { Rig, asks_to_replace, baby_rose, dance_in }

with Fs, Disk, FileInfo, FileControl = FakeDisk.new()

test "saving the next dance on the way out asks before it replaces the one that was just kept" {
  var rig = Rig(Dance {})
  _ = rig.press("NbscdwbwshxTThe Baby Rose\rA")
  kept = copy Fs.files["dances/the-baby-rose.txt"]
  on_quitting = rig.press("NFic--slhybwsTButter\rq")
  on_saving = rig.press("y")
  expect Fs.files["dances/the-baby-rose.txt"] == kept
  expect on_quitting.contains("before you go?") and on_quitting.contains("dances/the-baby-rose.txt")
  expect asks_to_replace(on_saving, "dances/the-baby-rose.txt")
  expect on_saving.contains("another dance") and not on_saving.contains("has changed")

  expect rig.press("\x1b").contains("Butter · 64/64 beats · unsaved") and not rig.session.has_quit()
  expect rig.press("A").contains("Saved the calling card in dances/butter.txt.")
  _ = rig.press("q")
  expect rig.session.has_quit() and Fs.files["dances/the-baby-rose.txt"] == kept
}

test "a second untitled dance takes the first one's card only after R, and then it's its own" {
  var rig = Rig(Dance {})
  _ = rig.press("NbsA")
  first = copy rig.app.dance()
  expect asks_to_replace(rig.press("NccA"), "dances/untitled.txt")
  _ = rig.press("\x1b")
  expect asks_to_replace(rig.press("S"), "dances/untitled.txt")
  expect dance_in("dances/untitled.txt") == first

  for typed in ["R", "zS", "zA"] {
    expect rig.press(typed).contains("Saved") and dance_in("dances/untitled.txt") == rig.app.dance()
  }
}

test "undoing N goes back to the earlier dance, whose card may by then be the later one's" {
  var rig = Rig(Dance {}, path: "x.txt")
  expect rig.press("bsS").contains("Saved") and rig.press("NuzS").contains("Saved")
  earlier = copy rig.app.dance()
  expect asks_to_replace(rig.press("NcS"), "x.txt") and rig.press("R").contains("Saved")
  expect asks_to_replace(rig.press("uuS"), "x.txt") and rig.app.dance() == earlier
  expect dance_in("x.txt").figures == [figure(8, :circle(:left, 3))]
}

test "redoing N goes back to the dance that it began, but pressing it again begins a third" {
  var rig = Rig(Dance {}, path: "x.txt")
  expect rig.press("NcSuuUzS").contains("Saved") and dance_in("x.txt") == rig.app.dance()
  expect asks_to_replace(rig.press("uuNlS"), "x.txt")
}

test "another dance is saved unasked if there's no file, or the file holds just the same" {
  var rig = baby_rose()
  expect rig.press("NbsS").contains("Saved the calling card in dance.txt.")
  expect rig.press("NbsS").contains("Saved the calling card in dance.txt.")
}

test "a dance whose card was spared is still saved when undo brings it back" {
  var rig = Rig(Dance {})
  _ = rig.press("bsANc" + each("S", "A", "qy") + "\x1b")
  expect not rig.press("uu").contains("unsaved")
  _ = rig.press("q")
  expect rig.session.has_quit() and dance_in("dances/untitled.txt") == rig.app.dance()
}

test "each question about a card has its own heading, and R doesn't go on to quit" {
  var rig = Rig(Dance {}, path: "x.txt")
  screen = rig.press("bsANcA")
  expect screen.contains("Not saved: that name is taken")
  expect asks_to_replace(screen, "dances/untitled.txt")
  for typed in ["S", "qy"] {
    _ = rig.press("\x1b")
    again = rig.press(typed)
    expect again.contains("That card holds another dance")
    expect asks_to_replace(again, "dances/untitled.txt")
  }

  _ = rig.press("R")
  expect dance_in("dances/untitled.txt").figures == [figure(8, :circle(:left, 3))]
  expect not rig.session.has_quit()
  _ = rig.press("q")
  expect rig.session.has_quit()
}

test "the dance after N takes a card that the one before was never saved to" {
  var rig = Rig(Dance {}, path: "x.txt")
  _ = rig.press("bsNcSq")
  expect rig.session.has_quit() and dance_in("x.txt").figures == [figure(8, :circle(:left, 3))]
}

// What a caller does in one sitting. If a save asks, they say to replace the file only if they
// insist.
type Deed = press(Composing) | save(Saving) | insist(Saving)
type Deeds = List<Deed> where 8 <= it.size <= 24
type Composing = add_a_figure | retitle | begin_another | undo | redo
type Saving = to_the_open_card | by_title | on_the_way_out

// Which dance is being composed, and which one each card is of, as the caller would count them.
data Sitting {
  // The dance at each point that undo and redo can reach, with the current one at `at`.
  history: List<Int> = [0],
  at: Int = 0,
  begun: Int = 0,
  owners: Map<Text, Int> = Map(),
  open_card: Text = "dance.txt",
}

fn Sitting.compose(edit self, edit rig: Rig, deed: Composing) {
  _ = rig.press(["z", "TReel\r", "N", "u", "U"][Int(deed)])
  match deed {
    :undo => @at = max(@at - 1, 0)
    :redo => @at = min(@at + 1, @history.size - 1)
    else => {
      if deed is :begin_another { @begun += 1 }
      @history.truncate(@at + 1)
      @history.push(if deed is :begin_another { @begun } else { @history[@at] })
      @at += 1
    }
  }
}

fn Sitting.save(edit self, edit rig: Rig, how: Saving, is_insisting: Bool) {
  if how is :on_the_way_out and not rig.app.has_unsaved_changes() { return }
  current = copy rig.app.dance()
  name = if how is :by_title { "dances/{current.title.lower_ascii()}.txt" } else { copy @open_card }

  // A also spares an earlier version of this dance, on another card or under another title.
  is_free = not Fs.files.has(name)
    or dance_in(name) == current
    or (@owners[name] == @history[@at]
      and (how is not :by_title or (name == @open_card and dance_in(name).title == current.title)))

  var expected = copy Fs.files
  expect asks_to_replace(rig.press(["S", "A", "qy"][Int(how)]), name) == not is_free
  if not is_free {
    _ = rig.press(if is_insisting { "R" } else { "\x1b" })
  }

  if is_free or is_insisting {
    expected[name] = card.write(current).into_bytes()
    @owners[name] = @history[@at]
    @open_card = name
  }

  expect Fs.files == expected
  expect rig.session.has_quit() == (is_free and how is :on_the_way_out)
}

test "in any sitting, a save asks before it replaces one dance's card with another's" (
  is_new: Bool,
  deeds: Deeds,
) {
  var sitting = Sitting {}
  if not is_new {
    Fs.write_file("dance.txt", card.write(Dance { figures: repertoire.baby_rose() }))
    sitting.owners["dance.txt"] = 0
  }

  var rig = Rig(Dance {}, (60, 12))
  for deed in deeds {
    match deed {
      :press(key) => sitting.compose(edit rig, key)
      :save(how) | :insist(how) => sitting.save(edit rig, how, deed is :insist(_))
    }

    if rig.session.has_quit() { return }
  }
}
