// What q asks. main.tests has the other ways out.
import system { FakeDisk }
import ./dance { Dance }
import ./rig { Rig, baby_rose, dance_in }

with Fs, Disk, FileInfo, FileControl = FakeDisk.new()

test "q asks if the saved card has been deleted, and y writes it again" {
  var rig = baby_rose()
  _ = rig.press("zA")
  _ = Fs.files.swap_remove("dances/the-baby-rose.txt")
  expect rig.press("q").contains("before you go?") and not rig.session.has_quit()
  _ = rig.press("y")
  expect rig.session.has_quit() and dance_in("dances/the-baby-rose.txt") == rig.app.dance()
}

test "q asks if the saved card has been overwritten, and y asks about that change" {
  var rig = baby_rose()
  _ = rig.press("zA")
  Fs.write_file("dances/the-baby-rose.txt", "milk")
  expect rig.press("q").contains("before you go?") and not rig.session.has_quit()
  expect rig.press("y").contains("The file has changed") and not rig.session.has_quit()
  expect rig.press("\x1b").contains("unsaved") and Fs.files["dances/the-baby-rose.txt"] == "milk"
}

test "a card that q found missing stays unsaved until the next save, even if it's put back" {
  var rig = Rig(Dance {}, path: "x.txt")
  _ = rig.press("bsS")
  saved = Fs.files.swap_remove("x.txt") else panic("it was saved")
  expect rig.press("q").contains("Save the dance before you go?")
  _ = rig.press("\x1b")
  Fs.files["x.txt"] = saved
  expect rig.screen().contains("unsaved")
  expect rig.press("q").contains("Save the dance before you go?")
  _ = rig.press("\x1b")
  expect rig.press("S").contains("Saved the calling card in x.txt.")
  _ = rig.press("q")
  expect rig.session.has_quit()
}

test "N says that an unsaved dance may go, so q doesn't ask about it" {
  var rig = Rig(Dance {}, path: "x.txt")
  _ = rig.press("bsNq")
  expect rig.session.has_quit() and Fs.files.is_empty()
}

test "q asks about an unsaved dance that undo has brought back from before N" {
  var rig = Rig(Dance {}, path: "x.txt")
  expect rig.press("bsNuq").contains("Save the dance before you go?")
  expect not rig.session.has_quit()
}
