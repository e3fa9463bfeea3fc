import system { FakeDisk }
import ./dance { Dance }
import ./rig { Rig, screen_after, words_of }

with Fs, Disk, FileInfo, FileControl = FakeDisk.new()

test "the selected figure is explained, and so is every figure on the page of help" {
  expect screen_after("h").contains("Robins pull by the right")
  var rig = Rig(Dance {}, (80, 75))
  help = rig.press("?")
  expect Kind.all.all(kind => help.contains(kind.move.call()))
  expect rig.press("q").contains("Take hands four") and not rig.session.has_quit()
}

test "the help says how far next goes, and where to look for unsaved work" {
  var rig = Rig(Dance {}, (80, 120))
  help = words_of(rig.press("?").replace("│", " "))
  expect help.contains("a third couple, whom this program doesn't follow")
  expect help.contains("unsaved-dance-1.txt, in the folder where you started the program")
}

test "the help explains A, and how to open such a card again" {
  var rig = Rig(Dance {}, (80, 120))
  help = words_of(rig.press("?").replace("│", " "))
  expect help.contains("A Save it under its title")
  expect help.contains("start the program with dances/the-baby-rose.txt")
}

test "the help explains the formations and the slide" {
  var rig = Rig(Dance {}, (80, 120))
  help = words_of(rig.press("?").replace("│", " "))
  expect LineUp.all.all(line_up => help.contains("{line_up.title}: the ones"))
  expect help.contains("A round changes neighbors only once") and help.contains("round the end")
}
