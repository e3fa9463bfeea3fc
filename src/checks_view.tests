import system { FakeDisk }
import ./dance { Dance }
import ./formation { LineUp }
import ./rig { Rig, dance_in, left_side, screen_after }
import ./routes { ShortDance }
import ./scene

with Fs, Disk, FileInfo, FileControl = FakeDisk.new()

test "the verdict follows the dancers" {
  expect screen_after("l").contains("✗ Doesn't progress")
  expect screen_after("s").contains("✓ Progresses:")
  expect screen_after("hs").contains("? Progresses, but with 1 figure out of reach")
}

test "a pass through may go back through the same couple, so three in a row progress" {
  screen = left_side(screen_after("pppG"))
  expect screen.count("Pass through along") == 3
  expect screen.contains("✓ Progresses:") and screen.contains(" 1 warning ")
  expect screen.contains("Beat 7 (A1:7): The dance ends with 58 beats of the tune still to fill.")
}

test "a pass with a third couple gets a warning and no tick, until its next is taken off" {
  var rig = Rig(Dance {})
  screen = left_side(rig.press("ppnpn"))
  expect screen.contains("✗ Doesn't progress: everyone ends two places along.")
  expect screen.contains(
    "Beat 5 (A1:5): Lark 1, Robin 1, Lark 4 and Robin 4 have already passed the next neighbors. "
      + "Leave off \"next\" to stay with that couple. Nobody moves."
  )

  _ = rig.press("S")
  expect dance_in("dance.txt") == rig.app.dance()

  mended = left_side(rig.press("n"))
  expect mended.contains("✓ Progresses:") and not mended.contains("Beat 5")
}

test "a second slide gets no green tick" {
  expect screen_after("Fic--slhybws--i").contains("? Progresses, but with 1 figure out of reach")
}

test "warnings are shown" { expect screen_after("h").contains("Robin 1 is out of reach") }

test "Tab brings each warning into view in turn, and selects its figure" {
  var rig = Rig(Dance {})
  _ = rig.press("hl-yg")
  found = warnings.find(rig.app.walked())
  expect found.size == 4
  for turn in 0..5 {
    expect left_side(rig.press("\t")).contains(found[turn % 4].text())
    expect rig.app.cursor() == [1, 2, 3, 3, 1][turn]
  }
}

test "at 80 by 24, Tab shows each warning of any dance in full, under the verdict" (
  opened: ShortDance,
  line_up: LineUp,
) {
  var rig = Rig(Dance { line_up, figures: each(copy opened, routes.completed(opened, line_up)) })
  walked = rig.app.walked()
  found = warnings.find(walked)
  for warning in found {
    screen = left_side(rig.press("\t"))
    expect screen.contains(warning.text())
    expect walked.steps.is_empty() or screen.contains(walked.verdict())
  }
}

test "a warning about all four dancers is shown in full, under the verdict" {
  var rig = Rig(Dance {})
  screen = left_side(rig.press("lllaaw"))
  expect screen.contains(rig.app.walked().verdict())
  expect screen.contains("Beat 33 (B1:1): Lark 1's right hand is busy with Robin 2;")
  expect screen.contains("Robin 2's right hand is busy with Lark 1.")
}

test "a swing with the next that nobody danced doesn't spoil a progression" {
  var rig = Rig(Dance {})
  screen = rig.press("NbsswnsG")
  expect left_side(screen).contains("? Progresses, but with 1 figure out of reach and not danced.")
  expect left_side(screen).contains(
    "Beat 17 (A2:1): Lark 1 can't reach Robin 1 across the set; Lark 4 can't reach Robin 4 across"
  )

  // Couple 1 swings with couple 2, and couple 3 with couple 4.
  posts = scene.dancers(4).map(dancer => scene.find(dancer, rig.app.walked(), 4, rig.app.now).post)
  expect posts.map(post => post.upper_row()) == [0, 0, 0, 0, 2, 2, 2, 2]

  with_next = left_side(rig.press("n"))
  expect with_next.contains("Next neighbors swing")
  expect with_next.contains("Doesn't progress: everyone ends two places along.")
}

test "a swing with the next that nobody danced doesn't make a progression" {
  expect left_side(screen_after("NFc--pswnc[[----"))
    .contains("Doesn't progress: everyone ends no further along; everyone ends on the wrong side.")
}
