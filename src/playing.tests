// Playing, stepping and following a dancer.
import system { FakeDisk }
import ./card
import ./dance { Dance }
import ./repertoire { figure }
import ./rig { Rig, baby_rose, end, home, left, names_on, right }

with Fs, Disk, FileInfo, FileControl = FakeDisk.new()

test "playing keeps time, selects the figure that's being danced, and goes on to the next round" {
  var rig = baby_rose()
  _ = rig.press(" ")
  expect rig.wait(20).contains("Round 1/8, beat 20, A2:4") and rig.app.cursor() == 3
  expect rig.wait(45).contains("Round 2/8, beat 1, A1:1") and rig.app.cursor() == 1
  _ = rig.press(" ")
  expect rig.wait(2).contains("Round 2/8, beat 1, A1:1")
}

test "a dance that doesn't progress is played once" {
  var rig = Rig(Dance {})
  _ = rig.press("l ")
  expect rig.wait(9).contains("no second round") and rig.app.transport is :stopped
}

test "the arrows step by beats, from one round into another" {
  var rig = baby_rose()
  expect rig.press(left + right + right).contains("Round 1/8, beat 2,")
  expect rig.press("G" + right).contains("Round 2/8, beat 1,")
  expect rig.press(left).contains("Round 2/8, lined up")
  expect rig.press(left).contains("Round 1/8, beat 63,")
}

test "a dancer can be followed down the hall, out at the end and back" {
  var rig = baby_rose()
  expect rig.press("f..").contains("Robin 1 is a one, going down")
  expect rig.press(".").contains("Robin 1 waits at the bottom")
  expect rig.press(".").contains("Robin 1 is a two, going up")
  expect rig.press("...").contains("Robin 1 waits at the top")
  expect rig.press(".").contains("That's the last round")
  expect rig.press(",").contains("Round 7/8")
}

test "a Becket dancer can be stepped and followed round the end, and back in" {
  var rig = Rig(Dance { line_up: :becket, figures: repertoire.butter() })
  expect rig.press("ff").contains("Lark 2 is a two, going up")
  screen = rig.press(right + right)
  expect screen.contains("Lark 2 waits at the top")
  expect names_on(screen).join(" ") == "R2 L2 L4 R1 R4 L1 L3 R3"
  expect screen.contains("L2↓") and screen.contains("L3↑") and screen.contains("L4→")

  later = rig.press(".")
  expect later.contains("Lark 2 is a one, going down")
  expect names_on(later).join(" ") == "L4 R2 R4 L2 L3 R1 R3 L1"
}

test "after composing, a caller can skip to the second round and play it" {
  var rig = Rig(Dance {})
  expect rig.press("bscdwbwshx").contains("No warnings")
  _ = rig.wait(9)
  _ = rig.press(". ")
  expect rig.wait(1).contains("Round 2/8, beat 1,")
}

test "watching, looking things up and saving keep the round, until the last one is over" {
  var rig = Rig(Dance { figures: [figure(2, :pause), figure(2, :pass_through(:along))] }, (50, 10))
  (round, beat) = (each(0, 1, 6, 7), each(0..=4))
  _ = rig.press(right.repeat(beat) + ".".repeat(round))
  typed = each(" ", "  ", "\r", "\r ", "f", "v\x1b", "?\x1b", "T\x1b", "S")
  _ = rig.press(typed)
  is_starting_over = round == 7 and beat == 4 and typed.starts_with(" ")
  expect rig.app.now.round == if is_starting_over { 0 } else { round }
}

const sample_card: Str = embed "sample.txt"

test "Home and End go to the ends of the first round, and C goes back to that round" {
  var rig = Rig(card.read(sample_card))
  expect rig.press(end).contains("Round 1/8, beat 64")
  expect rig.press(home).contains("Round 1/8, lined up")
  expect rig.press(",").contains("Round 1/8, lined up")
  expect rig.press(end + "..").contains("Round 3/8, beat 64")
  expect rig.press("C").contains("Round 1/10, beat 64")
}

test "the hall can have more couples" {
  var rig = baby_rose()
  expect rig.press("Cffffffff").contains("Lark 5 waits at the bottom")
  expect rig.press("CC").contains("Lark 1 is a one")
}
