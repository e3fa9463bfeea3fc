// These tests run the real main on a fake terminal. Time is simulated, so waiting takes no time.
import sockets { FakeSignals }
import system { FakeDisk, FakeEnv, FakeLog, FakeStdin, FakeStdout }
import unix { FakeTerminal, SignalKind }
import ./repertoire
import ./rig { dance_in }

with Env = FakeEnv.new(),
  Fs, Disk, FileInfo, FileControl = FakeDisk.new(),
  Log = FakeLog.new(),
  Signals = FakeSignals.new(),
  Stdin = FakeStdin { input: [], stays_open: true },
  Stdout, Console = FakeStdout.new(),
  Terminal = FakeTerminal.new()

// Types each group of keys a second after the one before, and returns main's exit code.
fn run_typing(groups: [Str]) -> u8 {
  run_as_written()  // If a key were lost, the program would rightly keep running.
  for index, keys in groups { Stdin.after(1s * (index + 1), keys) }
  main()
}

fn calls_in(name: Str) -> List<Text> { dance_in(name).figures.map(figure => figure.call()) }

test "the first run shows a sample that works, and leaves no file and the terminal as it was" {
  expect run_typing(["q"]) == 0 and Terminal.mode is :normal and Fs.files.is_empty()
  expect Stdout.out.contains("First Night") and Stdout.out.contains("No warnings")
  expect card.write(card.read(sample_card)) == sample_card
}

test "a dance that's full of warnings is saved, opened again and edited" {
  Env.arguments = ["reel.txt"]
  expect run_typing(["hay", "S", "q"]) == 0
  expect Fs.files["reel.txt"].contains("out of reach")
  expect run_typing(["G\x7fl", "q", "y"]) == 0
  expect calls_in("reel.txt")
    == ["Robins chain", "Neighbors allemande right 1 1/2", "Long lines forward and back"]
}

test "quitting asks before it throws work away" {
  expect run_typing(["Ns", "q", "\x1b", "S", "c", "q", "n"]) == 0
  expect calls_in("dance.txt") == ["Neighbors swing"]
}

test "if the disk is full, the program says so and stays open" {
  Fs.free_bytes = 0
  expect run_typing(["Ns", "q", "y", "t", "\x03"]) == 130
  expect Stdout.out.contains("Not saved") and Stdout.out.contains("(4) Partners California twirl")
}

test "Ctrl-C prints unsaved work, and doesn't touch the file" {
  expect run_typing(["Ns", "\x03"]) == 130 and Fs.files.is_empty()
  expect Stdout.out.contains("A1   (8) Neighbors swing")
}

test "a file that isn't a card is refused and left alone" {
  Fs.files["dance.txt"] = copy "milk\neggs\n".bytes
  expect run_typing(["S", "q"]) == 1 and Fs.files["dance.txt"] == "milk\neggs\n"
  expect Log.lines.any(line => line.contains("line 2 of the card"))
}

const rose_card = "Rose\nDuple improper contra\n(16) Neighbors swing\n\n"

test "a remark of the caller's own is refused, with the way to keep it, and left alone" {
  by_hand = rose_card + "> Teach the swing first.\n"
  Fs.write_file("dance.txt", by_hand)
  expect run_typing(["S", "q"]) == 1 and Fs.files["dance.txt"] == by_hand.bytes
  expect Log.lines.any(line => line.contains("line 5 of the card") and line.contains("Note:"))
}

test "a remark of the program's that's out of date is written afresh" {
  Fs.write_file("dance.txt", rose_card + "> Warning. Beat 9 (A1:9): out of date.\n")
  expect run_typing(["S", "q"]) == 0
  expect Fs.files["dance.txt"] == card.write(card.read(rose_card)).bytes
}

test "a card that can't be read isn't taken for a missing one" {
  Fs.files["dance.txt"] = [0xff]
  expect run_typing(["S", "q"]) == 1 and Fs.files["dance.txt"] == [0xff]
  expect Log.lines.any(line => line.contains("can't open the card"))
}

test "the terminal is put back after SIGTERM" {
  run_as_written()  // If the signal were lost, the program would rightly keep running.
  Signals.after(1s, :term)
  _ = main()
  expect Terminal.mode is :normal and Signals.exit_signal == :term
}

test "a signal prints unsaved work, even if only the title is new" {
  Signals.after(2s, each(:term, :hup))
  _ = run_typing(["TReel\r"])
  expect Stdout.out.contains("unsaved-dance-1.txt:\n\nReel\n")
  expect Fs.files.keys() == ["unsaved-dance-1.txt"]
}

test "closing the terminal puts unsaved work in a file of its own, and leaves the card alone" {
  Env.arguments = ["rose.txt"]
  Signals.after(2s, :hup)
  _ = run_typing(["bsSc"])
  expect Fs.files.keys().sorted() == ["rose.txt", "unsaved-dance-1.txt"]
  expect calls_in("rose.txt") == ["Neighbors balance", "Neighbors swing"]
  expect calls_in("unsaved-dance-1.txt")
    == ["Neighbors balance", "Neighbors swing", "Circle left 3/4"]

  Signals.after(2s, :hup)
  _ = run_typing([])
  expect Fs.files.size == 2
}

test "closing the terminal after N doesn't rescue the dance from before it" {
  Env.arguments = ["x.txt"]
  Signals.after(2s, :hup)
  _ = run_typing(["bsN"])
  expect Fs.files.is_empty() and not Stdout.out.contains("wasn't saved")
}

test "a card that was saved or rescued opens in the same formation" {
  Env.arguments = ["rose.txt"]
  Signals.after(2s, :hup)
  _ = run_typing(["FsSF"])
  expect CardFile.open("rose.txt", Dance {}).saved.line_up is :becket
  expect CardFile.open("unsaved-dance-1.txt", Dance {}).saved.line_up is :counterclockwise
}

fn start_among_earlier_rescues() {
  Env.arguments = ["missing/rose.txt"]
  Fs.files["unsaved-dance-1.txt"] = copy "one".bytes
  Fs.files["unsaved-dance-3.txt"] = copy "three".bytes
}

test "a signal puts unsaved work under the lowest free number, and prints that name and the card" {
  start_among_earlier_rescues()
  Signals.after(2s, :term)
  _ = run_typing(["bs"])
  expect Fs.files.size == 3
  expect calls_in("unsaved-dance-2.txt") == ["Neighbors balance", "Neighbors swing"]
  expect Fs.files["unsaved-dance-1.txt"] == "one" and Fs.files["unsaved-dance-3.txt"] == "three"
  expect Stdout.out.ends_with(concat([
    "unsaved-dance-2.txt:\n\n",
    Fs.files["unsaved-dance-2.txt"],
    "\n",
  ]))
}

test "neither Ctrl-C nor discarding at q adds a file" {
  start_among_earlier_rescues()
  _ = run_typing(["bs", each("\x03", "qn")])
  expect Fs.files.size == 2
}

test "if unsaved work can't be written, the reason is printed and then the card" {
  Fs.free_bytes = 0
  Signals.after(2s, :term)
  _ = run_typing(["NTReel\r"])
  expect Fs.files.is_empty()
  expect Stdout.out.ends_with("(the disk is full):\n\n{card.write(Dance { title: "Reel" })}\n")
}

test "notes are rescued and printed, but an escape in one isn't sent to the terminal" {
  Fs.write_file("dance.txt", rose_card + "Note: by\tZoë\nNote: \x1b[2J\n")
  Signals.after(2s, :term)
  _ = run_typing(["c"])
  expect Fs.files["unsaved-dance-1.txt"].contains("\n\nNote: by\tZoë\nNote: \x1b[2J\n\n> ")
  expect Stdout.out.contains("\n\nNote: by\tZoë\nNote: \u{fffd}[2J\n\n> ")
}

// A terminal that's closed while SIGHUP is ignored just ends the input. To quit is to press q, and
// then Ctrl-C if that asks.
type Stop = quit | ctrl_c | discard | end_of_input | signal(SignalKind)

// Types the keys, and then ends the program in that way.
fn run_until(stop: Stop, typed: Str) {
  match stop {
    :quit => {
      Stdin.after(2s, "q")
      Stdin.after(3s, "\x03")
    }
    :ctrl_c => Stdin.after(2s, "\x03")
    :discard => Stdin.after(2s, "\x1bqn")
    :end_of_input => {
      Stdin.after(2s, "")
      Stdin.stays_open = false
    }
    :signal(kind) => Signals.after(2s, kind)
  }

  _ = run_typing([typed])
}

test "on any screen, unsaved work gets a file unless the caller chose to leave" {
  stop: Stop = each(
    :ctrl_c,
    :discard,
    :end_of_input,
    :signal(each(:hup, :term, :int, :quit, :usr1, :alrm, :xcpu)),
  )
  is_unsaved = each(false, true)
  run_until(stop, "NsS" + (if is_unsaved { "h" } else { "hu" }) + each("", " ", "?", "v", "T"))

  is_rescued = is_unsaved and stop is :end_of_input | :signal(_)
  expect calls_in("dance.txt") == ["Neighbors swing"] and Terminal.mode is :normal
  expect Fs.files.size == if is_rescued { 2 } else { 1 }
  expect not is_rescued or calls_in("unsaved-dance-1.txt") == ["Neighbors swing", "Robins chain"]
  if stop is :signal(kind) { expect Signals.exit_signal == kind }
}

test "whichever names are taken, a rescue adds the lowest free one and changes nothing else" (
  is_taken: [Bool; 5],
) {
  for index, taken in is_taken {
    if taken {
      Fs.write_file("unsaved-dance-{index + 1}.txt", "Mine\nduple improper contra\n")
    }
  }

  // The card that's open may be an earlier rescue, and a question may be waiting for its answer.
  if is_taken[0] { Env.arguments = ["unsaved-dance-1.txt"] }
  var expected = copy Fs.files
  run_until(:signal(:hup), "NTReel\rq")

  free = (is_taken.find(false) else is_taken.size) + 1
  expected["unsaved-dance-{free}.txt"] = card.write(Dance { title: "Reel" }).into_bytes()
  expect Fs.files == expected
}

test "it says so if there's no terminal" {
  Terminal.attached = false
  expect main() == 1 and Log.lines.any(line => line.contains("can't use the terminal"))
}

test "a save that fails once the file is replaced doesn't let the earlier dance go unasked" {
  expect run_typing(["Ns", "S", "q"]) == 0

  // The first sync is of the new card, and the second is of the folder that it's been put in.
  Fs.syncs_before_failure = 1
  expect run_typing(["N", "S", "R", "u", "q", "\x03"]) == 130
  expect Stdout.out.contains("Not saved") and calls_in("dance.txt") == []
  expect Stdout.out.contains("A1   (8) Neighbors swing")
}

test "A saves a dance under its title, q doesn't ask, and the card opens again" {
  expect run_typing(["Nbscdwbwshx", "TThe Baby Rose\r", "A", "q"]) == 0
  expect Fs.files.keys() == ["dances/the-baby-rose.txt"]
  saved = copy Fs.files["dances/the-baby-rose.txt"]
  expect dance_in("dances/the-baby-rose.txt")
    == Dance { title: "The Baby Rose", figures: repertoire.baby_rose() }

  Env.arguments = ["dances/the-baby-rose.txt"]
  expect run_typing(["S", "q"]) == 0 and Fs.files["dances/the-baby-rose.txt"] == saved
}

test "A saves a dance that S can't, and a later rescue still goes to the starting folder" {
  Env.arguments = ["missing/x.txt"]
  Signals.after(5s, :hup)
  _ = run_typing(["ahS", "TBusy Hands\r", "A", "z"])
  expect Stdout.out.contains("Not saved")
  expect Fs.files.keys().sorted() == ["dances/busy-hands.txt", "unsaved-dance-1.txt"]
  expect Fs.files["dances/busy-hands.txt"].contains("hand is busy")
  expect calls_in("dances/busy-hands.txt").size == 2 and calls_in("unsaved-dance-1.txt").size == 3
}

// Waits until `run_until` has typed its keys, but hasn't yet ended the program.
fn wait_for_typing() { _ = tasks.sleep(1500ms) }

test "closing the terminal rescues a dance whose card has been deleted" {
  run_as_written()
  _ = tasks.all(
    () => run_until(:signal(:hup), "zA"),
    () => {
      wait_for_typing()
      io.remove("dances/first-night.txt")
    },
  )

  expect Fs.files.keys() == ["unsaved-dance-1.txt"]
  expect calls_in("unsaved-dance-1.txt")
    == ["Pause"] + card.read(sample_card).figures.map(figure => figure.call())
}

// What can become of a card while the program has it open. The first two leave its text as it was.
type Fate =
  | left_alone
  | written_again
  | deleted
  | moved_with_its_folder
  | emptied
  | added_to
  | one_letter_changed
  | made_a_folder
  | locked_away

fn befall(fate: Fate, name: Str) {
  path: Path = "dances/{name}"
  text = io.read_text(path)
  match fate {
    :left_alone => {}
    :written_again => io.save(path, text)
    :deleted => io.remove(path)
    :moved_with_its_folder => io.rename("dances", "elsewhere")
    :emptied => io.save(path, "")
    :added_to => io.save(path, text + "(4) Pause\n")
    :one_letter_changed => io.save(path, text.replace("Rose", "Nose"))
    :made_a_folder => {
      io.remove(path)
      io.make_folders(path)
    }
    :locked_away => Fs.denied.push("dances/{name}")
  }
}

test "however the caller leaves, the dance is kept exactly when its card is no longer as it was" {
  run_as_written()
  (opened, typed): (Text, Text) =
    each(("dances/rose.txt", ""), ("dances/rose.txt", "S"), ("old.txt", "A"))
  (fate, stop): (Fate, Stop) =
    (each(Fate.all), each(:quit, :ctrl_c, :end_of_input, :signal(each(:hup, :usr1))))
  Fs.write_file(opened, rose_card)
  Env.arguments = [opened]
  _ = tasks.all(
    () => run_until(stop, typed),
    () => {
      wait_for_typing()
      befall(fate, "rose.txt")
    },
  )

  written = card.write(card.read(rose_card))
  is_unsaved = fate is not :left_alone | :written_again
  is_rescued = is_unsaved and stop is :end_of_input | :signal(_)
  expect Stdout.out.contains("before you go?") == (is_unsaved and stop is :quit)
  expect Stdout.out.contains(written) == is_unsaved
  expect Fs.files.has("unsaved-dance-1.txt") == is_rescued
  expect not is_rescued or Fs.files["unsaved-dance-1.txt"] == written.bytes
}

test "an untouched dance that never had a file isn't kept, even if one has turned up" {
  run_as_written()
  if each(false, true) { Env.arguments = ["dance.txt"] }
  (has_turned_up, stop): (Bool, Stop) = (each(false, true), each(:quit, :ctrl_c, :signal(:hup)))
  _ = tasks.all(
    () => run_until(stop, ""),
    () => {
      wait_for_typing()
      if has_turned_up { io.save("dance.txt", rose_card) }
    },
  )

  expect not Stdout.out.contains("before you go?") and not Stdout.out.contains("wasn't saved")
  expect not Fs.files.has("unsaved-dance-1.txt")
}
