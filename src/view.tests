import system { FakeDisk }
import unicode
import ./dance { Dance }
import ./figures { Figure, Kind }
import ./formation { LineUp }
import ./repertoire { figure }
import ./revisions
import ./rig {
  Rig, asks_to_replace, baby_rose, dance_in, dancers_on, delete, end, floor_of, home, left,
  left_side, right, screen_after, words_of,
}
import ./routes { ShortDance }
import ./scene
import ./walkthrough

with Fs, Disk, FileInfo, FileControl = FakeDisk.new()

test "an empty dance says how to begin, and has nothing to undo, adjust or save" {
  var rig = Rig(Dance {}, path: "x.txt")
  expect left_side(rig.screen()).contains("Press a figure's key to begin, such as b and then s.")
  expect rig.press("u").contains("There's nothing to undo.")
  expect rig.press("U").contains("There's nothing to redo.")
  expect rig.press(each("+", delete)).contains("No figure is selected.")
  _ = rig.press("q")
  expect rig.session.has_quit() and Fs.files.is_empty()
}

test "a key inserts its figure" {
  expect words_of(screen_after("bs")).contains("Neighbors swing 12 ··▄▄▄▄▄▄")
}

test "the verdict follows the dancers" {
  expect screen_after("l").contains("✗ Doesn't progress")
  expect screen_after("s").contains("✓ Progresses:")
  expect screen_after("hs").contains("? Progresses, but with 1 figure out of reach")
}

test "a pass through may go back through the same couple, so three in a row progress" {
  screen = left_side(screen_after("pppG"))
  expect screen.count("Pass through along") == 3
  expect screen.contains("✓ Progresses:") and screen.contains(" 1 warning ")
  expect screen.contains("Beat 7 (A1:7): The dance ends with 58 beats of the tune still to fill.")
}

test "a pass with a third couple gets a warning and no tick, until its next is taken off" {
  var rig = Rig(Dance {})
  screen = left_side(rig.press("ppnpn"))
  expect screen.contains("✗ Doesn't progress: everyone ends two places along.")
  expect screen.contains(
    "Beat 5 (A1:5): Lark 1, Robin 1, Lark 4 and Robin 4 have already passed the next neighbors. "
      + "Leave off \"next\" to stay with that couple. Nobody moves."
  )

  _ = rig.press("S")
  expect dance_in("dance.txt") == rig.app.dance()

  mended = left_side(rig.press("n"))
  expect mended.contains("✓ Progresses:") and not mended.contains("Beat 5")
}

test "Butter is entered by keys, and saved and opened as a Becket dance" {
  var rig = Rig(Dance {})
  screen = rig.press("Fic--slhybws")
  expect rig.app.dance() == Dance { line_up: :becket, figures: repertoire.butter() }
  expect screen.contains("✓ Progresses:") and screen.contains("No warnings")

  _ = rig.press("S")
  expect Fs.files["dance.txt"].starts_with("Untitled\nBecket contra\n\nA1   (2) Slide left\n")
  var reopened = Rig(Dance {})
  expect reopened.app.dance() == rig.app.dance()
  expect reopened.press("F").contains("unsaved") and not reopened.press("u").contains("unsaved")
}

test "a second slide gets no green tick" {
  expect screen_after("Fic--slhybws--i").contains("? Progresses, but with 1 figure out of reach")
}

test "warnings are shown" { expect screen_after("h").contains("Robin 1 is out of reach") }

test "keys adjust the selected figure" {
  expect words_of(screen_after("acKjwwm[++nuu")).contains("Larks allemande left once 9 ····▄▄▄▄")
}

test "a key that changes nothing says so, until the next key" {
  expect screen_after("sm").contains("Neighbors swing can't change that way.")
  expect not screen_after("sm+").contains("can't change")
}

test "m swaps a slide's side, and n doesn't change it" {
  expect words_of(screen_after("im")).contains("Slide right 2 ")
  expect screen_after("in").contains("Slide left can't change that way.")
}

test "the floor starts in duple improper, and shows where a new figure leaves the dancers" {
  var rig = Rig(Dance {})
  expect floor_of(rig.screen()) == "R1↓ L1↓ L2↑ R2↑ R3↓ L3↓ L4↑ R4↑"
  _ = rig.press("p")
  expect floor_of(rig.wait(3)) == "L2↑ R2↑ R1↓ L1↓ L4↑ R4↑ R3↓ L3↓"
  expect rig.app.transport is :stopped
}

test "F goes round the formations, which the top row names and the floor shows" {
  var rig = Rig(Dance {})
  formations = [
    ("Becket", "L2→ R1← R2→ L1← L4→ R3← R4→ L3←"),
    ("Counterclockwise Becket", "L1→ R2← R1→ L2← L3→ R4← R3→ L4←"),
    ("Duple improper", "R1↓ L1↓ L2↑ R2↑ R3↓ L3↓ L4↑ R4↑"),
  ]
  for (name, floor) in formations {
    screen = rig.press("F")
    expect screen.lines()[1].contains("Take hands four: {name} ") and floor_of(screen) == floor
  }
}

test "playing keeps time, selects the figure that's being danced, and goes on to the next round" {
  var rig = baby_rose()
  _ = rig.press(" ")
  expect rig.wait(20).contains("Round 1/8, beat 20, A2:4") and rig.app.cursor() == 3
  expect rig.wait(45).contains("Round 2/8, beat 1, A1:1") and rig.app.cursor() == 1
  _ = rig.press(" ")
  expect rig.wait(2).contains("Round 2/8, beat 1, A1:1")
}

test "a dance that doesn't progress is played once" {
  var rig = Rig(Dance {})
  _ = rig.press("l ")
  expect rig.wait(9).contains("no second round") and rig.app.transport is :stopped
}

test "the arrows step by beats, from one round into another" {
  var rig = baby_rose()
  expect rig.press(left + right + right).contains("Round 1/8, beat 2,")
  expect rig.press("G" + right).contains("Round 2/8, beat 1,")
  expect rig.press(left).contains("Round 2/8, lined up")
  expect rig.press(left).contains("Round 1/8, beat 63,")
}

test "a dancer can be followed down the hall, out at the end and back" {
  var rig = baby_rose()
  expect rig.press("f..").contains("Robin 1 is a one, going down")
  expect rig.press(".").contains("Robin 1 waits at the bottom")
  expect rig.press(".").contains("Robin 1 is a two, going up")
  expect rig.press("...").contains("Robin 1 waits at the top")
  expect rig.press(".").contains("That's the last round")
  expect rig.press(",").contains("Round 7/8")
}

fn names_on(screen: Str) -> List<Text> { dancers_on(screen).map(drawn => drawn.name) }

test "a Becket dancer can be stepped and followed round the end, and back in" {
  var rig = Rig(Dance { line_up: :becket, figures: repertoire.butter() })
  expect rig.press("ff").contains("Lark 2 is a two, going up")
  screen = rig.press(right + right)
  expect screen.contains("Lark 2 waits at the top")
  expect names_on(screen).join(" ") == "R2 L2 L4 R1 R4 L1 L3 R3"
  expect screen.contains("L2↓") and screen.contains("L3↑") and screen.contains("L4→")

  later = rig.press(".")
  expect later.contains("Lark 2 is a one, going down")
  expect names_on(later).join(" ") == "L4 R2 R4 L2 L3 R1 R3 L1"
}

test "after composing, a caller can skip to the second round and play it" {
  var rig = Rig(Dance {})
  expect rig.press("bscdwbwshx").contains("No warnings")
  _ = rig.wait(9)
  _ = rig.press(". ")
  expect rig.wait(1).contains("Round 2/8, beat 1,")
}

test "watching, looking things up and saving keep the round, until the last one is over" {
  var rig = Rig(Dance { figures: [figure(2, :pause), figure(2, :pass_through(:along))] }, (50, 10))
  (round, beat) = (each(0, 1, 6, 7), each(0..=4))
  _ = rig.press(right.repeat(beat) + ".".repeat(round))
  typed = each(" ", "  ", "\r", "\r ", "f", "v\x1b", "?\x1b", "T\x1b", "S")
  _ = rig.press(typed)
  is_starting_over = round == 7 and beat == 4 and typed.starts_with(" ")
  expect rig.app.now.round == if is_starting_over { 0 } else { round }
}

const sample_card: Str = embed "sample.txt"

test "Home and End go to the ends of the first round, and C goes back to that round" {
  var rig = Rig(card.read(sample_card))
  expect rig.press(end).contains("Round 1/8, beat 64")
  expect rig.press(home).contains("Round 1/8, lined up")
  expect rig.press(",").contains("Round 1/8, lined up")
  expect rig.press(end + "..").contains("Round 3/8, beat 64")
  expect rig.press("C").contains("Round 1/10, beat 64")
}

test "the hall can have more couples" {
  var rig = baby_rose()
  expect rig.press("Cffffffff").contains("Lark 5 waits at the bottom")
  expect rig.press("CC").contains("Lark 1 is a one")
}

test "the figures are laid against the phrases" {
  screen = words_of(screen_after("s+y"))
  expect screen.contains("A1 Neighbors swing 9 ▄▄▄▄▖···")
  expect screen.contains("!Robins start a full hey 16 ····▗▄▄▄")
  expect screen.contains("A2 continues ▄▄▄▄▖···")
  expect screen.contains("B2 16 beats to fill ········")
}

test "a long dance scrolls to the selected figure" {
  expect screen_after("z".repeat(40) + "t").contains("Partners California twirl")
  expect screen_after("t" + "z".repeat(40) + "g").contains("Partners California twirl")
}

test "Tab brings each warning into view in turn, and selects its figure" {
  var rig = Rig(Dance {})
  _ = rig.press("hl-yg")
  found = warnings.find(rig.app.walked())
  expect found.size == 4
  for turn in 0..5 {
    expect left_side(rig.press("\t")).contains(found[turn % 4].text())
    expect rig.app.cursor() == [1, 2, 3, 3, 1][turn]
  }
}

test "at 80 by 24, Tab shows each warning of any dance in full, under the verdict" (
  opened: ShortDance,
  line_up: LineUp,
) {
  var rig = Rig(Dance { line_up, figures: each(copy opened, routes.completed(opened, line_up)) })
  walked = rig.app.walked()
  found = warnings.find(walked)
  for warning in found {
    screen = left_side(rig.press("\t"))
    expect screen.contains(warning.text())
    expect walked.steps.is_empty() or screen.contains(walked.verdict())
  }
}

test "each figure that has a warning is marked in the list" {
  screen = words_of(screen_after("lhl"))
  expect screen.contains("!Robins chain") and not screen.contains("!Long lines")
}

test "the screen draws each dancer where the floor has them, in any round" (
  opened: ShortDance,
  round: u8,
) {
  line_up = each(LineUp.all)
  var rig = Rig(Dance { line_up, figures: routes.completed(opened, line_up) }, (120, 50))
  _ = rig.press("C".repeat(round % 3) + "G" + ".".repeat(round / 3 % 8))
  (walked, couples) = (rig.app.walked(), rig.app.couples)
  dancing = scene.dancers(couples)
    .map(dancer => (dancer, scene.find(dancer, walked, couples, rig.app.now)))
    .filter(seen => not seen.1.post.is_out(couples))
    .sorted_by(seen => (seen.1.pose.at.y, seen.1.pose.at.x))
    .map(seen => "{seen.0.name()[..1]}{seen.0.couple}")
  expect names_on(rig.screen()).filter(label => dancing.has(label)) == dancing
}

test "a warning about all four dancers is shown in full, under the verdict" {
  var rig = Rig(Dance {})
  screen = left_side(rig.press("lllaaw"))
  expect screen.contains(rig.app.walked().verdict())
  expect screen.contains("Beat 33 (B1:1): Lark 1's right hand is busy with Robin 2;")
  expect screen.contains("Robin 2's right hand is busy with Lark 1.")
}

test "the selected figure is explained, and so is every figure on the page of help" {
  expect screen_after("h").contains("Robins pull by the right")
  var rig = Rig(Dance {}, (80, 75))
  help = rig.press("?")
  expect Kind.all.all(kind => help.contains(kind.move.call()))
  expect rig.press("q").contains("Take hands four") and not rig.session.has_quit()
}

test "the help says how far next goes, and where to look for unsaved work" {
  var rig = Rig(Dance {}, (80, 120))
  help = words_of(rig.press("?").replace("│", " "))
  expect help.contains("a third couple, whom this program doesn't follow")
  expect help.contains("unsaved-dance-1.txt, in the folder where you started the program")
}

test "the help explains A, and how to open such a card again" {
  var rig = Rig(Dance {}, (80, 120))
  help = words_of(rig.press("?").replace("│", " "))
  expect help.contains("A Save it under its title")
  expect help.contains("start the program with dances/the-baby-rose.txt")
}

test "the help explains the formations and the slide" {
  var rig = Rig(Dance {}, (80, 120))
  help = words_of(rig.press("?").replace("│", " "))
  expect LineUp.all.all(line_up => help.contains("{line_up.title}: the ones"))
  expect help.contains("A round changes neighbors only once") and help.contains("round the end")
}

test "nothing is cut short at 80 by 24" {
  var rig = baby_rose()
  for _ in 0..9 {
    expect not rig.press("j").contains("…") and rig.screen().contains("Star left once")
  }
}

// Returns the words of the list of figures, as one line, without the bars or the marks of warnings.
fn sequence_on(screen: Str) -> Text {
  var words = List<Text>()
  for line in screen.lines()[1..] {
    if line.starts_with("╰") { break }
    listed = line.split_text("│").get(1) else panic("the list has a border")
    for word in listed.words() {
      if word.bytes.is_ascii() { words.push(word.trim_prefix("!")) }
    }
  }

  words.join(" ")
}

test "the list shows how far an allemande with the next neighbors goes" {
  expect sequence_on(screen_after("pan")).contains("1 1/2")
  expect sequence_on(screen_after("pan]")).contains("twice")
}

test "a long title doesn't hide the count of beats, or that the dance is unsaved" {
  expect screen_after("sTThe Baby Rose, by David Kaynor (variation)\r")
    .contains("8/64 beats · unsaved")
}

test "every call can be read in full in the list, at any width from 80 columns" {
  (columns, is_with_next) = (each(80, 97, 100, 160), each(false, true))
  for move in figures.all_moves() {
    if is_with_next and move is :slide(_) { continue }
    shown = Figure { move, beats: 9, is_with_next }
    padding = List.filled(10, figure(16, :pause))
    var rig = Rig(Dance { figures: padding + [shown] + padding }, (columns, 24))
    rig.app.select(padding.size + 1)
    expect sequence_on(rig.screen()).replace(" 9", "").contains("++ {shown.call()} ")
  }
}

test "the headings give the beats, the round and what's unsaved in full, whatever the title" {
  title: dance.Title = each("Reel", "The Baby Rose, by David Kaynor (variation)", "踊".repeat(40))
  (beats, round) = (each(8, 64, 128), each(1, 12))
  var rig = Rig(Dance { title, figures: List.filled(beats / 8, figure(8, :swing(:neighbors))) })
  [heading, ..] = rig.press("CCG" + ".".repeat(round - 1)).lines() else panic("it's drawn")
  expect heading.contains("Round {round}/12, beat {beats}") and heading.contains("{beats}/64 beats")
  expect heading.contains(unicode.first_graphemes(title, 4))
  expect not (heading.cut_text("/64 beats").1 else "").contains("…")
  expect rig.press("+").contains("{beats + 1}/64 beats · unsaved")
}

test "a title is typed without its letters being taken as figures, and heads the card" {
  var rig = Rig(Dance {})
  expect rig.press("sTSquash\r").contains("Squash · 8/64 beats")
  expect rig.press("Tno\x1b").contains("Squash · 8/64")
    and rig.press("T \r").contains("Squash · 8/64")
  expect rig.press("v").contains("A1   (8) Neighbors swing") and rig.screen().contains("Squash")
}

// Every key of the main screen but q, with Esc to leave the pages and dialogs.
const all_keys: List<Text> = "sbcahdxlyrpoetiz+-wm[]njkJKgGuUFNT\x7f \r\t,.fCv?SA\x1b".char_list()
    .map(char => "{char}")
  + [left, right]

type Choices = List<u8> where it.size <= 60

test "whatever has been pressed, a figure can be inserted and the dance saved" (choices: Choices) {
  var rig = baby_rose(), open_card = "dance.txt"
  for choice in choices {
    _ = rig.press(all_keys[choice % all_keys.size])
    if rig.app.notice.strip_prefix("Saved the calling card in ") is some(told) {
      open_card = told.trim_suffix(".")
    }

    if choice >= 192 { _ = rig.wait(1) }

    // The floor shows the figure that's selected.
    expect (rig.app.now.step_index(rig.app.walked()) else -1) + 1 == rig.app.cursor()
  }

  _ = rig.press("\x1b")
  count = rig.app.dance().figures.size
  if rig.press("hS").contains("That card holds another dance") {
    expect choices.any(choice => all_keys[choice % all_keys.size] == "N")
    _ = rig.press("R")
  }

  expect rig.app.dance().figures.size == count + 1
  expect dance_in(open_card) == rig.app.dance()
}

// The figures and the cursor, as the page of help says that the keys change them.
data Listing { figures: List<Figure>, cursor: Int }

fn Listing.after(self, key: Char) -> Listing {
  (above, below) = (@figures[..@cursor], @figures[@cursor..])
  if Kind.all.first_where(kind => kind.key == key) is some(kind) {
    return Listing {
      figures: above + [kind.figure_after(above.last())] + below,
      cursor: @cursor + 1,
    }
  }

  if key == 'j' {
    return Listing { ..self, cursor: min(@cursor + 1, @figures.size) }
  }

  if key == 'N' { return Listing { figures: [], cursor: 0 } }
  selected = above.last() else return self
  earlier = above[..above.size - 1]
  match key {
    'k' => Listing { ..self, cursor: @cursor - 1 }
    '\x7f' => Listing { figures: earlier + below, cursor: @cursor - 1 }
    'K' if earlier.last() is some(other) => Listing {
      figures: earlier[..earlier.size - 1] + [selected, other] + below,
      cursor: @cursor - 1,
    }
    'J' if below.first() is some(other) => Listing {
      figures: earlier + [other, selected] + below[1..],
      cursor: @cursor + 1,
    }
    'K' | 'J' => self
    else => {
      revised = revisions.revised(selected, revision_for(key)) else selected
      Listing { ..self, figures: earlier + [revised] + below }
    }
  }
}

fn revision_for(key: Char) -> revisions.Revision {
  match key {
    '+' | '=' => :longer
    '-' => :shorter
    'w' => :other_dancers
    'm' => :mirrored
    ']' => :further
    '[' => :less_far
    'n' => :with_next
    else => panic("that key doesn't adjust a figure")
  }
}

const editing_keys: List<Char> = "jkJK\x7f+=-wm[]nNsbcahdxlyrpoetiz".char_list()

// Presses the keys, and checks the dance after each against a plain list. Then it names the dance
// and saves it.
fn expect_edits(take opened: List<Figure>, keys: [Char]) {
  var rig = Rig(Dance { figures: opened }), model = Listing { figures: opened, cursor: 0 }
  for key in keys {
    _ = rig.press("{key}")
    model = model.after(key)
    expect Listing { figures: rig.app.dance().figures, cursor: rig.app.cursor() } == model
  }

  _ = rig.press("TReel\rS")
  expect dance_in("dance.txt") == Dance { title: "Reel", figures: model.figures }
}

// This has a warning of every kind, and doesn't progress.
fn troubled() -> List<Figure> {
  [
    figure(3, :swing(:partners)),
    figure(20, :star(:right, 4)),
    figure(8, :allemande(:ones, :right, 2)),
    figure(4, :balance_ring),
  ]
}

test "every editing key works on every figure of a dance that's full of warnings" {
  found = warnings.find(walkthrough.walk(troubled()))
  expect warnings.Topic.all.all(topic => found.any(warning => warning.topic == topic))
  expect_edits(troubled(), List.filled(each(0..=4), 'j') + [each(editing_keys)])
}

test "the keys edit any dance as they would a plain list" (opened: List<Figure>, choices: Choices) {
  expect_edits(opened, choices.map(choice => editing_keys[choice % editing_keys.size]))
}

test "undo, redo and a new title work on a dance that's full of warnings" {
  var rig = Rig(Dance { figures: troubled() })
  _ = rig.press("j{delete}u")
  expect rig.app.dance().figures == troubled()
  _ = rig.press("UTKnot\r\x13")
  expect dance_in("dance.txt") == Dance { title: "Knot", figures: troubled()[1..] }
}

test "a screen of any size can be drawn" (columns: u8, rows: u8) {
  var rig = Rig(Dance { figures: repertoire.baby_rose() }, (Int(columns), Int(rows)))
  for typed in ["", "jjjh", "C.", "v", "\x1b", "?", "\x1b", "q"] { _ = rig.press(typed) }
}

test "a save doesn't wipe out a figure that was added by hand while the card was open" {
  var rig = Rig(Dance {})
  _ = rig.press("bsS")
  Fs.files["dance.txt"].extend("(8) Robins chain\n")
  _ = rig.press("lS")
  expect Fs.files["dance.txt"].contains("Robins chain") and rig.app.has_unsaved_changes()
}

test "a second copy of the program doesn't wipe out the dance that the first one saved" {
  var first = Rig(Dance {}), second = Rig(Dance {})
  _ = first.press("bscS")
  _ = second.press(each("lS", "lqy"))
  expect dance_in("dance.txt") == first.app.dance()
  expect not second.session.has_quit()
}

type Copy = first | second

// What can happen to a card that two copies of the program have open. To insist is to save, and
// then say that whatever is in the file may be replaced.
type Happening = compose(Copy) | save(Copy) | insist(Copy) | edit_by_hand | delete
type Happenings = List<Happening> where 6 <= it.size <= 16

test "a save goes through unless it would wipe out what its caller hasn't seen or given up" (
  is_new: Bool,
  happenings: Happenings,
) {
  if not is_new {
    Fs.files["dance.txt"] = copy "Mine\r\nduple improper contra\r\n".bytes
  }

  var rigs = [Rig(Dance {}, (50, 10)), Rig(Dance {}, (50, 10))]
  var last_seen: List<List<u8>?> = [Fs.files.get("dance.txt"), Fs.files.get("dance.txt")]
  for happening in happenings {
    match happening {
      :compose(who) => _ = rigs[Int(who)].press(if who is :first { "h" } else { "l" })
      :edit_by_hand => Fs.files.get_or_insert("dance.txt", []).extend("> Teach it slowly.\n")
      :delete => _ = Fs.files.swap_remove("dance.txt")
      :save(who) | :insist(who) => {
        edit rig = rigs[Int(who)]
        before: List<u8>? = copy Fs.files.get("dance.txt")
        screen = rig.press(if happening is :save(_) { "S" } else { "SR" })
        written = card.write(rig.app.dance()).into_bytes()
        if happening is :insist(_)
            or before is none
            or before == last_seen[Int(who)]
            or before == written {
          expect Fs.files["dance.txt"] == written
          expect not rig.app.has_unsaved_changes()
          last_seen[Int(who)] = Fs.files["dance.txt"]
        } else {
          expect Fs.files.get("dance.txt") == before and screen.contains("has changed")
          _ = rig.press("\x1b")
        }
      }
    }
  }
}

test "agreeing to replace one change doesn't give up a later one" {
  var rig = Rig(Dance {})
  Fs.files["dance.txt"] = copy "first".bytes
  expect rig.press("sS").contains("shift+r replace it")
  Fs.files["dance.txt"] = copy "second".bytes
  expect rig.press("R").contains("has changed") and Fs.files["dance.txt"] == "second"
  expect rig.press("R").contains("Saved the calling card")
}

test "once a save has found the file changed, q asks even if the dance is as it was saved" {
  var rig = Rig(Dance {})
  _ = rig.press("sS")
  Fs.files["dance.txt"] = copy "other".bytes
  expect rig.press("S\x1b").contains("unsaved") and rig.press("q").contains("before you go?")
}

const noted_card = """
  Rose
  Duple improper contra
  Note: by Zoë, for beginners
  (4) Neighbors balance
    note: (8) Robins chain > is the other ending
  (12) Neighbors swing
  """

const both_notes = "Note: by Zoë, for beginners\nnote: (8) Robins chain > is the other ending"

fn with_notes() -> Rig {
  Fs.write_file("dance.txt", noted_card)
  Rig(Dance {})
}

test "notes are shown on the card, and saved between the figures and the verdict" {
  var rig = with_notes()
  expect rig.app.dance().figures.size == 2 and not rig.app.has_unsaved_changes()
  screen = rig.press("Sv")
  expect both_notes.lines().all(note => screen.contains(note))

  saved = copy Fs.files["dance.txt"]
  expect saved.contains("balance\n    (12) Neighbors swing\n\n{both_notes}\n\n> Progresses")
  var reopened = Rig(Dance {})
  expect reopened.press("S").contains("Saved") and Fs.files["dance.txt"] == saved
}

test "notes outlast the figures, the title and a clearing that's undone, but not N" {
  var rig = with_notes()
  _ = rig.press(each("Nu", "G\x7f\x7f", "TReel\r") + "S")
  expect Fs.files["dance.txt"].contains("\n\n{both_notes}\n\n> ")
  _ = rig.press("NSR")
  expect Fs.files["dance.txt"] == card.write(Dance {}).bytes
}

test "F keeps the title, the figures and the notes, and N goes back to duple improper" {
  var rig = with_notes()
  opened = copy rig.app.dance()
  expect rig.press("F").contains("unsaved")
  expect rig.app.dance() == Dance { ..opened, line_up: :becket }
  expect not rig.press("u").contains("unsaved") and rig.app.dance() == opened
  expect rig.press("UN").contains("Take hands four: Duple improper") and rig.app.dance() == Dance {}
}

test "a variation is saved beside its original, and the card that A wrote last is the open one" {
  butter = Dance {
    title: "Butter",
    line_up: :becket,
    figures: repertoire.butter(),
    notes: ["Note: by Gene Hubert"],
  }

  Fs.write_file("b.txt", card.write(butter))
  var rig = Rig(Dance {}, path: "b.txt")
  variation = "dances/butter-2-short-swing.txt"
  screen = rig.press("G-TButter #2 (short swing)\rA")
  expect screen.contains("Saved the calling card in {variation}.")
    and not screen.contains("unsaved")
  expect Fs.files[variation].starts_with("Butter #2 (short swing)\nBecket contra\n")
  expect Fs.files[variation].contains("(11) Partners swing\n\nNote: by Gene Hubert\n")
  expect Fs.files[variation].contains("tune")

  expect rig.press("uu").contains("unsaved") and rig.app.dance() == butter
  expect rig.press("S").contains("Saved the calling card in {variation}.")
  expect rig.press("A").contains("Saved the calling card in dances/butter.txt.")
  _ = rig.press("G-qy")
  expect rig.session.has_quit() and Fs.files["dances/butter.txt"].contains("(11) Partners swing")
  expect dance_in(variation) == butter and Fs.files["b.txt"] == card.write(butter).bytes
  expect Fs.files.size == 3
}

test "A names the file after the title, and says where it is" {
  (typed, name) = each(
    ("TMary’s Café Reel!\r", "dances/marys-café-reel.txt"),
    ("T3-33-33\r", "dances/3-33-33.txt"),
    ("T../../Up & Away\r", "dances/up-away.txt"),
    ("TВАЛЬС\r", "dances/вальс.txt"),
    ("", "dances/untitled.txt"),
  )
  expect screen_after(typed + "A").contains("Saved the calling card in {name}.")
  expect Fs.files.keys() == [name]
}

test "if A can't save, it says why, and the card that was open stays open" {
  var rig = Rig(Dance {}, path: "x.txt")
  expect rig.press("bsT?!\rA").contains("Not saved: the title needs a letter or a digit.")
  expect not Fs.is_folder("dances")

  screen = rig.press("T{"a".repeat(300)}\rA")
  expect screen.contains("Not saved: {system.FsError.invalid}") and screen.contains("unsaved")
  expect words_of(screen).contains("The title may be too long")
  _ = rig.press("S")
  expect Fs.files.keys() == ["x.txt"] and dance_in("x.txt") == rig.app.dance()
}

test "A leaves the dance, the selection, undo and redo as they were, whether or not it saves" {
  var rig = Rig(Dance {})
  _ = rig.press(each("", "T?!\r", "T{"a".repeat(300)}\r") + "bschuk")
  before = copy rig.app.editor
  _ = rig.press("A")
  expect rig.app.editor == before
}

test "A writes the card that S does, for any dance" (opened: Dance) {
  note: dance.Note = "Note: by Zoë"
  var rig = Rig(Dance { ..opened, notes: opened.notes + [note] })
  _ = rig.press("TReel\rSA")
  expect Fs.files["dances/reel.txt"] == Fs.files["dance.txt"]
}

test "retitling, N and undo don't change which card is open" {
  var rig = Rig(Dance {})
  _ = rig.press("sTReel\rA" + each("TJig\rS", "NSR", "uuS"))
  expect Fs.files.keys() == ["dances/reel.txt"] and dance_in("dances/reel.txt") == rig.app.dance()
}

test "A asks before it replaces a dance whose title has the same name, even on the open card" {
  var rig = Rig(Dance {})
  _ = rig.press("sTButter\rA")
  if each(false, true) { rig = Rig(Dance {}) }
  screen = rig.press("lTButter+\rA")
  expect screen.contains("that name is taken") and screen.contains("dances/butter.txt")
  expect rig.press("\x1b").contains("unsaved") and dance_in("dances/butter.txt").title == "Butter"

  expect rig.press("AR").contains("Saved the calling card in dances/butter.txt.")
  _ = rig.press("hS")
  expect Fs.files.keys() == ["dances/butter.txt"]
  expect dance_in("dances/butter.txt") == rig.app.dance()
}

test "if A isn't allowed to replace a file, the card that was open is still open and saved" {
  Fs.write_file("dances/untitled.txt", "milk")
  var rig = Rig(Dance {})
  expect not rig.press("sSA\x1b").contains("unsaved")
  expect rig.press("lS").contains("Saved the calling card in dance.txt.")
  expect Fs.files["dances/untitled.txt"] == "milk"
}

test "agreeing that A may replace a file doesn't give up a later change to it" {
  Fs.write_file("dances/untitled.txt", "first")
  var rig = Rig(Dance {})
  _ = rig.press("sA")
  Fs.write_file("dances/untitled.txt", "second")
  expect rig.press("R").contains("is taken") and Fs.files["dances/untitled.txt"] == "second"
  expect rig.press("R").contains("Saved the calling card")
}

test "A saves to the open card as S does, however its path was spelled" {
  Fs.write_file("dances/rose.txt", noted_card)
  var rig =
    Rig(Dance {}, path: each<Path>("dances/rose.txt", "./dances/rose.txt", "/here/dances/rose.txt"))
  expect rig.press("lA").contains("Saved the calling card in dances/rose.txt.")
  expect rig.press("hA").contains("Saved") and dance_in("dances/rose.txt") == rig.app.dance()

  Fs.files["dances/rose.txt"].extend("Note: by hand\n")
  expect rig.press("A").contains("is taken") and rig.press("\x1b").contains("unsaved")
  expect Fs.files["dances/rose.txt"].ends_with("Note: by hand\n")
}

test "A goes back to an earlier card unasked only if that already holds this dance" {
  var rig = Rig(Dance {})
  expect rig.press("sTReel\rATJig\rAuA").contains("Saved the calling card in dances/reel.txt.")
  expect rig.press("UlA").contains("is taken") and dance_in("dances/jig.txt").figures.size == 1
}

test "the question can be answered at 80 by 24, however long the name" {
  Fs.write_file("dances/{"a".repeat(240)}.txt", "milk")
  screen = screen_after("T{"a".repeat(240)}\rA")
  expect screen.contains("want both.") and screen.contains("shift+r replace it")
}

test "saving the next dance on the way out asks before it replaces the one that was just kept" {
  var rig = Rig(Dance {})
  _ = rig.press("NbscdwbwshxTThe Baby Rose\rA")
  kept = copy Fs.files["dances/the-baby-rose.txt"]
  on_quitting = rig.press("NFic--slhybwsTButter\rq")
  on_saving = rig.press("y")
  expect Fs.files["dances/the-baby-rose.txt"] == kept
  expect on_quitting.contains("before you go?") and on_quitting.contains("dances/the-baby-rose.txt")
  expect asks_to_replace(on_saving, "dances/the-baby-rose.txt")
  expect on_saving.contains("another dance") and not on_saving.contains("has changed")

  expect rig.press("\x1b").contains("Butter · 64/64 beats · unsaved") and not rig.session.has_quit()
  expect rig.press("A").contains("Saved the calling card in dances/butter.txt.")
  _ = rig.press("q")
  expect rig.session.has_quit() and Fs.files["dances/the-baby-rose.txt"] == kept
}

test "a second untitled dance takes the first one's card only after R, and then it's its own" {
  var rig = Rig(Dance {})
  _ = rig.press("NbsA")
  first = copy rig.app.dance()
  expect asks_to_replace(rig.press("NccA"), "dances/untitled.txt")
  _ = rig.press("\x1b")
  expect asks_to_replace(rig.press("S"), "dances/untitled.txt")
  expect dance_in("dances/untitled.txt") == first

  for typed in ["R", "zS", "zA"] {
    expect rig.press(typed).contains("Saved") and dance_in("dances/untitled.txt") == rig.app.dance()
  }
}

test "undoing N goes back to the earlier dance, whose card may by then be the later one's" {
  var rig = Rig(Dance {}, path: "x.txt")
  expect rig.press("bsS").contains("Saved") and rig.press("NuzS").contains("Saved")
  earlier = copy rig.app.dance()
  expect asks_to_replace(rig.press("NcS"), "x.txt") and rig.press("R").contains("Saved")
  expect asks_to_replace(rig.press("uuS"), "x.txt") and rig.app.dance() == earlier
  expect dance_in("x.txt").figures == [figure(8, :circle(:left, 3))]
}

test "redoing N goes back to the dance that it began, but pressing it again begins a third" {
  var rig = Rig(Dance {}, path: "x.txt")
  expect rig.press("NcSuuUzS").contains("Saved") and dance_in("x.txt") == rig.app.dance()
  expect asks_to_replace(rig.press("uuNlS"), "x.txt")
}

test "another dance is saved unasked if there's no file, or the file holds just the same" {
  var rig = baby_rose()
  expect rig.press("NbsS").contains("Saved the calling card in dance.txt.")
  expect rig.press("NbsS").contains("Saved the calling card in dance.txt.")
}

test "a dance whose card was spared is still saved when undo brings it back" {
  var rig = Rig(Dance {})
  _ = rig.press("bsANc" + each("S", "A", "qy") + "\x1b")
  expect not rig.press("uu").contains("unsaved")
  _ = rig.press("q")
  expect rig.session.has_quit() and dance_in("dances/untitled.txt") == rig.app.dance()
}

test "each question about a card has its own heading, and R doesn't go on to quit" {
  var rig = Rig(Dance {}, path: "x.txt")
  screen = rig.press("bsANcA")
  expect screen.contains("Not saved: that name is taken")
  expect asks_to_replace(screen, "dances/untitled.txt")
  for typed in ["S", "qy"] {
    _ = rig.press("\x1b")
    again = rig.press(typed)
    expect again.contains("That card holds another dance")
    expect asks_to_replace(again, "dances/untitled.txt")
  }

  _ = rig.press("R")
  expect dance_in("dances/untitled.txt").figures == [figure(8, :circle(:left, 3))]
  expect not rig.session.has_quit()
  _ = rig.press("q")
  expect rig.session.has_quit()
}

// What a caller does in one sitting. If a save asks, they say to replace the file only if they
// insist.
type Deed = press(Composing) | save(Saving) | insist(Saving)
type Deeds = List<Deed> where 8 <= it.size <= 24
type Composing = add_a_figure | retitle | begin_another | undo | redo
type Saving = to_the_open_card | by_title | on_the_way_out

// Which dance is being composed, and which one each card is of, as the caller would count them.
data Sitting {
  // The dance at each point that undo and redo can reach, with the current one at `at`.
  history: List<Int> = [0],
  at: Int = 0,
  begun: Int = 0,
  owners: Map<Text, Int> = Map(),
  open_card: Text = "dance.txt",
}

fn Sitting.compose(edit self, edit rig: Rig, deed: Composing) {
  _ = rig.press(["z", "TReel\r", "N", "u", "U"][Int(deed)])
  match deed {
    :undo => @at = max(@at - 1, 0)
    :redo => @at = min(@at + 1, @history.size - 1)
    else => {
      if deed is :begin_another { @begun += 1 }
      @history.truncate(@at + 1)
      @history.push(if deed is :begin_another { @begun } else { @history[@at] })
      @at += 1
    }
  }
}

fn Sitting.save(edit self, edit rig: Rig, how: Saving, is_insisting: Bool) {
  if how is :on_the_way_out and not rig.app.has_unsaved_changes() { return }
  current = copy rig.app.dance()
  name = if how is :by_title { "dances/{current.title.lower_ascii()}.txt" } else { copy @open_card }

  // A also spares an earlier version of this dance, on another card or under another title.
  is_free = not Fs.files.has(name)
    or dance_in(name) == current
    or (@owners[name] == @history[@at]
      and (how is not :by_title or (name == @open_card and dance_in(name).title == current.title)))

  var expected = copy Fs.files
  expect asks_to_replace(rig.press(["S", "A", "qy"][Int(how)]), name) == not is_free
  if not is_free {
    _ = rig.press(if is_insisting { "R" } else { "\x1b" })
  }

  if is_free or is_insisting {
    expected[name] = card.write(current).into_bytes()
    @owners[name] = @history[@at]
    @open_card = name
  }

  expect Fs.files == expected
  expect rig.session.has_quit() == (is_free and how is :on_the_way_out)
}

test "in any sitting, a save asks before it replaces one dance's card with another's" (
  is_new: Bool,
  deeds: Deeds,
) {
  var sitting = Sitting {}
  if not is_new {
    Fs.write_file("dance.txt", card.write(Dance { figures: repertoire.baby_rose() }))
    sitting.owners["dance.txt"] = 0
  }

  var rig = Rig(Dance {}, (60, 12))
  for deed in deeds {
    match deed {
      :press(key) => sitting.compose(edit rig, key)
      :save(how) | :insist(how) => sitting.save(edit rig, how, deed is :insist(_))
    }

    if rig.session.has_quit() { return }
  }
}

test "q asks if the saved card has been deleted, and y writes it again" {
  var rig = baby_rose()
  _ = rig.press("zA")
  _ = Fs.files.swap_remove("dances/the-baby-rose.txt")
  expect rig.press("q").contains("before you go?") and not rig.session.has_quit()
  _ = rig.press("y")
  expect rig.session.has_quit() and dance_in("dances/the-baby-rose.txt") == rig.app.dance()
}

test "q asks if the saved card has been overwritten, and y asks about that change" {
  var rig = baby_rose()
  _ = rig.press("zA")
  Fs.write_file("dances/the-baby-rose.txt", "milk")
  expect rig.press("q").contains("before you go?") and not rig.session.has_quit()
  expect rig.press("y").contains("The file has changed") and not rig.session.has_quit()
  expect rig.press("\x1b").contains("unsaved") and Fs.files["dances/the-baby-rose.txt"] == "milk"
}

test "a card that q found missing stays unsaved until the next save, even if it's put back" {
  var rig = Rig(Dance {}, path: "x.txt")
  _ = rig.press("bsS")
  saved = Fs.files.swap_remove("x.txt") else panic("it was saved")
  expect rig.press("q").contains("Save the dance before you go?")
  _ = rig.press("\x1b")
  Fs.files["x.txt"] = saved
  expect rig.screen().contains("unsaved")
  expect rig.press("q").contains("Save the dance before you go?")
  _ = rig.press("\x1b")
  expect rig.press("S").contains("Saved the calling card in x.txt.")
  _ = rig.press("q")
  expect rig.session.has_quit()
}

test "N says that an unsaved dance may go, so q doesn't ask about it" {
  var rig = Rig(Dance {}, path: "x.txt")
  _ = rig.press("bsNq")
  expect rig.session.has_quit() and Fs.files.is_empty()
}

test "q asks about an unsaved dance that undo has brought back from before N" {
  var rig = Rig(Dance {}, path: "x.txt")
  expect rig.press("bsNuq").contains("Save the dance before you go?")
  expect not rig.session.has_quit()
}

test "the dance after N takes a card that the one before was never saved to" {
  var rig = Rig(Dance {}, path: "x.txt")
  _ = rig.press("bsNcSq")
  expect rig.session.has_quit() and dance_in("x.txt").figures == [figure(8, :circle(:left, 3))]
}

test "a swing with the next that nobody danced doesn't spoil a progression" {
  var rig = Rig(Dance {})
  screen = rig.press("NbsswnsG")
  expect left_side(screen).contains("? Progresses, but with 1 figure out of reach and not danced.")
  expect left_side(screen).contains(
    "Beat 17 (A2:1): Lark 1 can't reach Robin 1 across the set; Lark 4 can't reach Robin 4 across"
  )

  // Couple 1 swings with couple 2, and couple 3 with couple 4.
  posts = scene.dancers(4).map(dancer => scene.find(dancer, rig.app.walked(), 4, rig.app.now).post)
  expect posts.map(post => post.upper_row()) == [0, 0, 0, 0, 2, 2, 2, 2]

  with_next = left_side(rig.press("n"))
  expect with_next.contains("Next neighbors swing")
  expect with_next.contains("Doesn't progress: everyone ends two places along.")
}

test "a swing with the next that nobody danced doesn't make a progression" {
  expect left_side(screen_after("NFc--pswnc[[----"))
    .contains("Doesn't progress: everyone ends no further along; everyone ends on the wrong side.")
}

test "a couple that's out has one dancer in each line when a round lines up" {
  var rig = Rig(Dance { figures: repertoire.changing_neighbors_after(26) })
  expect rig.app.dance().figures.map(shown => shown.beats) == [24, 2, 8, 30]
  for (typed, round, couple) in [("Cg", 1, 5), (".", 2, 2)] {
    screen = rig.press(typed)
    expect screen.contains("Round {round}/10, lined up") and screen.contains("✓ Progresses:")
    expect screen.contains("3 warnings")

    // Couple 1 is dancing, so its columns are those of the lines.
    expect columns_of(screen, couple) == columns_of(screen, 1)
    expect screen.lines().any(line => line.contains("│out") and line.contains("L{couple}"))
  }
}

// The columns in which a couple's two dancers are drawn, from left to right.
fn columns_of(screen: Str, couple: Int) -> List<Int> {
  dancers_on(screen)
    .filter(drawn => drawn.name.ends_with("{couple}"))
    .map(drawn => drawn.column)
    .sorted()
}

test "after a swing on the diagonal the ones face down and the twos up, and on a side, across" {
  (typed, labels) = each(
    ("Ndwwww]dww]swwwwG", ["L1↓", "R1↓"]),
    ("Ndwwww]dww]swwwwwG", ["L2↑", "R2↑"]),
    ("NFswwwwG", ["L1←", "R1←"]),
  )
  screen = screen_after(typed)
  expect labels.all(label => screen.contains(label))
}

test "two larks who swing on the diagonal end facing across" {
  screen = screen_after("NswwG")
  expect screen.contains("Larks swing") and screen.contains("L1←") and screen.contains("L2→")
}

test "two robins who swing face down and up if they're straight across, and otherwise across" {
  (typed, labels) = each(
    ("Fdwwww]swwwG", ["R1↓", "R2↑"]),
    ("dwwww]swwwG", ["R1←", "R2←"]),
    ("swwwG", ["R1→", "R2←"]),
  )
  screen = screen_after(typed)
  expect screen.contains("Robins swing") and labels.all(label => screen.contains(label))
}
