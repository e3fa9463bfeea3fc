import system { FakeDisk }
import unicode
import ./dance { Dance }
import ./figures { Figure, Kind }
import ./formation { LineUp }
import ./repertoire { figure }
import ./revisions
import ./rig {
  Rig, baby_rose, dance_in, dancers_on, delete, end, floor_of, home, left, left_side, right,
  screen_after, words_of,
}
import ./routes { ShortDance }
import ./scene
import ./walkthrough

with Fs, Disk, FileInfo, FileControl = FakeDisk.new()

test "an empty dance says how to begin, and has nothing to undo, adjust or save" {
  var rig = Rig(Dance {}, path: "x.txt")
  expect left_side(rig.screen()).contains("Press a figure's key to begin, such as b and then s.")
  expect rig.press("u").contains("There's nothing to undo.")
  expect rig.press("U").contains("There's nothing to redo.")
  expect rig.press(each("+", delete)).contains("No figure is selected.")
  _ = rig.press("q")
  expect rig.session.has_quit() and Fs.files.is_empty()
}

test "a key inserts its figure" {
  expect words_of(screen_after("bs")).contains("Neighbors swing 12 ··▄▄▄▄▄▄")
}

test "the verdict follows the dancers" {
  expect screen_after("l").contains("✗ Doesn't progress")
  expect screen_after("s").contains("✓ Progresses:")
  expect screen_after("hs").contains("? Progresses, but with 1 figure out of reach")
}

test "a pass through may go back through the same couple, so three in a row progress" {
  screen = left_side(screen_after("pppG"))
  expect screen.count("Pass through along") == 3
  expect screen.contains("✓ Progresses:") and screen.contains(" 1 warning ")
  expect screen.contains("Beat 7 (A1:7): The dance ends with 58 beats of the tune still to fill.")
}

test "a pass with a third couple gets a warning and no tick, until its next is taken off" {
  var rig = Rig(Dance {})
  screen = left_side(rig.press("ppnpn"))
  expect screen.contains("✗ Doesn't progress: everyone ends two places along.")
  expect screen.contains(
    "Beat 5 (A1:5): Lark 1, Robin 1, Lark 4 and Robin 4 have already passed the next neighbors. "
      + "Leave off \"next\" to stay with that couple. Nobody moves."
  )

  _ = rig.press("S")
  expect dance_in("dance.txt") == rig.app.dance()

  mended = left_side(rig.press("n"))
  expect mended.contains("✓ Progresses:") and not mended.contains("Beat 5")
}

test "Butter is entered by keys, and saved and opened as a Becket dance" {
  var rig = Rig(Dance {})
  screen = rig.press("Fic--slhybws")
  expect rig.app.dance() == Dance { line_up: :becket, figures: repertoire.butter() }
  expect screen.contains("✓ Progresses:") and screen.contains("No warnings")

  _ = rig.press("S")
  expect Fs.files["dance.txt"].starts_with("Untitled\nBecket contra\n\nA1   (2) Slide left\n")
  var reopened = Rig(Dance {})
  expect reopened.app.dance() == rig.app.dance()
  expect reopened.press("F").contains("unsaved") and not reopened.press("u").contains("unsaved")
}

test "a second slide gets no green tick" {
  expect screen_after("Fic--slhybws--i").contains("? Progresses, but with 1 figure out of reach")
}

test "warnings are shown" { expect screen_after("h").contains("Robin 1 is out of reach") }

test "keys adjust the selected figure" {
  expect words_of(screen_after("acKjwwm[++nuu")).contains("Larks allemande left once 9 ····▄▄▄▄")
}

test "a key that changes nothing says so, until the next key" {
  expect screen_after("sm").contains("Neighbors swing can't change that way.")
  expect not screen_after("sm+").contains("can't change")
}

test "m swaps a slide's side, and n doesn't change it" {
  expect words_of(screen_after("im")).contains("Slide right 2 ")
  expect screen_after("in").contains("Slide left can't change that way.")
}

test "the floor starts in duple improper, and shows where a new figure leaves the dancers" {
  var rig = Rig(Dance {})
  expect floor_of(rig.screen()) == "R1↓ L1↓ L2↑ R2↑ R3↓ L3↓ L4↑ R4↑"
  _ = rig.press("p")
  expect floor_of(rig.wait(3)) == "L2↑ R2↑ R1↓ L1↓ L4↑ R4↑ R3↓ L3↓"
  expect rig.app.transport is :stopped
}

test "F goes round the formations, which the top row names and the floor shows" {
  var rig = Rig(Dance {})
  formations = [
    ("Becket", "L2→ R1← R2→ L1← L4→ R3← R4→ L3←"),
    ("Counterclockwise Becket", "L1→ R2← R1→ L2← L3→ R4← R3→ L4←"),
    ("Duple improper", "R1↓ L1↓ L2↑ R2↑ R3↓ L3↓ L4↑ R4↑"),
  ]
  for (name, floor) in formations {
    screen = rig.press("F")
    expect screen.lines()[1].contains("Take hands four: {name} ") and floor_of(screen) == floor
  }
}

test "playing keeps time, selects the figure that's being danced, and goes on to the next round" {
  var rig = baby_rose()
  _ = rig.press(" ")
  expect rig.wait(20).contains("Round 1/8, beat 20, A2:4") and rig.app.cursor() == 3
  expect rig.wait(45).contains("Round 2/8, beat 1, A1:1") and rig.app.cursor() == 1
  _ = rig.press(" ")
  expect rig.wait(2).contains("Round 2/8, beat 1, A1:1")
}

test "a dance that doesn't progress is played once" {
  var rig = Rig(Dance {})
  _ = rig.press("l ")
  expect rig.wait(9).contains("no second round") and rig.app.transport is :stopped
}

test "the arrows step by beats, from one round into another" {
  var rig = baby_rose()
  expect rig.press(left + right + right).contains("Round 1/8, beat 2,")
  expect rig.press("G" + right).contains("Round 2/8, beat 1,")
  expect rig.press(left).contains("Round 2/8, lined up")
  expect rig.press(left).contains("Round 1/8, beat 63,")
}

test "a dancer can be followed down the hall, out at the end and back" {
  var rig = baby_rose()
  expect rig.press("f..").contains("Robin 1 is a one, going down")
  expect rig.press(".").contains("Robin 1 waits at the bottom")
  expect rig.press(".").contains("Robin 1 is a two, going up")
  expect rig.press("...").contains("Robin 1 waits at the top")
  expect rig.press(".").contains("That's the last round")
  expect rig.press(",").contains("Round 7/8")
}

fn names_on(screen: Str) -> List<Text> { dancers_on(screen).map(drawn => drawn.name) }

test "a Becket dancer can be stepped and followed round the end, and back in" {
  var rig = Rig(Dance { line_up: :becket, figures: repertoire.butter() })
  expect rig.press("ff").contains("Lark 2 is a two, going up")
  screen = rig.press(right + right)
  expect screen.contains("Lark 2 waits at the top")
  expect names_on(screen).join(" ") == "R2 L2 L4 R1 R4 L1 L3 R3"
  expect screen.contains("L2↓") and screen.contains("L3↑") and screen.contains("L4→")

  later = rig.press(".")
  expect later.contains("Lark 2 is a one, going down")
  expect names_on(later).join(" ") == "L4 R2 R4 L2 L3 R1 R3 L1"
}

test "after composing, a caller can skip to the second round and play it" {
  var rig = Rig(Dance {})
  expect rig.press("bscdwbwshx").contains("No warnings")
  _ = rig.wait(9)
  _ = rig.press(". ")
  expect rig.wait(1).contains("Round 2/8, beat 1,")
}

test "watching, looking things up and saving keep the round, until the last one is over" {
  var rig = Rig(Dance { figures: [figure(2, :pause), figure(2, :pass_through(:along))] }, (50, 10))
  (round, beat) = (each(0, 1, 6, 7), each(0..=4))
  _ = rig.press(right.repeat(beat) + ".".repeat(round))
  typed = each(" ", "  ", "\r", "\r ", "f", "v\x1b", "?\x1b", "T\x1b", "S")
  _ = rig.press(typed)
  is_starting_over = round == 7 and beat == 4 and typed.starts_with(" ")
  expect rig.app.now.round == if is_starting_over { 0 } else { round }
}

const sample_card: Str = embed "sample.txt"

test "Home and End go to the ends of the first round, and C goes back to that round" {
  var rig = Rig(card.read(sample_card))
  expect rig.press(end).contains("Round 1/8, beat 64")
  expect rig.press(home).contains("Round 1/8, lined up")
  expect rig.press(",").contains("Round 1/8, lined up")
  expect rig.press(end + "..").contains("Round 3/8, beat 64")
  expect rig.press("C").contains("Round 1/10, beat 64")
}

test "the hall can have more couples" {
  var rig = baby_rose()
  expect rig.press("Cffffffff").contains("Lark 5 waits at the bottom")
  expect rig.press("CC").contains("Lark 1 is a one")
}

test "the figures are laid against the phrases" {
  screen = words_of(screen_after("s+y"))
  expect screen.contains("A1 Neighbors swing 9 ▄▄▄▄▖···")
  expect screen.contains("!Robins start a full hey 16 ····▗▄▄▄")
  expect screen.contains("A2 continues ▄▄▄▄▖···")
  expect screen.contains("B2 16 beats to fill ········")
}

test "a long dance scrolls to the selected figure" {
  expect screen_after("z".repeat(40) + "t").contains("Partners California twirl")
  expect screen_after("t" + "z".repeat(40) + "g").contains("Partners California twirl")
}

test "Tab brings each warning into view in turn, and selects its figure" {
  var rig = Rig(Dance {})
  _ = rig.press("hl-yg")
  found = warnings.find(rig.app.walked())
  expect found.size == 4
  for turn in 0..5 {
    expect left_side(rig.press("\t")).contains(found[turn % 4].text())
    expect rig.app.cursor() == [1, 2, 3, 3, 1][turn]
  }
}

test "at 80 by 24, Tab shows each warning of any dance in full, under the verdict" (
  opened: ShortDance,
  line_up: LineUp,
) {
  var rig = Rig(Dance { line_up, figures: each(copy opened, routes.completed(opened, line_up)) })
  walked = rig.app.walked()
  found = warnings.find(walked)
  for warning in found {
    screen = left_side(rig.press("\t"))
    expect screen.contains(warning.text())
    expect walked.steps.is_empty() or screen.contains(walked.verdict())
  }
}

test "each figure that has a warning is marked in the list" {
  screen = words_of(screen_after("lhl"))
  expect screen.contains("!Robins chain") and not screen.contains("!Long lines")
}

test "the screen draws each dancer where the floor has them, in any round" (
  opened: ShortDance,
  round: u8,
) {
  line_up = each(LineUp.all)
  var rig = Rig(Dance { line_up, figures: routes.completed(opened, line_up) }, (120, 50))
  _ = rig.press("C".repeat(round % 3) + "G" + ".".repeat(round / 3 % 8))
  (walked, couples) = (rig.app.walked(), rig.app.couples)
  dancing = scene.dancers(couples)
    .map(dancer => (dancer, scene.find(dancer, walked, couples, rig.app.now)))
    .filter(seen => not seen.1.post.is_out(couples))
    .sorted_by(seen => (seen.1.pose.at.y, seen.1.pose.at.x))
    .map(seen => "{seen.0.name()[..1]}{seen.0.couple}")
  expect names_on(rig.screen()).filter(label => dancing.has(label)) == dancing
}

test "a warning about all four dancers is shown in full, under the verdict" {
  var rig = Rig(Dance {})
  screen = left_side(rig.press("lllaaw"))
  expect screen.contains(rig.app.walked().verdict())
  expect screen.contains("Beat 33 (B1:1): Lark 1's right hand is busy with Robin 2;")
  expect screen.contains("Robin 2's right hand is busy with Lark 1.")
}

test "the selected figure is explained, and so is every figure on the page of help" {
  expect screen_after("h").contains("Robins pull by the right")
  var rig = Rig(Dance {}, (80, 75))
  help = rig.press("?")
  expect Kind.all.all(kind => help.contains(kind.move.call()))
  expect rig.press("q").contains("Take hands four") and not rig.session.has_quit()
}

test "the help says how far next goes, and where to look for unsaved work" {
  var rig = Rig(Dance {}, (80, 120))
  help = words_of(rig.press("?").replace("│", " "))
  expect help.contains("a third couple, whom this program doesn't follow")
  expect help.contains("unsaved-dance-1.txt, in the folder where you started the program")
}

test "the help explains A, and how to open such a card again" {
  var rig = Rig(Dance {}, (80, 120))
  help = words_of(rig.press("?").replace("│", " "))
  expect help.contains("A Save it under its title")
  expect help.contains("start the program with dances/the-baby-rose.txt")
}

test "the help explains the formations and the slide" {
  var rig = Rig(Dance {}, (80, 120))
  help = words_of(rig.press("?").replace("│", " "))
  expect LineUp.all.all(line_up => help.contains("{line_up.title}: the ones"))
  expect help.contains("A round changes neighbors only once") and help.contains("round the end")
}

test "nothing is cut short at 80 by 24" {
  var rig = baby_rose()
  for _ in 0..9 {
    expect not rig.press("j").contains("…") and rig.screen().contains("Star left once")
  }
}

// Returns the words of the list of figures, as one line, without the bars or the marks of warnings.
fn sequence_on(screen: Str) -> Text {
  var words = List<Text>()
  for line in screen.lines()[1..] {
    if line.starts_with("╰") { break }
    listed = line.split_text("│").get(1) else panic("the list has a border")
    for word in listed.words() {
      if word.bytes.is_ascii() { words.push(word.trim_prefix("!")) }
    }
  }

  words.join(" ")
}

test "the list shows how far an allemande with the next neighbors goes" {
  expect sequence_on(screen_after("pan")).contains("1 1/2")
  expect sequence_on(screen_after("pan]")).contains("twice")
}

test "a long title doesn't hide the count of beats, or that the dance is unsaved" {
  expect screen_after("sTThe Baby Rose, by David Kaynor (variation)\r")
    .contains("8/64 beats · unsaved")
}

test "every call can be read in full in the list, at any width from 80 columns" {
  (columns, is_with_next) = (each(80, 97, 100, 160), each(false, true))
  for move in figures.all_moves() {
    if is_with_next and move is :slide(_) { continue }
    shown = Figure { move, beats: 9, is_with_next }
    padding = List.filled(10, figure(16, :pause))
    var rig = Rig(Dance { figures: padding + [shown] + padding }, (columns, 24))
    rig.app.select(padding.size + 1)
    expect sequence_on(rig.screen()).replace(" 9", "").contains("++ {shown.call()} ")
  }
}

test "the headings give the beats, the round and what's unsaved in full, whatever the title" {
  title: dance.Title = each("Reel", "The Baby Rose, by David Kaynor (variation)", "踊".repeat(40))
  (beats, round) = (each(8, 64, 128), each(1, 12))
  var rig = Rig(Dance { title, figures: List.filled(beats / 8, figure(8, :swing(:neighbors))) })
  [heading, ..] = rig.press("CCG" + ".".repeat(round - 1)).lines() else panic("it's drawn")
  expect heading.contains("Round {round}/12, beat {beats}") and heading.contains("{beats}/64 beats")
  expect heading.contains(unicode.first_graphemes(title, 4))
  expect not (heading.cut_text("/64 beats").1 else "").contains("…")
  expect rig.press("+").contains("{beats + 1}/64 beats · unsaved")
}

test "a title is typed without its letters being taken as figures, and heads the card" {
  var rig = Rig(Dance {})
  expect rig.press("sTSquash\r").contains("Squash · 8/64 beats")
  expect rig.press("Tno\x1b").contains("Squash · 8/64")
    and rig.press("T \r").contains("Squash · 8/64")
  expect rig.press("v").contains("A1   (8) Neighbors swing") and rig.screen().contains("Squash")
}

// Every key of the main screen but q, with Esc to leave the pages and dialogs.
const all_keys: List<Text> = "sbcahdxlyrpoetiz+-wm[]njkJKgGuUFNT\x7f \r\t,.fCv?SA\x1b".char_list()
    .map(char => "{char}")
  + [left, right]

type Choices = List<u8> where it.size <= 60

test "whatever has been pressed, a figure can be inserted and the dance saved" (choices: Choices) {
  var rig = baby_rose(), open_card = "dance.txt"
  for choice in choices {
    _ = rig.press(all_keys[choice % all_keys.size])
    if rig.app.notice.strip_prefix("Saved the calling card in ") is some(told) {
      open_card = told.trim_suffix(".")
    }

    if choice >= 192 { _ = rig.wait(1) }

    // The floor shows the figure that's selected.
    expect (rig.app.now.step_index(rig.app.walked()) else -1) + 1 == rig.app.cursor()
  }

  _ = rig.press("\x1b")
  count = rig.app.dance().figures.size
  if rig.press("hS").contains("That card holds another dance") {
    expect choices.any(choice => all_keys[choice % all_keys.size] == "N")
    _ = rig.press("R")
  }

  expect rig.app.dance().figures.size == count + 1
  expect dance_in(open_card) == rig.app.dance()
}

// The figures and the cursor, as the page of help says that the keys change them.
data Listing { figures: List<Figure>, cursor: Int }

fn Listing.after(self, key: Char) -> Listing {
  (above, below) = (@figures[..@cursor], @figures[@cursor..])
  if Kind.all.first_where(kind => kind.key == key) is some(kind) {
    return Listing {
      figures: above + [kind.figure_after(above.last())] + below,
      cursor: @cursor + 1,
    }
  }

  if key == 'j' {
    return Listing { ..self, cursor: min(@cursor + 1, @figures.size) }
  }

  if key == 'N' { return Listing { figures: [], cursor: 0 } }
  selected = above.last() else return self
  earlier = above[..above.size - 1]
  match key {
    'k' => Listing { ..self, cursor: @cursor - 1 }
    '\x7f' => Listing { figures: earlier + below, cursor: @cursor - 1 }
    'K' if earlier.last() is some(other) => Listing {
      figures: earlier[..earlier.size - 1] + [selected, other] + below,
      cursor: @cursor - 1,
    }
    'J' if below.first() is some(other) => Listing {
      figures: earlier + [other, selected] + below[1..],
      cursor: @cursor + 1,
    }
    'K' | 'J' => self
    else => {
      revised = revisions.revised(selected, revision_for(key)) else selected
      Listing { ..self, figures: earlier + [revised] + below }
    }
  }
}

fn revision_for(key: Char) -> revisions.Revision {
  match key {
    '+' | '=' => :longer
    '-' => :shorter
    'w' => :other_dancers
    'm' => :mirrored
    ']' => :further
    '[' => :less_far
    'n' => :with_next
    else => panic("that key doesn't adjust a figure")
  }
}

const editing_keys: List<Char> = "jkJK\x7f+=-wm[]nNsbcahdxlyrpoetiz".char_list()

// Presses the keys, and checks the dance after each against a plain list. Then it names the dance
// and saves it.
fn expect_edits(take opened: List<Figure>, keys: [Char]) {
  var rig = Rig(Dance { figures: opened }), model = Listing { figures: opened, cursor: 0 }
  for key in keys {
    _ = rig.press("{key}")
    model = model.after(key)
    expect Listing { figures: rig.app.dance().figures, cursor: rig.app.cursor() } == model
  }

  _ = rig.press("TReel\rS")
  expect dance_in("dance.txt") == Dance { title: "Reel", figures: model.figures }
}

// This has a warning of every kind, and doesn't progress.
fn troubled() -> List<Figure> {
  [
    figure(3, :swing(:partners)),
    figure(20, :star(:right, 4)),
    figure(8, :allemande(:ones, :right, 2)),
    figure(4, :balance_ring),
  ]
}

test "every editing key works on every figure of a dance that's full of warnings" {
  found = warnings.find(walkthrough.walk(troubled()))
  expect warnings.Topic.all.all(topic => found.any(warning => warning.topic == topic))
  expect_edits(troubled(), List.filled(each(0..=4), 'j') + [each(editing_keys)])
}

test "the keys edit any dance as they would a plain list" (opened: List<Figure>, choices: Choices) {
  expect_edits(opened, choices.map(choice => editing_keys[choice % editing_keys.size]))
}

test "undo, redo and a new title work on a dance that's full of warnings" {
  var rig = Rig(Dance { figures: troubled() })
  _ = rig.press("j{delete}u")
  expect rig.app.dance().figures == troubled()
  _ = rig.press("UTKnot\r\x13")
  expect dance_in("dance.txt") == Dance { title: "Knot", figures: troubled()[1..] }
}

test "a screen of any size can be drawn" (columns: u8, rows: u8) {
  var rig = Rig(Dance { figures: repertoire.baby_rose() }, (Int(columns), Int(rows)))
  for typed in ["", "jjjh", "C.", "v", "\x1b", "?", "\x1b", "q"] { _ = rig.press(typed) }
}

test "a swing with the next that nobody danced doesn't spoil a progression" {
  var rig = Rig(Dance {})
  screen = rig.press("NbsswnsG")
  expect left_side(screen).contains("? Progresses, but with 1 figure out of reach and not danced.")
  expect left_side(screen).contains(
    "Beat 17 (A2:1): Lark 1 can't reach Robin 1 across the set; Lark 4 can't reach Robin 4 across"
  )

  // Couple 1 swings with couple 2, and couple 3 with couple 4.
  posts = scene.dancers(4).map(dancer => scene.find(dancer, rig.app.walked(), 4, rig.app.now).post)
  expect posts.map(post => post.upper_row()) == [0, 0, 0, 0, 2, 2, 2, 2]

  with_next = left_side(rig.press("n"))
  expect with_next.contains("Next neighbors swing")
  expect with_next.contains("Doesn't progress: everyone ends two places along.")
}

test "a swing with the next that nobody danced doesn't make a progression" {
  expect left_side(screen_after("NFc--pswnc[[----"))
    .contains("Doesn't progress: everyone ends no further along; everyone ends on the wrong side.")
}

test "a couple that's out has one dancer in each line when a round lines up" {
  var rig = Rig(Dance { figures: repertoire.changing_neighbors_after(26) })
  expect rig.app.dance().figures.map(shown => shown.beats) == [24, 2, 8, 30]
  for (typed, round, couple) in [("Cg", 1, 5), (".", 2, 2)] {
    screen = rig.press(typed)
    expect screen.contains("Round {round}/10, lined up") and screen.contains("✓ Progresses:")
    expect screen.contains("3 warnings")

    // Couple 1 is dancing, so its columns are those of the lines.
    expect columns_of(screen, couple) == columns_of(screen, 1)
    expect screen.lines().any(line => line.contains("│out") and line.contains("L{couple}"))
  }
}

// The columns in which a couple's two dancers are drawn, from left to right.
fn columns_of(screen: Str, couple: Int) -> List<Int> {
  dancers_on(screen)
    .filter(drawn => drawn.name.ends_with("{couple}"))
    .map(drawn => drawn.column)
    .sorted()
}

test "after a swing on the diagonal the ones face down and the twos up, and on a side, across" {
  (typed, labels) = each(
    ("Ndwwww]dww]swwwwG", ["L1↓", "R1↓"]),
    ("Ndwwww]dww]swwwwwG", ["L2↑", "R2↑"]),
    ("NFswwwwG", ["L1←", "R1←"]),
  )
  screen = screen_after(typed)
  expect labels.all(label => screen.contains(label))
}

test "two larks who swing on the diagonal end facing across" {
  screen = screen_after("NswwG")
  expect screen.contains("Larks swing") and screen.contains("L1←") and screen.contains("L2→")
}

test "two robins who swing face down and up if they're straight across, and otherwise across" {
  (typed, labels) = each(
    ("Fdwwww]swwwG", ["R1↓", "R2↑"]),
    ("dwwww]swwwG", ["R1←", "R2←"]),
    ("swwwG", ["R1→", "R2←"]),
  )
  screen = screen_after(typed)
  expect screen.contains("Robins swing") and labels.all(label => screen.contains(label))
}
