import system { FakeDisk }
import ./dance { Dance }
import ./figures { Figure }
import ./repertoire { figure }
import ./revisions
import ./rig { Rig, baby_rose, dance_in, delete, left, right, screen_after, words_of }
import ./walkthrough
import ./warnings

with Fs, Disk, FileInfo, FileControl = FakeDisk.new()

test "a key inserts its figure" {
  expect words_of(screen_after("bs")).contains("Neighbors swing 12 ··▄▄▄▄▄▄")
}

test "Butter is entered by keys, and saved and opened as a Becket dance" {
  var rig = Rig(Dance {})
  screen = rig.press("Fic--slhybws")
  expect rig.app.dance() == Dance { line_up: :becket, figures: repertoire.butter() }
  expect screen.contains("✓ Progresses:") and screen.contains("No warnings")

  _ = rig.press("S")
  expect Fs.files["dance.txt"].starts_with("Untitled\nBecket contra\n\nA1   (2) Slide left\n")
  var reopened = Rig(Dance {})
  expect reopened.app.dance() == rig.app.dance()
  expect reopened.press("F").contains("unsaved") and not reopened.press("u").contains("unsaved")
}

test "keys adjust the selected figure" {
  expect words_of(screen_after("acKjwwm[++nuu")).contains("Larks allemande left once 9 ····▄▄▄▄")
}

test "a key that changes nothing says so, until the next key" {
  expect screen_after("sm").contains("Neighbors swing can't change that way.")
  expect not screen_after("sm+").contains("can't change")
}

test "m swaps a slide's side, and n doesn't change it" {
  expect words_of(screen_after("im")).contains("Slide right 2 ")
  expect screen_after("in").contains("Slide left can't change that way.")
}

// Every key of the main screen but q, with Esc to leave the pages and dialogs.
const all_keys: List<Text> = "sbcahdxlyrpoetiz+-wm[]njkJKgGuUFNT\x7f \r\t,.fCv?SA\x1b".char_list()
    .map(char => "{char}")
  + [left, right]

type Choices = List<u8> where it.size <= 60

test "whatever has been pressed, a figure can be inserted and the dance saved" (choices: Choices) {
  var rig = baby_rose(), open_card = "dance.txt"
  for choice in choices {
    _ = rig.press(all_keys[choice % all_keys.size])
    if rig.app.notice.strip_prefix("Saved the calling card in ") is some(told) {
      open_card = told.trim_suffix(".")
    }

    if choice >= 192 { _ = rig.wait(1) }

    // The floor shows the figure that's selected.
    expect (rig.app.now.step_index(rig.app.walked()) else -1) + 1 == rig.app.cursor()
  }

  _ = rig.press("\x1b")
  count = rig.app.dance().figures.size
  if rig.press("hS").contains("That card holds another dance") {
    expect choices.any(choice => all_keys[choice % all_keys.size] == "N")
    _ = rig.press("R")
  }

  expect rig.app.dance().figures.size == count + 1
  expect dance_in(open_card) == rig.app.dance()
}

// The figures and the cursor, as the page of help says that the keys change them.
data Listing { figures: List<Figure>, cursor: Int }

fn Listing.after(self, key: Char) -> Listing {
  (above, below) = (@figures[..@cursor], @figures[@cursor..])
  if Kind.all.first_where(kind => kind.key == key) is some(kind) {
    return Listing {
      figures: above + [kind.figure_after(above.last())] + below,
      cursor: @cursor + 1,
    }
  }

  if key == 'j' {
    return Listing { ..self, cursor: min(@cursor + 1, @figures.size) }
  }

  if key == 'N' { return Listing { figures: [], cursor: 0 } }
  selected = above.last() else return self
  earlier = above[..above.size - 1]
  match key {
    'k' => Listing { ..self, cursor: @cursor - 1 }
    '\x7f' => Listing { figures: earlier + below, cursor: @cursor - 1 }
    'K' if earlier.last() is some(other) => Listing {
      figures: earlier[..earlier.size - 1] + [selected, other] + below,
      cursor: @cursor - 1,
    }
    'J' if below.first() is some(other) => Listing {
      figures: earlier + [other, selected] + below[1..],
      cursor: @cursor + 1,
    }
    'K' | 'J' => self
    else => {
      revised = revisions.revised(selected, revision_for(key)) else selected
      Listing { ..self, figures: earlier + [revised] + below }
    }
  }
}

fn revision_for(key: Char) -> revisions.Revision {
  match key {
    '+' | '=' => :longer
    '-' => :shorter
    'w' => :other_dancers
    'm' => :mirrored
    ']' => :further
    '[' => :less_far
    'n' => :with_next
    else => panic("that key doesn't adjust a figure")
  }
}

const editing_keys: List<Char> = "jkJK\x7f+=-wm[]nNsbcahdxlyrpoetiz".char_list()

// Presses the keys, and checks the dance after each against a plain list. Then it names the dance
// and saves it.
fn expect_edits(take opened: List<Figure>, keys: [Char]) {
  var rig = Rig(Dance { figures: opened }), model = Listing { figures: opened, cursor: 0 }
  for key in keys {
    _ = rig.press("{key}")
    model = model.after(key)
    expect Listing { figures: rig.app.dance().figures, cursor: rig.app.cursor() } == model
  }

  _ = rig.press("TReel\rS")
  expect dance_in("dance.txt") == Dance { title: "Reel", figures: model.figures }
}

// This has a warning of every kind, and doesn't progress.
fn troubled() -> List<Figure> {
  [
    figure(3, :swing(:partners)),
    figure(20, :star(:right, 4)),
    figure(8, :allemande(:ones, :right, 2)),
    figure(4, :balance_ring),
  ]
}

test "every editing key works on every figure of a dance that's full of warnings" {
  found = warnings.find(walkthrough.walk(troubled()))
  expect warnings.Topic.all.all(topic => found.any(warning => warning.topic == topic))
  expect_edits(troubled(), List.filled(each(0..=4), 'j') + [each(editing_keys)])
}

test "the keys edit any dance as they would a plain list" (opened: List<Figure>, choices: Choices) {
  expect_edits(opened, choices.map(choice => editing_keys[choice % editing_keys.size]))
}

test "undo, redo and a new title work on a dance that's full of warnings" {
  var rig = Rig(Dance { figures: troubled() })
  _ = rig.press("j{delete}u")
  expect rig.app.dance().figures == troubled()
  _ = rig.press("UTKnot\r\x13")
  expect dance_in("dance.txt") == Dance { title: "Knot", figures: troubled()[1..] }
}
