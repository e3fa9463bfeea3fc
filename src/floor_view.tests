import system { FakeDisk }
import ./dance { Dance }
import ./formation { LineUp }
import ./repertoire
import ./rig { Rig, dancers_on, floor_of, names_on, screen_after }
import ./routes { ShortDance }

with Fs, Disk, FileInfo, FileControl = FakeDisk.new()

test "the floor starts in duple improper, and shows where a new figure leaves the dancers" {
  var rig = Rig(Dance {})
  expect floor_of(rig.screen()) == "R1↓ L1↓ L2↑ R2↑ R3↓ L3↓ L4↑ R4↑"
  _ = rig.press("p")
  expect floor_of(rig.wait(3)) == "L2↑ R2↑ R1↓ L1↓ L4↑ R4↑ R3↓ L3↓"
  expect rig.app.transport is :stopped
}

test "F goes round the formations, which the top row names and the floor shows" {
  var rig = Rig(Dance {})
  formations = [
    ("Becket", "L2→ R1← R2→ L1← L4→ R3← R4→ L3←"),
    ("Counterclockwise Becket", "L1→ R2← R1→ L2← L3→ R4← R3→ L4←"),
    ("Duple improper", "R1↓ L1↓ L2↑ R2↑ R3↓ L3↓ L4↑ R4↑"),
  ]
  for (name, floor) in formations {
    screen = rig.press("F")
    expect screen.lines()[1].contains("Take hands four: {name} ") and floor_of(screen) == floor
  }
}

test "the screen draws each dancer where the floor has them, in any round" (
  opened: ShortDance,
  round: u8,
) {
  line_up = each(LineUp.all)
  var rig = Rig(Dance { line_up, figures: routes.completed(opened, line_up) }, (120, 50))
  _ = rig.press("C".repeat(round % 3) + "G" + ".".repeat(round / 3 % 8))
  (walked, couples) = (rig.app.walked(), rig.app.couples)
  dancing = scene.dancers(couples)
    .map(dancer => (dancer, scene.find(dancer, walked, couples, rig.app.now)))
    .filter(seen => not seen.1.post.is_out(couples))
    .sorted_by(seen => (seen.1.pose.at.y, seen.1.pose.at.x))
    .map(seen => "{seen.0.name()[..1]}{seen.0.couple}")
  expect names_on(rig.screen()).filter(label => dancing.has(label)) == dancing
}

test "a couple that's out has one dancer in each line when a round lines up" {
  var rig = Rig(Dance { figures: repertoire.changing_neighbors_after(26) })
  expect rig.app.dance().figures.map(shown => shown.beats) == [24, 2, 8, 30]
  for (typed, round, couple) in [("Cg", 1, 5), (".", 2, 2)] {
    screen = rig.press(typed)
    expect screen.contains("Round {round}/10, lined up") and screen.contains("✓ Progresses:")
    expect screen.contains("3 warnings")

    // Couple 1 is dancing, so its columns are those of the lines.
    expect columns_of(screen, couple) == columns_of(screen, 1)
    expect screen.lines().any(line => line.contains("│out") and line.contains("L{couple}"))
  }
}

// The columns in which a couple's two dancers are drawn, from left to right.
fn columns_of(screen: Str, couple: Int) -> List<Int> {
  dancers_on(screen)
    .filter(drawn => drawn.name.ends_with("{couple}"))
    .map(drawn => drawn.column)
    .sorted()
}

test "after a swing on the diagonal the ones face down and the twos up, and on a side, across" {
  (typed, labels) = each(
    ("Ndwwww]dww]swwwwG", ["L1↓", "R1↓"]),
    ("Ndwwww]dww]swwwwwG", ["L2↑", "R2↑"]),
    ("NFswwwwG", ["L1←", "R1←"]),
  )
  screen = screen_after(typed)
  expect labels.all(label => screen.contains(label))
}

test "two larks who swing on the diagonal end facing across" {
  screen = screen_after("NswwG")
  expect screen.contains("Larks swing") and screen.contains("L1←") and screen.contains("L2→")
}

test "two robins who swing face down and up if they're straight across, and otherwise across" {
  (typed, labels) = each(
    ("Fdwwww]swwwG", ["R1↓", "R2↑"]),
    ("dwwww]swwwG", ["R1←", "R2←"]),
    ("swwwG", ["R1→", "R2←"]),
  )
  screen = screen_after(typed)
  expect screen.contains("Robins swing") and labels.all(label => screen.contains(label))
}
