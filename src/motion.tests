import ./figures { Beats, Figure, Move }
import ./progression { Standing }
import ./routes

// The first step of a dance, for dancers who stand like this.
pub fn step_of(move: Move, formation: Formation, beats: Beats = 8) -> Step {
  Step {
    figure: Figure { move, beats },
    start: 0,
    before: Standing { line_up: :improper, formation, has_moved_on: false },
  }
}

fn is_near(a: Point, b: Point) -> Bool { a.to(b).length() < 0.000001 }

test "every path starts where the dancer stood, and ends where the verdict puts them" {
  for formation in routes.formations {
    for move in figures.all_moves() {
      step = step_of(move, formation)
      for part in Part.all {
        expect is_near(pose(step, part, 0.0).at, place(formation.corner(part)))
        expect is_near(pose(step, part, 1.0).at, place(step.after().formation.corner(part)))
      }
    }
  }
}

test "a swing of any length ends where the verdict puts the dancers" {
  (who, beats): (Who, Beats) = (each(Who.all), each(1..=64))
  for formation in routes.formations {
    step = step_of(:swing(who), formation, beats)
    for part in Part.all {
      expect is_near(pose(step, part, 1.0).at, place(step.after().formation.corner(part)))
    }
  }
}

test "wherever a lark and a robin swing, they end facing one way, with the robin on the right" {
  who: Who = each(:neighbors, :partners, :ones, :twos)
  step = step_of(:swing(who), each(routes.formations))
  if not step.is_danced() { return }
  for part in [Part.lark_one, :lark_two] {
    other = part.paired_with(who) else continue
    (lark, robin) = (pose(step, part, 1.0), pose(step, other, 1.0))
    (right, beside) = (lark.facing.turned(0.25), lark.at.to(robin.at))
    expect is_near(lark.facing, robin.facing) and right.x * beside.x + right.y * beside.y > 1.0

    // That's across if they're on a side, and otherwise down for the ones and up for the twos.
    is_on_a_side = lark.at.x * robin.at.x > 0.0
    ahead = Point { x: 0.0, y: if who is :ones { 1.0 } else { -1.0 } }
    expect is_near(lark.facing, if is_on_a_side { Point { x: -lark.at.x, y: 0.0 } } else { ahead })
  }
}

test "nobody jumps, collides or strays into another hands four" {
  formation = each(routes.formations)
  for move in figures.all_moves() {
    step = step_of(move, formation)
    var previous = Part.all.map(part => pose(step, part, 0.0).at)
    for frame in 1..=64 {
      places = Part.all.map(part => pose(step, part, F64(frame) / 64.0).at)
      for index, at in places {
        expect at.to(previous[index]).length() < 0.5 and at.y.abs() < 1.7
        expect places[..index].all(other => at.to(other).length() > 0.4)
      }

      previous = places
    }
  }
}

test "robins pass right shoulders in the middle, in a chain and in a hey" {
  (move, done): (Move, F64) = each((:chain(:robin), 0.25), (:hey(:robin, :full), 0.125))
  step = step_of(move, Formation.improper().after(:swing(:neighbors)))

  // Robin one crosses from the left line, so her right is down the hall.
  expect pose(step, :robin_one, done).at.y < pose(step, :robin_two, done).at.y
}
