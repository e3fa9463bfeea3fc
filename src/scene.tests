import ./figures { Figure, Hand }
import ./formation { Formation, LineUp }
import ./playhead
import ./repertoire { figure, with_next }
import ./routes { ShortDance }
import ./walkthrough

// Plays this many rounds, and returns where everyone is at the end. Nobody may collide, or go as
// far as `jump` in one tick.
fn play_rounds(
  walked: Walkthrough,
  couples: Couples,
  rounds: Size,
  jump: fn(Dancer, Playhead) -> F64,
) -> List<Point> {
  var now = Playhead {}
  var places = dancers(couples).map(dancer => find(dancer, walked, couples, now).pose.at)
  while now.next_tick(walked, couples) is some(next) and next.round < rounds {
    now = next
    for index, dancer in dancers(couples) {
      at = find(dancer, walked, couples, now).pose.at
      expect at.to(places[index]).length() < jump(dancer, now)
      expect places[..index].all(other => at.to(other).length() > 0.4)
      places[index] = at
    }
  }

  places
}

// Plays every round of a dance that has no figure crammed into too few beats.
fn play_checked(dance: [Figure], couples: Couples, line_up: LineUp = :improper) -> List<Point> {
  walked = walkthrough.walk(dance, line_up)
  play_rounds(walked, couples, playhead.rounds(walked, couples), (_, _) => 0.5)
}

fn expect_everyone_home(dance: [Figure], couples: Couples, line_up: LineUp = :improper) {
  for index, at in play_checked(dance, couples, line_up) {
    // In duple improper, couple 1 starts with the lark in the right line, couple 2 with the robin,
    // and so on.
    improper = Point { x: [1.0, -1.0, -1.0, 1.0][index % 4], y: F64(index / 2 * 2) }

    // An odd couple begins partway through its wait, so it may be on either side.
    start = find(dancers(couples)[index], walkthrough.walk(dance, line_up), couples, Playhead {})
    home = if line_up is :improper and not start.post.is_out(couples) {
      improper
    } else {
      start.pose.at
    }

    expect at.to(home).length() < 0.000001
  }
}

test "through every round of a well-known dance, nobody jumps or collides, and all come home" {
  (line_up, dance) = each(repertoire.well_known())
  expect_everyone_home(dance, each(4, 5, 6), line_up)
}

test "a couple comes back in on whichever side the next neighbors need them" {
  to_next: List<Figure> = each(
    [figure(8, :circle(:left, 2))],
    [figure(8, :swing(:neighbors)), figure(8, :allemande(:ones, :right, 1))],
  )
  dance = [figure(24, :pause)] + to_next + [with_next(16, :swing(:ones)), figure(16, :swing(:twos))]
  expect walkthrough.walk(dance).end.has_progressed()
  expect_everyone_home(dance, each(4, 5))
}

test "couple 2 waits out the second round at the top, crosses over, and comes in as ones" {
  walked = walkthrough.walk(repertoire.baby_rose())
  lark = Dancer { couple: 2, role: :lark }
  early = find(lark, walked, 4, Playhead { round: 1, tick: 8 })
  late = find(lark, walked, 4, Playhead { round: 1, tick: 500 })
  expect early.post.is_out(4) and early.pose.at == Point { x: -1.0, y: 0.0 }
  expect late.post.is_out(4) and late.pose.at == Point { x: 1.0, y: 0.0 }
  expect late.pose.facing == Point { x: 0.0, y: 1.0 }
  expect find(lark, walked, 4, Playhead { round: 2 }).post == Post { row: 0, is_one: true }
}

// Lists the rows from the band down, as the left line's dancer and then the right's.
fn rows_at(walked: Walkthrough, couples: Couples, round: Size, beat: Size) -> Text {
  now = Playhead { round, tick: beat * playhead.ticks_per_beat }
  var rows = List.filled(couples, ["--", "--"].map(blank => Text(blank)))
  for dancer in dancers(couples) {
    at = find(dancer, walked, couples, now).pose.at
    for row in 0..couples {
      for line in 0..2 {
        if at == (Point { x: F64(2 * line - 1), y: F64(2 * row) }) {
          rows[row][line] = "{dancer.name()[..1]}{dancer.couple}"
        }
      }
    }
  }

  rows.map(row => row.join(" ")).join(", ")
}

// Every round has to line up with a dancer in each line of every row, just where the round before
// left them.
fn expect_lined_up(walked: Walkthrough, couples: Couples) {
  for round in 0..playhead.rounds(walked, couples) {
    rows = rows_at(walked, couples, round, 0)
    expect not rows.contains("--")
    expect round == 0 or rows == rows_at(walked, couples, round - 1, walked.beats)
  }
}

test "on whichever beat the neighbors change, each round lines up with nobody between the lines" {
  dance = repertoire.changing_neighbors_after(each(3..56))
  expect_lined_up(walkthrough.walk(dance), each(4, 5, 6))
}

test "any dance lines up with nobody between the lines, however long it goes on with the next" (
  opening: ShortDance,
  couples: Couples,
) {
  line_up = each(LineUp.all)
  dance = each(copy opening, routes.completed(opening, line_up))
  for beats in 1..=64 by 7 {
    expect_lined_up(walkthrough.walk(dance + [with_next(beats, :pause)], line_up), couples)
  }
}

test "a couple whose wait is half over near a line-up crosses with no jump, and all come home" {
  expect_everyone_home(repertoire.changing_neighbors_after(each(24..=32)), 5)
}

test "a Becket dance lines up with the couples on the sides, and an odd one across the end" {
  expect rows_at(walkthrough.walk([], :becket), 4, 0, 0) == "L2 R1, R2 L1, L4 R3, R4 L3"
  expect rows_at(walkthrough.walk([], :counterclockwise), 5, 0, 0)
    == "L1 R2, R1 L2, L3 R4, R3 L4, L5 R5"
}

fn butter_rows(couples: Couples, round: Size, beat: Size) -> Text {
  rows_at(walkthrough.walk(repertoire.butter(), :becket), couples, round, beat)
}

test butter_rows {
  4, 0, 0  => "L2 R1, R2 L1, L4 R3, R4 L3"
  4, 0, 2  => "R2 L2, L4 R1, R4 L1, L3 R3"
  4, 1, 0  => "R2 L2, L4 R1, R4 L1, L3 R3"
  4, 1, 2  => "L4 R2, R4 L2, L3 R1, R3 L1"
  4, 7, 64 => "L2 R1, R2 L1, L4 R3, R4 L3"
  5, 0, 0  => "L2 R1, R2 L1, L4 R3, R4 L3, L5 R5"
  5, 0, 2  => "R2 L2, L4 R1, R4 L1, L5 R3, R5 L3"
}

test "through every round of a dance with a slide, nobody jumps or collides, and all come home" {
  (line_up, dance) = repertoire.with_slides()[each(0..4)]
  couples: Couples = each(4, 5, 6)
  walked = walkthrough.walk(dance, line_up)
  expect play_checked(dance, couples, line_up)
    == dancers(couples).map(dancer => find(dancer, walked, couples, Playhead {}).pose.at)
}

test "in every round, a slide takes each couple one place together, at an even pace" {
  (line_up, way): (LineUp, Hand) = each((:becket, :left), (:counterclockwise, :right))
  (beats, couples): (figures.Beats, Couples) = (each(1, 2, 4), each(4, 5, 6))
  dance = [figure(beats, :slide(way))]
  _ = play_checked(dance, couples, line_up)

  walked = walkthrough.walk(dance, line_up)
  ticks = playhead.last_tick(walked)
  for round in 0..2 * couples {
    for dancer in dancers(couples) {
      for tick in 1..=ticks {
        before = find(dancer, walked, couples, Playhead { round, tick: tick - 1 }).pose
        at = find(dancer, walked, couples, Playhead { round, tick }).pose.at
        beside = find(dancer.partner(), walked, couples, Playhead { round, tick }).pose.at
        expect before.at.to(at).length() == 2.0 / F64(ticks) and at.to(beside).length() <= 2.0

        // They set off to their own left or right.
        side = before.facing.turned(if way is :right { 0.25 } else { -0.25 })
        expect side.x * before.at.to(at).x + side.y * before.at.to(at).y > 0.0
      }
    }
  }
}

test "a couple that has slid out stands still across the end, facing the others" {
  walked = walkthrough.walk(repertoire.butter(), :becket)
  (dancer, at, ahead): (Dancer, Point, F64) = each(
    (Dancer { couple: 2, role: :lark }, Point { x: 1.0, y: 0.0 }, 1.0),
    (Dancer { couple: 3, role: :lark }, Point { x: -1.0, y: 6.0 }, -1.0),
  )
  for tick in 17..=512 {
    seen = find(dancer, walked, 4, Playhead { tick })
    expect seen.post.is_out(4) and seen.pose == Pose { at, facing: Point { x: 0.0, y: ahead } }
  }
}

test "in a Becket dance that passes through, a waiting couple crosses over" {
  dance = repertoire.butter_passing_through()
  walked = walkthrough.walk(dance, :becket)
  expect rows_at(walked, 4, 0, 16).starts_with("L2 R2,")
  expect rows_at(walked, 4, 1, 0) == "R2 L2, L4 R1, R4 L1, L3 R3"
  _ = play_checked(dance, each(4, 5, 6), :becket)
}

// The hall as a plain grid, with the left and the right dancer of each row. It knows nothing of
// posts, circuits or legs.
data Grid { rows: List<[Dancer; 2]>, ones: List<Int>, first_paired: Int }

fn Grid.new(couples: Couples) -> Grid {
  rows = List.filled_by(couples, row => {
    (lark, robin) =
      (Dancer { couple: row + 1, role: :lark }, Dancer { couple: row + 1, role: :robin })
    if row % 2 == 0 { [robin, lark] } else { [lark, robin] }
  })

  Grid { rows, ones: [1, 3, 5], first_paired: 0 }
}

fn Grid.is_out(self, row: Int) -> Bool {
  row < @first_paired or (row == @rows.size - 1 and (row - @first_paired) % 2 == 0)
}

// Every hands four takes up this formation.
fn Grid.arrange(edit self, formation: Formation) {
  for upper in @first_paired..@rows.size - 1 by 2 {
    four = [@rows[upper][0], @rows[upper][1], @rows[upper + 1][0], @rows[upper + 1][1]]
    for dancer in four {
      corner = formation.corner(Part.of(dancer.role, @ones.has(dancer.couple)))
      @rows[upper + Int(corner.row)][Int(corner.line)] = dancer
    }
  }
}

// Everyone moves one place round the whole set, which for a slide left is clockwise. Those who are
// out stand with the robin on the right, facing the others.
fn Grid.slide(edit self, way: Hand) {
  last = @rows.size - 1
  for row in [0, last] {
    if @is_out(row) and (@rows[row][0].role is :robin) != (row == 0) { @rows[row].swap(0, 1) }
  }

  @take_new_hands_four()
  (down, up) = if way is :left { (1, 0) } else { (0, 1) }
  before = copy @rows
  for row in 0..=last {
    @rows[row][down] = if row == 0 { before[0][up] } else { before[row - 1][down] }
    @rows[row][up] = if row == last { before[last][down] } else { before[row + 1][up] }
  }
}

// Whoever was out comes in going the other way.
fn Grid.take_new_hands_four(edit self) {
  for row in 0..@rows.size {
    if not @is_out(row) { continue }
    couple = @rows[row][0].couple
    if row == 0 { @ones.push(couple) } else { @ones.retain(one => one != couple) }
  }

  @first_paired = 1 - @first_paired
}

fn Grid.expect_on_floor(self, walked: Walkthrough, couples: Couples, now: Playhead) {
  for row, pair in @rows {
    for line, dancer in pair {
      seen = find(dancer, walked, couples, now)
      expect seen.post.is_out(couples) == @is_out(row)
        and seen.post.is_one == @ones.has(dancer.couple)
      if @is_out(row) {
        expect (seen.pose.at.y - F64(2 * row)).abs() < 0.5
      } else {
        expect seen.pose.at == Point { x: F64(2 * line - 1), y: F64(2 * row) }
      }
    }
  }
}

test "after each figure of every round, the floor agrees with a plain grid" (
  opening: ShortDance,
  couples: Couples,
) {
  line_up = each(LineUp.all)
  dance =
    each(copy opening, routes.completed(opening, line_up), routes.with_slide(opening, line_up))
  walked = walkthrough.walk(dance, line_up)
  var grid = Grid.new(couples)
  for round in 0..playhead.rounds(walked, couples) {
    grid.arrange(line_up.formation())
    grid.expect_on_floor(walked, couples, Playhead { round })
    for step in walked.steps {
      if step.figure.move is :slide(way) and step.is_danced() {
        grid.slide(way)
      } else {
        if step.during().has_moved_on and not step.before.has_moved_on {
          grid.take_new_hands_four()
        }

        grid.arrange(step.after().formation)
      }

      grid.expect_on_floor(walked, couples, Playhead {
        round,
        tick: step.end() * playhead.ticks_per_beat,
      })
    }

    if not walked.end.has_moved_on { grid.take_new_hands_four() }
  }
}

// A figure that's crammed into fewer than 8 beats is danced that much faster.
test "through two rounds of any dance, nobody jumps or collides" (
  opening: ShortDance,
  couples: Couples,
) {
  line_up = each(LineUp.all)
  dance = each(routes.completed(opening, line_up), routes.with_slide(opening, line_up))
  walked = walkthrough.walk(dance, line_up)
  _ = play_rounds(walked, couples, 2, (dancer, now) => {
    max(0.5, 32.0 / F64(dancer.leg(walked, couples, now).length))
  })
}

test "a dance that doesn't progress ends after one round, where the dancers really are" {
  places = play_checked([figure(8, :circle(:left, 1))], 4)
  expect places[0].to(Point { x: 1.0, y: 2.0 }).length() < 0.000001
}
