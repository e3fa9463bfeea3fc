import ./figures { Figure }
import ./playhead
import ./repertoire { figure, with_next }
import ./walkthrough

// Plays every round, and returns where everyone is at the end.
fn play_checked(dance: [Figure], couples: Couples) -> List<Point> {
  walked = walkthrough.walk(dance)
  var now = Playhead {}
  var places = dancers(couples).map(dancer => find(dancer, walked, couples, now).pose.at)
  while now.next_tick(walked, couples) is some(next) {
    now = next
    for index, dancer in dancers(couples) {
      at = find(dancer, walked, couples, now).pose.at
      expect at.to(places[index]).length() < 0.5
      expect places[..index].all(other => at.to(other).length() > 0.4)
      places[index] = at
    }
  }

  places
}

fn expect_everyone_home(dance: [Figure], couples: Couples) {
  for index, at in play_checked(dance, couples) {
    // Couple 1 starts with the lark in the right line, couple 2 with the robin, and so on.
    improper = Point { x: [1.0, -1.0, -1.0, 1.0][index % 4], y: F64(index / 2 * 2) }

    // An odd couple begins partway through its wait, so it may be on either side.
    start = find(dancers(couples)[index], walkthrough.walk(dance), couples, Playhead {})
    home = if start.post.is_out(couples) { start.pose.at } else { improper }
    expect at.to(home).length() < 0.000001
  }
}

test "through every round of a well-known dance, nobody jumps or collides, and all come home" {
  expect_everyone_home(repertoire.all()[each(0..4)], each(4, 5, 6))
}

test "a couple comes back in on whichever side the next neighbors need them" {
  to_next: List<Figure> = each(
    [figure(8, :circle(:left, 2))],
    [figure(8, :swing(:neighbors)), figure(8, :allemande(:ones, :right, 1))],
  )
  dance = [figure(24, :pause)] + to_next + [with_next(16, :swing(:ones)), figure(16, :swing(:twos))]
  expect walkthrough.walk(dance).end.has_progressed()
  expect_everyone_home(dance, each(4, 5))
}

test "couple 2 waits out the second round at the top, crosses over, and comes in as ones" {
  walked = walkthrough.walk(repertoire.baby_rose())
  lark = Dancer { couple: 2, role: :lark }
  early = find(lark, walked, 4, Playhead { round: 1, tick: 8 })
  late = find(lark, walked, 4, Playhead { round: 1, tick: 500 })
  expect early.post.is_out(4) and early.pose.at == Point { x: -1.0, y: 0.0 }
  expect late.post.is_out(4) and late.pose.at == Point { x: 1.0, y: 0.0 }
  expect find(lark, walked, 4, Playhead { round: 2 }).post == Post { row: 0, is_one: true }
}

test "a dance that doesn't progress ends after one round, where the dancers really are" {
  places = play_checked([figure(8, :circle(:left, 1))], 4)
  expect places[0].to(Point { x: 1.0, y: 2.0 }).length() < 0.000001
}
