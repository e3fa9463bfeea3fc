import ./figures { Figure, Move }
import ./formation { LineUp }
import ./hall
import ./playhead { Playhead, last_tick, ticks_per_beat }
import ./point { Point }
import ./repertoire { figure, with_next }
import ./routes
import ./scene
import ./walkthrough

fn texts(dance: [Figure], topic: Topic, line_up: LineUp = :improper) -> List<Text> {
  find(walkthrough.walk(dance, line_up))
    .filter(warning => warning.topic == topic)
    .map(warning => warning.text())
}

test "well-known dances get no warnings" {
  (line_up, dance) = each(repertoire.well_known())
  expect find(walkthrough.walk(dance, line_up)) == []
}

test "a Becket dance can progress by passing through, with no warnings" {
  expect find(walkthrough.walk(repertoire.butter_passing_through(), :becket)) == []
}

test "a dance can progress by a slide, in any formation and on any beat, with no warnings" {
  (line_up, dance) = repertoire.with_slides()[each(0..4)]
  walked = walkthrough.walk(dance, line_up)
  expect walked.verdict().starts_with("Progresses:") and find(walked) == []
}

// The verdict, and then every warning.
fn remarks(dance: [Figure], line_up: LineUp) -> List<Text> {
  walked = walkthrough.walk(dance, line_up)
  [walked.verdict()] + find(walked).map(warning => warning.text())
}

test "a slide the wrong way moves nobody, and its warning says which way to go" {
  expect remarks(repertoire.butter(), :counterclockwise) == [
    "Doesn't progress: everyone ends where they began.",
    "Beat 1 (A1:1): Lark 1, Robin 1, Lark 2 and Robin 2 can't slide, since it would take the ones up the hall. Have them slide right instead. Nobody moves.",
  ]
}

test "a slide needs partners side by side, with the robin on the right" {
  reason = "Lark 1, Robin 1, Lark 2 and Robin 2 can't slide, since the partners aren't side by side"
  expect texts(repertoire.butter(), :reach)[0].starts_with("Beat 1 (A1:1): {reason}")
  expect remarks([figure(4, :twirl), figure(2, :slide(:left))], :becket) is [verdict, warning, _]
    and verdict == "Doesn't progress: Lark 1 and Lark 2 end one place back."
    and warning.starts_with("Beat 5 (A1:5): {reason}")
}

test "a round changes neighbors only once" {
  slide = figure(2, :slide(:left))
  expect remarks(repertoire.butter()[..7] + [figure(10, :swing(:partners)), slide], :becket) == [
    "Progresses, but with 1 figure out of reach and not danced.",
    "Beat 63 (B2:15): Lark 1, Robin 1, Lark 4 and Robin 4 can't slide, since the neighbors have already changed in this round. Nobody moves.",
  ]
  expect texts([slide] + repertoire.butter_passing_through()[..3], :reach, :becket) is [warning]
    and warning.starts_with(
      "Beat 11 (A1:11): Lark 1, Robin 1, Lark 4 and Robin 4 have already passed the next"
    )
}

test "after a slide, the next are the same couple as the neighbors" {
  var dance = repertoire.butter()
  dance[2] = with_next(8, :swing(:neighbors))
  expect remarks(dance, :becket) == remarks(repertoire.butter(), :becket)
}

test "in Becket too, a hand can be busy into the next round, unless a slide comes between" {
  (slide, turn) = (figure(2, :slide(:left)), figure(8, :allemande(:larks, :right, 2)))
  (pause, swing) = (figure(46, :pause), figure(8, :swing(:partners)))
  expect texts([turn, slide, pause, swing], :hands, :becket) == [
    "Beat 1 (A1:1): As the dance repeats, Lark 1's right hand is busy with Robin 1; Lark 4's right hand is busy with Robin 4.",
  ]
  expect texts([turn, pause, swing, slide], :hands, :becket) == []
  expect texts([slide, turn, pause, swing], :hands, :becket) == []
}

test "a warning about reach names the beat and the dancers" {
  expect texts([figure(20, :pause), figure(8, :swing(:partners))], :reach) == [
    "Beat 21 (A2:5): Lark 1 can't reach Robin 1 across the set; Lark 2 can't reach Robin 2 across the set. Nobody moves.",
  ]
  expect texts([figure(8, :chain(:robin))], :reach) == [
    "Beat 1 (A1:1): Robin 1 is out of reach on Lark 2's left; Robin 2 is out of reach on Lark 1's left. Nobody moves.",
  ]
  expect texts([figure(4, :allemande(:ones, :right, 1)), figure(4, :balance(:neighbors))], :reach)
    == [
      "Beat 5 (A1:5): Lark 1 can't reach Robin 2 on the diagonal; Robin 1 can't reach Lark 2 on the diagonal. Nobody moves.",
    ]
  expect texts([figure(8, :allemande(:larks, :left, 3)), with_next(8, :swing(:neighbors))], :reach)
    == [
      "Beat 9 (A1:9): Robin 1 and Robin 2 can't reach the next neighbors without first passing these ones. Nobody moves.",
    ]
}

test "in Becket, those who haven't passed their neighbors can't reach the next" {
  dance = [with_next(8, :do_si_do(:neighbors, 2))]
  expect texts(dance, :reach, :becket) == [
    "Beat 1 (A1:1): Robin 1 and Robin 2 can't reach the next neighbors without first passing these ones. Nobody moves.",
  ]
  expect texts(dance, :reach, :counterclockwise) is [warning]
    and warning.contains("Lark 1 and Lark 2 can't reach the next")
}

test "after moving on, a warning names the new neighbors" {
  expect texts([figure(2, :pass_through(:along)), with_next(8, :chain(:robin))], :reach)[0]
    .contains("Robin 1 is out of reach on Lark 4's left")
}

test "a swing with the next neighbors passes them, so only a figure without next can follow" {
  swung = [
    figure(8, :do_si_do(:neighbors, 3)),
    with_next(8, :do_si_do(:neighbors, 2)),
    with_next(4, :balance(:neighbors)),
    with_next(12, :swing(:neighbors)),
  ]
  expect texts(swung, :reach) == [] and texts(swung + [figure(8, :long_lines)], :reach) == []
  expect texts(swung + [with_next(8, :long_lines)], :reach) is [warning]
    and warning.starts_with("Beat 33 (B1:1): Lark 1, Robin 1, Lark 4 and Robin 4 have already")
}

test "a warning about a busy hand names the beat, the dancers and whom they hold" {
  expect texts([figure(8, :allemande(:neighbors, :right, 3)), figure(8, :chain(:robin))], :hands)
    == [
      "Beat 9 (A1:9): Robin 1's right hand is busy with Lark 2; Robin 2's right hand is busy with Lark 1.",
    ]
  expect texts([figure(8, :star(:left, 4)), figure(8, :allemande(:ones, :left, 2))], :hands) == [
    "Beat 9 (A1:9): Lark 1's left hand is busy in the star; Robin 1's left hand is busy in the star.",
  ]
}

test "a beat's pause frees a hand, and so does sitting a figure out" {
  between = each(figure(1, :pause), figure(8, :do_si_do(:larks, 2)), figure(8, :swing(:partners)))
  expect texts(
    [figure(8, :allemande(:neighbors, :right, 3)), between, figure(8, :chain(:robin))],
    :hands,
  ) == []
}

test "a hand can be busy with the neighbor who was just left behind" {
  turn = figure(8, :allemande(:neighbors, :right, 3))
  expect texts([turn, with_next(8, :allemande(:larks, :right, 2))], :hands) == [
    "Beat 9 (A1:9): Lark 1's right hand is busy with Robin 2; Lark 4's right hand is busy with Robin 3.",
  ]
  expect texts([turn, turn], :hands) == []
}

test "a hand can be busy from the end of one round into the next" {
  opening = figure(8, :allemande(:larks, :right, 2))
  expect texts([opening, figure(48, :pause), figure(8, :swing(:neighbors))], :hands) == [
    "Beat 1 (A1:1): As the dance repeats, Lark 1's right hand is busy with Robin 2; Lark 4's right hand is busy with Robin 3.",
  ]
  expect texts([opening, figure(47, :pause), figure(8, :swing(:neighbors))], :hands) == []
}

test "a hand that's already with the next neighbor may stay there into the next round" {
  turn = Move.allemande(:neighbors, :right, 2)
  dance = [figure(8, turn), figure(48, :pass_through(:along)), with_next(8, turn)]
  expect texts(dance, :hands) == []
}

test "awkward timing is explained" {
  expect texts(
    [figure(1, :long_lines), figure(4, :balance_ring), figure(20, :swing(:neighbors))],
    :timing,
  )
    == [
      "Beat 1 (A1:1): Long lines forward and back is rushed in 1 beat. It takes 8 beats.",
      "Beat 2 (A1:2): Balance the ring misses the strong beat, which is 1, 5, 9 or 13 of a phrase.",
      "Beat 6 (A1:6): Neighbors swing drags over 20 beats. It takes 8 to 16 beats.",
      "Beat 6 (A1:6): Neighbors swing runs 9 beats past the end of its phrase.",
      "Beat 26 (A2:10): The dance ends with 39 beats of the tune still to fill.",
    ]
  expect texts(repertoire.baby_rose() + [figure(1, :pause)], :timing)
    == ["Beat 65 (past the tune): The dance runs 1 beat longer than the tune."]
}

test "each figure that's left undanced is warned of, by its beat and a dancer's name" (
  dance: List<Figure>,
  line_up: LineUp,
) {
  walked = walkthrough.walk(dance, line_up)
  found = find(walked).filter(warning => warning.topic is :reach)
  expect found.map(warning => warning.elapsed)
    == walked.steps.filter(step => not step.is_danced()).map(step => step.start)
  expect found.all(
    warning => warning.detail.starts_with("Lark ") or warning.detail.starts_with("Robin ")
  )
}

test "wherever a figure is out of reach, the rest is judged and shown as with a pause" {
  (line_up, couples): (LineUp, hall.Couples) = (each(LineUp.all), each(4, 5))
  route = routes.all_from(line_up)[each(0..48)]
  ending = routes.completed(route + [figure(4, :circle(:left, 1))], line_up)[route.size..]
  paused = walkthrough.walk(route + [figure(4, :pause)] + ending, line_up)
  moves: List<Move> = [:swing(:partners), :swing(:neighbors), :chain(:robin), :hey(:lark, :full)]
  for call in moves.flat_map(move => [figure(4, move), with_next(4, move)])
      + [figure(4, :slide(:left))] {
    walked = walkthrough.walk(route + [call] + ending, line_up)
    if walked.steps[route.size].is_danced() { continue }
    expect walked.end == paused.end
    expect find(walked).filter(warning => warning.figure != route.size)
      == find(paused).filter(warning => warning.figure != route.size)

    for round in 0..2 {
      for step in walked.steps {
        now = Playhead { round, tick: step.end() * ticks_per_beat - 1 }
        expect scene.dancers(couples).all(
          dancer => scene.find(dancer, walked, couples, now)
            == scene.find(dancer, paused, couples, now)
        )
      }
    }
  }
}

// A dancer as the floor shows them.
data Seen { name: Text, at: Point, hand: Point?, upper_row: Int }

fn floor_at(walked: Walkthrough, now: Playhead) -> List<Seen> {
  scene.dancers(4).map(dancer => {
    seen = scene.find(dancer, walked, 4, now)
    Seen {
      name: dancer.name(),
      at: seen.pose.at,
      hand: seen.pose.hand,
      upper_row: seen.post.upper_row(),
    }
  })
}

// The four who dance with Lark 1.
fn first_four(floor: [Seen]) -> List<Seen> {
  floor.filter(seen => seen.upper_row == floor[0].upper_row)
}

// All that can truly be said of how two of these four stand, in the words of a warning.
fn true_of_places(four: [Seen]) -> List<Text> {
  var said = List<Text>()
  for dancer in four {
    for other in four {
      (is_same_line, is_same_row) = (dancer.at.x == other.at.x, dancer.at.y == other.at.y)
      cannot = "{dancer.name} can't reach {other.name}"
      if is_same_line != is_same_row { said.push("{cannot} through the middle") }
      if is_same_row and not is_same_line { said.push("{cannot} across the set") }
      if not is_same_row and not is_same_line { said.push("{cannot} on the diagonal") }

      // Someone in the left line who faces across has the band on their left.
      if is_same_line and not is_same_row and (dancer.at.y < other.at.y) == (other.at.x < 0.0) {
        said.push("{dancer.name} is out of reach on {other.name}'s left")
      }
    }
  }

  said
}

test "wherever the dancers stand, what a warning says of their reach is what the floor shows" {
  route = routes.all[each(0..48)]
  for move in figures.all_moves() {
    if move is :slide(_) { continue }  // Its reasons are about all four, and are tested below.
    walked = walkthrough.walk(route + [figure(8, move)])
    warning = reach_warning(walked.steps[route.size], route.size) else continue
    truths = true_of_places(first_four(floor_at(walked, Playhead {
      tick: warning.elapsed * ticks_per_beat + 1,
    })))

    expect warning.detail.trim_suffix(". Nobody moves.")
      .split_text("; ")
      .all(said => truths.has(said))
  }
}

test "wherever the dancers stand, a slide's warning gives the first reason that the floor shows" {
  (line_up, way) = (each(LineUp.all), each(Hand.all))
  for route in routes.all_from(line_up) {
    walked = walkthrough.walk(route + [figure(2, :slide(way))], line_up)
    beat = walked.steps[route.size].start
    four = first_four(floor_at(walked, Playhead { tick: beat * ticks_per_beat }))
    [lark, robin, other_lark, other_robin] = four else panic("a hands four has four")

    // Someone in the left line who faces across has the foot of the hall on their right.
    is_side_by_side = [(lark.at, robin.at), (other_lark.at, other_robin.at)].all(
      ((left, right)) => right == Point { x: left.x, y: left.y - 2.0 * left.x }
    )
    reason: Text? = if other_lark.name != "Lark 2" {
      "the neighbors have already changed in this round"
    } else if not is_side_by_side {
      "the partners aren't side by side in one line, with the robin on the right"
    } else if (robin.at.y > lark.at.y) != (way is :right) {
      "it would take the ones up the hall. Have them slide {way.other().name} instead"
    } else {
      none
    }

    names = "Lark 1, Robin 1, {other_lark.name} and {other_robin.name}"
    expect reach_warning(walked.steps[route.size], route.size)?.detail
      == reason.map(why => "{names} can't slide, since {why}. Nobody moves.")
  }
}

// All that can truly be said of whose hands these four have, less which hand it is.
fn true_of_hands(four: [Seen], floor: [Seen]) -> List<Text> {
  var said = List<Text>()
  for dancer in floor {
    if not four.any(seen => seen.name == dancer.name) { continue }
    hand = dancer.hand else continue
    others = floor.filter(
      other => other.name != dancer.name
        and other.hand is some(at)
        and at.to(hand).length() < 0.000001
    )
    if others is [other] { said.push("{dancer.name} is busy with {other.name}") }
    if others.size == 3 { said.push("{dancer.name} is busy in the star") }
  }

  said
}

// The floor just before the figure has to show the holds that its warning speaks of.
fn expect_true_of_hands(dance: [Figure], index: Size, line_up: LineUp = :improper) {
  walked = walkthrough.walk(dance, line_up)
  warning = hands_warning(walked, index) else return
  start = warning.elapsed * ticks_per_beat
  (before, during) = if index == 0 {
    (Playhead { tick: last_tick(walked) }, Playhead { round: 1, tick: 1 })
  } else {
    (Playhead { tick: start }, Playhead { tick: start + 1 })
  }

  truths = true_of_hands(first_four(floor_at(walked, during)), floor_at(walked, before))
  for said in warning.detail.trim_prefix("As the dance repeats, ")
      .trim_suffix(".")
      .split_text("; ") {
    expect truths.has(said.replace("'s right hand", "").replace("'s left hand", ""))
  }
}

// Every move that takes a hand, going round just once.
const holding_moves: List<Move> = figures.all_moves()
  .filter(move => move is :allemande(_, _, 2) | :star(_, 4) | :swing(_) | :chain(_) | :twirl)

test "whoever a warning says is holding a hand is shown holding it on the floor" {
  (first, second) = (each(holding_moves), each(holding_moves))
  for route in routes.all {
    for next in [figure(8, second), with_next(8, second)] {
      expect_true_of_hands(route + [figure(8, first), next], route.size + 1)
    }
  }

  for line_up in LineUp.all {
    opening = routes.completed([figure(8, second), figure(64, :pause)], line_up)
    for last in [figure(8, first), with_next(8, first)] {
      expect_true_of_hands(opening + [last], 0, line_up)
    }
  }
}
