import ./figures { Figure, Move }
import ./repertoire { figure, with_next }
import ./walkthrough

fn texts(dance: [Figure], topic: Topic) -> List<Text> {
  find(walkthrough.walk(dance))
    .filter(warning => warning.topic == topic)
    .map(warning => warning.text())
}

test "well-known dances get no warnings" {
  expect find(walkthrough.walk(repertoire.all()[each(0..4)])) == []
}

test "a warning about reach names the beat and the dancers" {
  expect texts([figure(20, :pause), figure(8, :swing(:partners))], :reach) == [
    "Beat 21 (A2:5): Lark 1 can't reach Robin 1 across the set; Lark 2 can't reach Robin 2 across the set. Nobody moves.",
  ]
  expect texts([figure(8, :chain(:robin))], :reach) == [
    "Beat 1 (A1:1): Robin 1 is out of reach on Lark 2's left; Robin 2 is out of reach on Lark 1's left. Nobody moves.",
  ]
  expect texts([figure(4, :allemande(:ones, :right, 1)), figure(4, :balance(:neighbors))], :reach)
    == [
      "Beat 5 (A1:5): Lark 1 can't reach Robin 2 on the diagonal; Robin 1 can't reach Lark 2 on the diagonal. Nobody moves.",
    ]
  expect texts([figure(8, :allemande(:larks, :left, 3)), with_next(8, :swing(:neighbors))], :reach)
    == [
      "Beat 9 (A1:9): Robin 1 and Robin 2 can't reach the next neighbors without first passing these ones. Nobody moves.",
    ]
}

test "after moving on, a warning names the new neighbors" {
  expect texts([figure(2, :pass_through(:along)), with_next(8, :chain(:robin))], :reach)[0]
    .contains("Robin 1 is out of reach on Lark 4's left")
}

test "a warning about a busy hand names the beat, the dancers and whom they hold" {
  expect texts([figure(8, :allemande(:neighbors, :right, 3)), figure(8, :chain(:robin))], :hands)
    == [
      "Beat 9 (A1:9): Robin 1's right hand is busy with Lark 2; Robin 2's right hand is busy with Lark 1.",
    ]
  expect texts([figure(8, :star(:left, 4)), figure(8, :allemande(:ones, :left, 2))], :hands) == [
    "Beat 9 (A1:9): Lark 1's left hand is busy in the star; Robin 1's left hand is busy in the star.",
  ]
}

test "a beat's pause frees a hand, and so does sitting a figure out" {
  between = each(figure(1, :pause), figure(8, :do_si_do(:larks, 2)), figure(8, :swing(:partners)))
  expect texts(
    [figure(8, :allemande(:neighbors, :right, 3)), between, figure(8, :chain(:robin))],
    :hands,
  ) == []
}

test "a hand can be busy with the neighbor who was just left behind" {
  turn = figure(8, :allemande(:neighbors, :right, 3))
  expect texts([turn, with_next(8, :allemande(:larks, :right, 2))], :hands) == [
    "Beat 9 (A1:9): Lark 1's right hand is busy with Robin 2; Lark 4's right hand is busy with Robin 3.",
  ]
  expect texts([turn, turn], :hands) == []
}

test "a hand can be busy from the end of one round into the next" {
  opening = figure(8, :allemande(:larks, :right, 2))
  expect texts([opening, figure(48, :pause), figure(8, :swing(:neighbors))], :hands) == [
    "Beat 1 (A1:1): As the dance repeats, Lark 1's right hand is busy with Robin 2; Lark 4's right hand is busy with Robin 3.",
  ]
  expect texts([opening, figure(47, :pause), figure(8, :swing(:neighbors))], :hands) == []
}

test "a hand that's already with the next neighbor may stay there into the next round" {
  turn = Move.allemande(:neighbors, :right, 2)
  dance = [figure(8, turn), figure(48, :pass_through(:along)), with_next(8, turn)]
  expect texts(dance, :hands) == []
}

test "awkward timing is explained" {
  expect texts(
    [figure(1, :long_lines), figure(4, :balance_ring), figure(20, :swing(:neighbors))],
    :timing,
  )
    == [
      "Beat 1 (A1:1): Long lines forward and back is rushed in 1 beat. It takes 8 beats.",
      "Beat 2 (A1:2): Balance the ring misses the strong beat, which is 1, 5, 9 or 13 of a phrase.",
      "Beat 6 (A1:6): Neighbors swing drags over 20 beats. It takes 8 to 16 beats.",
      "Beat 6 (A1:6): Neighbors swing runs 9 beats past the end of its phrase.",
      "Beat 26 (A2:10): The dance ends with 39 beats of the tune still to fill.",
    ]
  expect texts(repertoire.baby_rose() + [figure(1, :pause)], :timing)
    == ["Beat 65 (past the tune): The dance runs 1 beat longer than the tune."]
}

test "each figure that's left undanced is warned of, by its beat and a dancer's name" (
  dance: List<Figure>,
) {
  walked = walkthrough.walk(dance)
  found = find(walked).filter(warning => warning.topic is :reach)
  expect found.map(warning => warning.elapsed)
    == walked.steps.filter(step => not step.is_danced()).map(step => step.start)
  expect found.all(
    warning => warning.detail.starts_with("Lark ") or warning.detail.starts_with("Robin ")
  )
}
