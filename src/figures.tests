test "a figure is called as a caller would say it" {
  expect Move.allemande(:larks, :left, 3).call() == "Larks allemande left 1 1/2"
  expect Move.circle(:left, 3).call() == "Circle left 3/4"
  expect Move.hey(:robin, :half).call() == "Robins start a half hey"
  expect Figure { move: :swing(:neighbors), beats: 8, is_with_next: true }.call()
    == "Next neighbors swing"
  expect Figure { move: :star(:left, 4), beats: 8, is_with_next: true }.call()
    == "Star left once with the next"
}

test "different moves have different calls" (a: Move, b: Move) {
  expect (a.call() == b.call()) == (a == b)
}

test "each figure has a key of its own" {
  expect Set.of(Kind.all.map(kind => kind.key)).size == Kind.all.size
}

test "a swing completes the balance before it" {
  balance = Figure { move: :balance(:partners), beats: 4 }
  expect Kind.swing.figure_after(balance) == Figure { move: :swing(:partners), beats: 12 }
  expect Kind.swing.figure_after(none) == Figure { move: :swing(:neighbors), beats: 8 }
}

test "the list of moves leaves none out" (move: Move) { expect all_moves().has(move) }
