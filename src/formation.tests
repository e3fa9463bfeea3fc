import ./figures

// Draws the upper row and then the lower, as in "R1 L1 / L2 R2".
fn Formation.picture(self) -> Text {
  var names: List<Text> = ["", "", "", ""]
  for part in Part.all {
    corner = @corner(part)
    names[Int(corner.row) * 2 + Int(corner.line)] = ["L1", "R1", "L2", "R2"][Int(part)]
  }

  "{names[0]} {names[1]} / {names[2]} {names[3]}"
}

fn after_all(moves: [Move]) -> Formation {
  var formation = Formation.improper()
  for move in moves { formation = formation.after(move) }
  formation
}

fn picture_after(moves: [Move]) -> Text { after_all(moves).picture() }

test picture_after {
  []                                        => "R1 L1 / L2 R2"
  [:swing(:neighbors)]                      => "L2 R2 / R1 L1"
  [:swing(:neighbors), :swing(:neighbors)]  => "L2 R2 / R1 L1"
  [:circle(:left, 1)]                       => "L2 R1 / R2 L1"
  [:star(:right, 1)]                        => "L2 R1 / R2 L1"
  [:circle(:right, 5)]                      => "L1 R2 / R1 L2"
  [:petronella]                             => "L1 R2 / R1 L2"
  [:allemande(:larks, :left, 3)]            => "R1 L2 / L1 R2"
  [:do_si_do(:neighbors, 2)]                => "R1 L1 / L2 R2"
  [:pass_through(:along)]                   => "L2 R2 / R1 L1"
  [:pass_through(:across)]                  => "L1 R1 / R2 L2"
  [:twirl]                                  => "L1 R1 / R2 L2"
  [:twirl, :swing(:ones)]                   => "R1 L1 / R2 L2"
  [:twirl, :swing(:twos)]                   => "L1 R1 / L2 R2"
  [:swing(:neighbors), :chain(:robin)]      => "L2 R1 / R2 L1"
  [:swing(:neighbors), :chain(:lark)]       => "L1 R2 / R1 L2"
  [:swing(:neighbors), :right_and_left]     => "L1 R1 / R2 L2"
  [:swing(:neighbors), :hey(:robin, :half)] => "L1 R1 / R2 L2"
  [:swing(:neighbors), :hey(:robin, :full)] => "L2 R2 / R1 L1"
}

fn picture_of(line_up: LineUp) -> Text { line_up.formation().picture() }

test picture_of {
  :improper         => "R1 L1 / L2 R2"
  :becket           => "L2 R1 / R2 L1"
  :counterclockwise => "L1 R2 / R1 L2"
}

test "at the start, a partner is too far to swing and the robins are misplaced for a chain" {
  start = Formation.improper()
  expect start.gap(:swing(:partners), :lark_one)
    == Gap { other: :robin_one, obstacle: :across_the_set }
  expect start.gap(:chain(:robin), :robin_one)
    == Gap { other: :lark_two, obstacle: :on_the_wrong_side }
  expect start.can_dance(:swing(:ones)) and start.can_dance(:do_si_do(:partners, 2))
}

test "once the ones have crossed, neighbors are out of reach and nobody can start a hey" {
  proper = after_all([:allemande(:ones, :right, 1)])
  expect proper.gap(:balance(:neighbors), :lark_one)
    == Gap { other: :robin_two, obstacle: :on_the_diagonal }
  expect proper.gap(:hey(:lark, :full), :lark_one)
    == Gap { other: :lark_two, obstacle: :not_on_the_diagonal }
  expect proper.can_dance(:allemande(:larks, :left, 2))
}

test "a couple who swing on a diagonal end with the robin on the right, as the help says" {
  crossed: List<Move> = [:allemande(:ones, :right, 1), :allemande(:larks, :left, 1)]
  expect picture_after(crossed) == "L2 R1 / L1 R2"
  expect picture_after(crossed + [:swing(:ones)]) == "L2 L1 / R1 R2"
}

test "going round one way and back the other changes nothing" (
  start: Formation,
  quarters: figures.Quarters,
) {
  expect start.after(:circle(:left, quarters)).after(:circle(:right, quarters)) == start
  expect start.after(:circle(:left, quarters)).after(:star(:left, quarters)) == start
}
