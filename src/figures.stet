// The figures that a dance can be made of, and how a caller says them.

pub type Role = lark | robin
pub type Hand = right | left

// Who pairs up for a figure. With neighbors or partners all four dance, and otherwise only two.
pub table Who | call: Str {
  neighbors   | "Neighbors"
  partners    | "Partners"
  larks       | "Larks"
  robins      | "Robins"
  ones        | "Ones"
  twos        | "Twos"
}

pub type Direction = along | across
pub type Quarters = Int where 1 <= it <= 8
pub type Halves = Int where 1 <= it <= 4
pub type HeyLength = half | full

pub type Move =
  | swing(Who)
  | balance(Who)
  | balance_ring
  | allemande(Who, Hand, Halves)
  | do_si_do(Who, Halves)
  | circle(Hand, Quarters)
  | star(Hand, Quarters)
  | chain(Role)
  | right_and_left
  | hey(Role, HeyLength)
  | long_lines
  | pass_through(Direction)
  | petronella
  | twirl
  | slide(Hand)
  | pause

pub fn all_moves() -> List<Move> {
  var moves: List<Move> = [:balance_ring, :right_and_left, :long_lines, :petronella, :twirl, :pause]
  for who in Who.all {
    moves.extend([:swing(who), :balance(who)])
    for halves in 1..=4 {
      moves.extend([
        :do_si_do(who, halves),
        :allemande(who, :right, halves),
        :allemande(who, :left, halves),
      ])
    }
  }

  for hand in Hand.all {
    moves.push(:slide(hand))
    for quarters in 1..=8 {
      moves.extend([:circle(hand, quarters), :star(hand, quarters)])
    }
  }

  for role in Role.all {
    moves.extend([:chain(role), :hey(role, :half), :hey(role, :full)])
  }

  for direction in Direction.all { moves.push(:pass_through(direction)) }
  moves
}

pub const phrase_beats = 16
pub const tune_beats = 64

pub type Beats = Int where 1 <= it <= tune_beats

// A figure that's with the next neighbors begins by taking hands four with them.
pub data Figure { move: Move, beats: Beats, is_with_next: Bool = false }
  where not is_with_next or move.can_be_with_next()

// A slide is itself the way to the next neighbors.
pub fn Move.can_be_with_next(self) -> Bool { self is not :slide(_) }

// The key that inserts each figure, and the form that it starts in.
pub table Kind   | key: Char | title: Str   | move: Move                        | beats: Beats {
  swing          | 's'       | "swing"      | :swing(:neighbors)                | 8
  balance        | 'b'       | "balance"    | :balance(:neighbors)              | 4
  circle         | 'c'       | "circle"     | :circle(:left, 3)                 | 8
  allemande      | 'a'       | "allemande"  | :allemande(:neighbors, :right, 3) | 8
  chain          | 'h'       | "chain"      | :chain(:robin)                    | 8
  do_si_do       | 'd'       | "do-si-do"   | :do_si_do(:neighbors, 2)          | 8
  star           | 'x'       | "star"       | :star(:left, 4)                   | 8
  long_lines     | 'l'       | "lines"      | :long_lines                       | 8
  hey            | 'y'       | "hey"        | :hey(:robin, :full)               | 16
  right_and_left | 'r'       | "right&left" | :right_and_left                   | 8
  pass_through   | 'p'       | "pass"       | :pass_through(:along)             | 2
  balance_ring   | 'o'       | "ring"       | :balance_ring                     | 4
  petronella     | 'e'       | "petronella" | :petronella                       | 4
  twirl          | 't'       | "twirl"      | :twirl                            | 4
  slide          | 'i'       | "slide"      | :slide(:left)                     | 2
  pause          | 'z'       | "pause"      | :pause                            | 4
}

// A swing that follows a balance is with the same person, and fills the rest of 16 beats.
pub fn Kind.figure_after(self, previous: Figure?) -> Figure {
  if self is :swing and previous is some(balance) and balance.move is :balance(who) {
    return Figure { ..balance, move: :swing(who), beats: 12 }
  }

  Figure { move: @move, beats: @beats }
}

pub fn Hand.other(self) -> Hand {
  if self is :right { :left } else { :right }
}

pub fn Role.name_in(self, couple: Int) -> Text {
  if self is :lark { "Lark {couple}" } else { "Robin {couple}" }
}

pub fn Role.other(self) -> Role {
  if self is :lark { :robin } else { :lark }
}

pub fn Role.both(self) -> Who {
  if self is :lark { :larks } else { :robins }
}

table turns(quarters: Quarters) -> Str {
  1 => "1/4"
  2 => "1/2"
  3 => "3/4"
  4 => "once"
  5 => "1 1/4"
  6 => "1 1/2"
  7 => "1 3/4"
  8 => "twice"
}

pub fn Move.call(self) -> Text {
  match self {
    :swing(who) => "{who.call} swing"
    :balance(who) => "{who.call} balance"
    :balance_ring => "Balance the ring"
    :allemande(who, hand, halves) => "{who.call} allemande {hand.name} {turns(halves * 2)}"
    :do_si_do(who, halves) => "{who.call} do-si-do {turns(halves * 2)}"
    :circle(hand, quarters) => "Circle {hand.name} {turns(quarters)}"
    :star(hand, quarters) => "Star {hand.name} {turns(quarters)}"
    :chain(role) => "{role.both().call} chain"
    :right_and_left => "Right and left through"
    :hey(role, length) => "{role.both().call} start a {length.name} hey"
    :long_lines => "Long lines forward and back"
    :pass_through(direction) => "Pass through {direction.name}"
    :petronella => "Petronella turn"
    :twirl => "Partners California twirl"
    :slide(way) => "Slide {way.name}"
    :pause => "Pause"
  }
}

pub fn Figure.call(self) -> Text {
  call = @move.call()
  if not @is_with_next { return call }
  if call.strip_prefix(Who.neighbors.call) is some(rest) { return "Next neighbors{rest}" }
  "{call} with the next"
}
