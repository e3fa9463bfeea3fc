// Where the dancers of one hands four stand, and where each figure takes them.
//
// Seen from above, with the band at the top, a duple improper dance starts like this. The ones face
// down the hall and the twos face up, each robin on the lark's right.
//
//            left        right
//     upper  robin one   lark one
//     lower  lark two    robin two
import ./figures { Move, Role, Who }

pub type Line = left | right
pub type Row = upper | lower
pub data Corner { line: Line, row: Row }

// A part in a hands four. Different dancers take it as they move along the hall.
pub table Part | role: Role | is_one: Bool {
  lark_one     | :lark      | true
  robin_one    | :robin     | true
  lark_two     | :lark      | false
  robin_two    | :robin     | false
}

pub fn Part.of(role: Role, is_one: Bool) -> Part {
  claim result.role == role and result.is_one == is_one

  match role {
    :lark => if is_one { :lark_one } else { :lark_two }
    :robin => if is_one { :robin_one } else { :robin_two }
  }
}

pub fn Part.partner(self) -> Part { Part.of(@role.other(), @is_one) }
pub fn Part.neighbor(self) -> Part { Part.of(@role.other(), not @is_one) }
pub fn Part.counterpart(self) -> Part { Part.of(@role, not @is_one) }

// Returns whom this dancer pairs up with, or none if they sit the figure out.
pub fn Part.paired_with(self, who: Who) -> Part? {
  claim (result is not none) == match who {
    :neighbors | :partners => true
    :larks => @role is :lark
    :robins => @role is :robin
    :ones => @is_one
    :twos => not @is_one
  }

  claim if result is some(other) {
    (other.role == @role) == (who is :larks | :robins)
      and (other.is_one == @is_one) == (who is :partners | :ones | :twos)
  }

  match who {
    :neighbors => @neighbor()
    :partners => @partner()
    :larks | :robins => if who == @role.both() { @counterpart() } else { none }
    :ones | :twos => if (who is :ones) == @is_one { @partner() } else { none }
  }
}

pub fn Line.other(self) -> Line {
  if self is :left { :right } else { :left }
}

pub fn Corner.across(self) -> Corner { Corner { line: @line.other(), row: @row } }

pub fn Corner.along(self) -> Corner {
  Corner { line: @line, row: if @row is :upper { :lower } else { :upper } }
}

pub fn Corner.diagonal(self) -> Corner { @across().along() }

// Whether this is the right-hand place on its side, for someone who faces across the set.
pub fn Corner.is_on_the_right(self) -> Bool { (@line is :left) == (@row is :lower) }

fn Corner.turned(self, is_clockwise: Bool, quarters: Int) -> Corner {
  match (if is_clockwise { quarters } else { -quarters }).floor_mod(4) {
    0 => self
    1 => if @is_on_the_right() { @along() } else { @across() }
    2 => @diagonal()
    else => if @is_on_the_right() { @across() } else { @along() }
  }
}

pub type Formation { lark_one: Corner, robin_one: Corner, lark_two: Corner, robin_two: Corner }
  // No two dancers are ever on one spot.
  claim @lark_one != @robin_one and @lark_one != @lark_two and @lark_one != @robin_two
  claim @robin_one != @lark_two and @robin_one != @robin_two and @lark_two != @robin_two

pub fn Formation.improper() -> Formation {
  Formation {
    robin_one: Corner { line: :left, row: :upper },
    lark_one: Corner { line: :right, row: :upper },
    lark_two: Corner { line: :left, row: :lower },
    robin_two: Corner { line: :right, row: :lower },
  }
}

// How a dance can start. The screen and the card call this its formation, as callers do.
pub table LineUp   | title: Str {
  improper         | "Duple improper"
  becket           | "Becket"
  counterclockwise | "Counterclockwise Becket"
}

pub fn LineUp.next(self) -> LineUp { LineUp.all[(Int(self) + 1) % LineUp.all.size] }

pub fn LineUp.formation(self) -> Formation {
  // Either Becket has each couple in one line, with the robin on the right.
  claim result.has_couples_on_the_sides() == (self is not :improper)
  claim if self is not :improper {
    (result.corner(:lark_one).line is :right) == (self is :becket)
  }

  match self {
    :improper => Formation.improper()
    :becket => becket
    :counterclockwise => counterclockwise_becket
  }
}

const becket = Formation.improper().after(:circle(:left, 1))
const counterclockwise_becket = Formation.improper().after(:circle(:right, 1))

pub fn Formation.corner(self, part: Part) -> Corner {
  match part {
    :lark_one => @lark_one
    :robin_one => @robin_one
    :lark_two => @lark_two
    :robin_two => @robin_two
  }
}

// Returns whoever stands on the same side of the set as this dancer.
pub fn Formation.beside(self, part: Part) -> Part {
  claim @corner(result) == @corner(part).along()

  place = @corner(part).along()
  if @corner(part.partner()) == place { return part.partner() }
  if @corner(part.neighbor()) == place { part.neighbor() } else { part.counterpart() }
}

// Whether partners are side by side in one line, with the robin on the right.
pub fn Formation.has_couples_on_the_sides(self) -> Bool {
  @robin_one == @lark_one.along() and @robin_one.is_on_the_right() and @robin_two.is_on_the_right()
}

// Whether this is a one in the lower row, or a two in the upper.
pub fn Formation.has_passed(self, part: Part) -> Bool {
  (@corner(part).row is :lower) == part.is_one
}

// Whether both ones are further down the hall than both twos.
pub spec fn Formation.has_ones_below(self) -> Bool {
  every one in [Part.lark_one, :robin_one] {
    every two in [Part.lark_two, :robin_two] { Int(@corner(one).row) > Int(@corner(two).row) }
  }
}

// Why a dancer can't get to the person that a figure needs.
pub type Obstacle = across_the_set | on_the_diagonal | not_on_the_diagonal | on_the_wrong_side
pub data Gap { other: Part, obstacle: Obstacle }

// Returns who is out of this dancer's reach for the move, if anyone is.
pub inline fn Formation.gap(self, move: Move, part: Part) -> Gap? {
  match move {
    :swing(who) => @swing_gap(who, part)
    :balance(who) | :allemande(who, _, _) | :do_si_do(who, _) => @pair_gap(who, part)
    :twirl => @pair_gap(:partners, part)
    :chain(_) | :right_and_left => @courtesy_turn_gap(part)
    :hey(role, _) => if part.role == role { @middle_gap(part) } else { none }
    :balance_ring | :circle(_, _) | :star(_, _) | :petronella => none
    :long_lines | :pass_through(_) | :pause => none
    // It takes all four out of their hands four, so `Standing.hindrance` decides.
    :slide(_) => none
  }
}

// One pair can meet in the middle, but two pairs can't both do so.
fn Formation.pair_gap(self, who: Who, part: Part) -> Gap? {
  other = try part.paired_with(who)
  if who is :neighbors | :partners and @corner(other) == @corner(part).diagonal() {
    return Gap { other, obstacle: :on_the_diagonal }
  }

  none
}

// A swing takes more room, so two pairs have to be on the sides.
inline fn Formation.swing_gap(self, who: Who, part: Part) -> Gap? {
  other = try part.paired_with(who)
  if who is :neighbors | :partners and @corner(other) == @corner(part).across() {
    return Gap { other, obstacle: :across_the_set }
  }

  @pair_gap(who, part)
}

fn Formation.middle_gap(self, part: Part) -> Gap? {
  if @corner(part.counterpart()) == @corner(part).diagonal() { return none }
  Gap { other: part.counterpart(), obstacle: :not_on_the_diagonal }
}

// A courtesy turn needs a lark on each side, with a robin on their right.
fn Formation.courtesy_turn_gap(self, part: Part) -> Gap? {
  if @middle_gap(part) is some(gap) { return gap }
  if part.role is :robin and not @corner(part).is_on_the_right() {
    return Gap { other: @beside(part), obstacle: :on_the_wrong_side }
  }

  none
}

pub fn Formation.can_dance(self, move: Move) -> Bool {
  claim result == every part in Part.all { @gap(move, part) is none }

  Part.all.all(part => @gap(move, part) is none)
}

// Returns where the dancers stand after the move. If anyone is out of reach, nobody moves.
pub fn Formation.after(self, move: Move) -> Formation {
  claim if not @can_dance(move) { result == self }

  if not @can_dance(move) { return self }
  Formation {
    lark_one: @destination(move, :lark_one),
    robin_one: @destination(move, :robin_one),
    lark_two: @destination(move, :lark_two),
    robin_two: @destination(move, :robin_two),
  }
}

fn Formation.destination(self, move: Move, part: Part) -> Corner {
  here = @corner(part)
  match move {
    :swing(who) => @after_swing(who, part)
    :allemande(who, _, halves) | :do_si_do(who, halves) => if halves % 2 == 1 {
      @traded(who, part)
    } else {
      here
    }
    :circle(hand, quarters) => here.turned(hand is :left, quarters)
    :star(hand, quarters) => here.turned(hand is :right, quarters)
    :petronella => here.turned(false, 1)
    :chain(role) => @traded(role.both(), part)
    :twirl => @traded(:partners, part)
    :right_and_left | :hey(_, :half) => here.diagonal()
    :pass_through(:along) => here.along()
    :pass_through(:across) => here.across()
    :balance(_) | :balance_ring | :hey(_, :full) | :long_lines | :pause => here
    // It's the same corner, of the next hands four.
    :slide(_) => here
  }
}

fn Formation.traded(self, who: Who, part: Part) -> Corner {
  @corner(part.paired_with(who) else part)
}

// A swing ends with the robin on the right. On a side the pair faces across. In the middle the ones
// face down and the twos face up. Two larks or two robins go back to where they came from.
fn Formation.after_swing(self, who: Who, part: Part) -> Corner {
  here = @corner(part)
  other = part.paired_with(who) else return here
  there = @corner(other)
  if other.role == part.role { return here }

  is_here_right = if there == here.along() {
    here.is_on_the_right()
  } else {
    (here.line is :left) == part.is_one
  }

  if is_here_right == (part.role is :robin) { here } else { there }
}

// Where every swing ends, as the help gives it.
pub proof fn swing_ends_as_explained(start: Formation, who: Who, part: Part) {
  require start.can_dance(:swing(who))

  spec end = start.after(:swing(who))
  claim if part.paired_with(who) is some(other) and other.role != part.role {
    [start.corner(part), start.corner(other)].has(end.corner(part))
      and end.is_right_of(part, other) == (part.role is :robin)
  } else {
    end.corner(part) == start.corner(part)
  }

  // A lark and a robin come out of a swing the same, whichever way round they went into it.
  claim if who is not :larks | :robins {
    start.after(:allemande(who, :right, 1)).after(:swing(who)) == end
  }
}

// Two on one side face across. Otherwise the ones face down, with the left line on their right, and
// the twos face up.
spec fn Formation.is_right_of(self, part: Part, other: Part) -> Bool {
  match (@corner(part).line, @corner(other).line) {
    (:left, :left) => @corner(part).row is :lower
    (:right, :right) => @corner(part).row is :upper
    (:left, :right) => part.is_one
    (:right, :left) => not part.is_one
  }
}

// Whom each figure needs in reach, as the help gives it.
pub proof fn reach_is_as_explained(start: Formation, move: Move) {
  spec far_corner = start.corner(:lark_one).diagonal()
  claim start.can_dance(move) == match move {
    :swing(:neighbors) => start.corner(:lark_one).line == start.corner(:robin_two).line
    :swing(:partners) => start.corner(:lark_one).line == start.corner(:robin_one).line
    :balance(:neighbors) | :allemande(:neighbors, _, _) | :do_si_do(:neighbors, _) =>
      start.corner(:robin_two) != far_corner
    :balance(:partners) | :allemande(:partners, _, _) | :do_si_do(:partners, _) | :twirl =>
      start.corner(:robin_one) != far_corner
    :chain(_) | :right_and_left =>
      start.corner(:robin_one).is_on_the_right() and start.corner(:robin_two).is_on_the_right()
    :hey(_, _) => start.corner(:lark_two) == far_corner
    else => true
  }
}
