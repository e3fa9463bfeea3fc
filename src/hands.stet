// Which hands a figure needs on its first beat, and which it's still holding on its last.
//
// Only holds that bear weight count. Rings, lines and courtesy turns let go in good time, and a
// swing or a balance can gather hands as it starts.
import ./figures { Hand, Move }
import ./formation { Part }

pub type Grip = person(Part) | star
pub data Hold { hand: Hand, grip: Grip }

pub fn needed(move: Move, part: Part) -> Hold? {
  // Whoever dances an allemande, a star, a chain or a twirl needs a hand at once, and nobody else.
  claim (result is not none)
    == (move is :allemande(_, _, _) | :star(_, _) | :chain(_) | :twirl and is_in(move, part))
  claim if result is some(hold) { is_as_called(hold, move, part) }

  match move {
    :allemande(who, hand, _) => Hold { hand, grip: :person(try part.paired_with(who)) }
    :star(hand, _) => Hold { hand, grip: :star }
    :twirl => Hold { hand: inside_hand(part), grip: :person(part.partner()) }
    :chain(role) => Hold {
      hand: if role is :robin { :right } else { :left },
      grip: :person(try part.paired_with(role.both())),
    }
    :swing(_) | :balance(_) | :balance_ring | :do_si_do(_, _) | :circle(_, _) => none
    :right_and_left | :hey(_, _) | :long_lines | :pass_through(_) | :petronella | :pause => none
    :slide(_) => none
  }
}

pub fn kept(move: Move, part: Part) -> Hold? {
  // Whoever dances an allemande, a star, a swing or a twirl has a hand left busy, and nobody else.
  claim (result is not none)
    == (move is :allemande(_, _, _) | :star(_, _) | :swing(_) | :twirl and is_in(move, part))
  claim if result is some(hold) { is_as_called(hold, move, part) }

  match move {
    :allemande(_, _, _) | :star(_, _) | :twirl => needed(move, part)
    :swing(who) => Hold { hand: inside_hand(part), grip: :person(try part.paired_with(who)) }
    :chain(_) | :balance(_) | :balance_ring | :do_si_do(_, _) | :circle(_, _) => none
    :right_and_left | :hey(_, _) | :long_lines | :pass_through(_) | :petronella | :pause => none
    :slide(_) => none
  }
}

// Whether this dancer is one of those whom the call names.
spec fn is_in(move: Move, part: Part) -> Bool {
  match move {
    :allemande(who, _, _) | :swing(who) => part.paired_with(who) is not none
    :chain(role) => part.role == role
    else => true
  }
}

// Whether this is the hand, and the person, that the help gives for the move.
spec fn is_as_called(hold: Hold, move: Move, part: Part) -> Bool {
  is_inside = (hold.hand is :right) == (part.role is :lark)
  match (move, hold.grip) {
    (:allemande(who, hand, _), :person(other)) =>
      hold.hand == hand and part.paired_with(who) == other
    (:star(hand, _), :star) => hold.hand == hand
    (:swing(who), :person(other)) => is_inside and part.paired_with(who) == other
    (:twirl, :person(other)) => is_inside and other == part.partner()
    (:chain(_), :person(other)) => not is_inside and other == part.counterpart()
    else => false
  }
}

// The hand that joins a couple who stand side by side, with the robin on the right.
fn inside_hand(part: Part) -> Hand {
  if part.role is :lark { :right } else { :left }
}

// One figure giving way to the next. If the dancers are regrouped in between, everyone but a
// partner is a different person.
pub data Handover { from: Move, to: Move, is_regrouped: Bool }

// Returns the hold that keeps this dancer from giving the hand that's needed, if there is one.
pub fn Handover.busy(self, part: Part) -> Hold? {
  claim if result is not none { result == kept(@from, part) }
  claim (result is not none)
    == (kept(@from, part) is some(held)
      and needed(@to, part) is some(wanted)
      and held.hand == wanted.hand
      and (held.grip != wanted.grip or (@is_regrouped and held.grip != :person(part.partner()))))

  held = try kept(@from, part)
  wanted = try needed(@to, part)
  if held.hand != wanted.hand { return none }
  is_still_here = not @is_regrouped or held.grip == :person(part.partner())
  if is_still_here and held.grip == wanted.grip { none } else { held }
}

// Nobody is sent from one allemande straight into another, by the same hand and with someone else,
// without it counting as a busy hand. Changing hands never counts.
pub proof fn one_hand_serves_one_person(handover: Handover, part: Part) {
  claim if handover.from is :allemande(first, hand, _)
      and handover.to is :allemande(second, next_hand, _)
      and part.paired_with(first) is some(a)
      and part.paired_with(second) is some(b)
      and a != b {
    (handover.busy(part) is not none) == (hand == next_hand)
  }
}

// Nobody is left holding on to someone who has let go.
pub proof fn holds_are_mutual(move: Move, part: Part) {
  claim if kept(move, part) is some(hold) and hold.grip is :person(other) {
    other != part and kept(move, other) is some(returned) and returned.grip == :person(part)
  }
}
