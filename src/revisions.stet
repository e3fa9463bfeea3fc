// The ways in which one figure can be adjusted.
import ./figures { Beats, Figure, Halves, Move, Quarters, Who }

pub type Revision = longer | shorter | other_dancers | mirrored | further | less_far | with_next

// Returns the adjusted figure, or none if it can't change in that way.
pub fn revised(figure: Figure, revision: Revision) -> Figure? {
  // A figure can be given any length from 1 to 64 beats, however awkward.
  claim if revision is :longer and figure.beats < 64 {
    result is some(changed) and changed.beats == figure.beats + 1
  }

  claim if revision is :shorter and figure.beats > 1 {
    result is some(changed) and changed.beats == figure.beats - 1
  }

  match revision {
    :longer => Figure { ..figure, beats: try Beats.of(figure.beats + 1) }
    :shorter => Figure { ..figure, beats: try Beats.of(figure.beats - 1) }
    :other_dancers => Figure { ..figure, move: try with_other_dancers(figure.move) }
    :mirrored => Figure { ..figure, move: try mirrored(figure.move) }
    :further => Figure { ..figure, move: try extended(figure.move, 1) }
    :less_far => Figure { ..figure, move: try extended(figure.move, -1) }
    :with_next if not figure.move.can_be_with_next() => none
    :with_next => Figure { ..figure, is_with_next: not figure.is_with_next }
  }
}

fn following(who: Who) -> Who { Who.all[(Int(who) + 1) % Who.all.size] }

fn with_other_dancers(move: Move) -> Move? {
  match move {
    :swing(who) => :swing(following(who))
    :balance(who) => :balance(following(who))
    :allemande(who, hand, halves) => :allemande(following(who), hand, halves)
    :do_si_do(who, halves) => :do_si_do(following(who), halves)
    :chain(role) => :chain(role.other())
    :hey(role, length) => :hey(role.other(), length)
    else => none
  }
}

fn mirrored(move: Move) -> Move? {
  match move {
    :allemande(who, hand, halves) => :allemande(who, hand.other(), halves)
    :circle(hand, quarters) => :circle(hand.other(), quarters)
    :star(hand, quarters) => :star(hand.other(), quarters)
    :slide(way) => :slide(way.other())
    :pass_through(:along) => :pass_through(:across)
    :pass_through(:across) => :pass_through(:along)
    else => none
  }
}

fn extended(move: Move, by: Int) -> Move? {
  match move {
    :allemande(who, hand, halves) => :allemande(who, hand, try Halves.of(halves + by))
    :do_si_do(who, halves) => :do_si_do(who, try Halves.of(halves + by))
    :circle(hand, quarters) => :circle(hand, try Quarters.of(quarters + by))
    :star(hand, quarters) => :star(hand, try Quarters.of(quarters + by))
    :hey(role, :half) if by > 0 => :hey(role, :full)
    :hey(role, :full) if by < 0 => :hey(role, :half)
    else => none
  }
}

test "a revision changes the figure, and its opposite puts it back" (figure: Figure) {
  (forth, back): (Revision, Revision) = each(
    (:longer, :shorter),
    (:further, :less_far),
    (:less_far, :further),
    (:mirrored, :mirrored),
    (:with_next, :with_next),
  )
  if revised(figure, forth) is some(changed) {
    expect changed != figure and revised(changed, back) == figure
  }
}

test "every move can be had by inserting a figure and adjusting it" {
  var reached = figures.Kind.all.map(kind => kind.move), next = 0
  while next < reached.size {
    from = Figure { move: reached[next], beats: 8 }
    for revision in Revision.all {
      if revised(from, revision) is some(changed) { reached.push_unique(changed.move) }
    }

    next += 1
  }

  expect figures.all_moves().all(move => reached.has(move))
}
