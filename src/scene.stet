// Where everyone in the hall is at one moment. Row r of the hall is at y = 2r.
import ./figures { Role }
import ./formation { Part }
import ./hall { Couples, Post, Spot }
import ./legs { Dancer, Leg }
import ./motion { Pose }
import ./playhead { Playhead }
import ./point { Point }
import ./walkthrough { Walkthrough }

pub fn dancers(couples: Couples) -> List<Dancer> {
  List.filled_by(2 * couples, index => Dancer { couple: index / 2 + 1, role: Role.all[index % 2] })
}

pub data Sighting { post: Post, pose: Pose }

pub fn find(dancer: Dancer, walked: Walkthrough, couples: Couples, now: Playhead) -> Sighting {
  // Whoever has finished a figure or a wait is shown on the very spot that it leads to.
  spec shown = dancer.leg(walked, couples, now)
  claim result.post == shown.post
  claim if shown.is_over() { identical(result.pose.at, place(shown.to)) }

  // When a round lines up, everyone is on a spot, and nobody is on the way between two.
  claim if now.tick == 0 {
    identical(result.pose.at, place(shown.from)) or identical(result.pose.at, place(shown.to))
  }

  leg = dancer.leg(walked, couples, now)
  pose = match leg.activity {
    :dancing => dancing(dancer.role, leg.post, walked, now)
    :sliding => sliding(dancer.role, leg, dancer.partner().leg(walked, couples, now))
    :waiting_to_cross => waiting_to_cross(leg, now.tick)
    :waiting_across_the_end => ready_to_come_in(leg)
  }

  Sighting {
    post: leg.post,
    pose: if leg.is_over() { Pose { ..pose, at: place(leg.to) } } else { pose },
  }
}

fn place(spot: Spot) -> Point {
  Point { x: if spot.line is :left { -1.0 } else { 1.0 }, y: F64(2 * spot.row) }
}

fn dancing(role: Role, post: Post, walked: Walkthrough, now: Playhead) -> Pose {
  part = Part.of(role, post.is_one)
  pose = match now.step_index(walked) {
    some(index) => motion.pose(walked.steps[index], part, now.done(walked.steps[index]))
    none => motion.lined_up(walked.line_up, part)
  }

  middle = Point { x: 0.0, y: F64(2 * post.upper_row() + 1) }
  Pose { ..pose, at: middle.plus(pose.at), hand: pose.hand.map(hand => middle.plus(hand)) }
}

// The robin stays on the lark's right, so a couple turns as it goes round the end of the set.
fn sliding(role: Role, leg: Leg, partners_leg: Leg) -> Pose {
  share = F64(leg.done) / F64(leg.length)
  at = place(leg.from).toward(place(leg.to), share)
  beside = place(partners_leg.from).toward(place(partners_leg.to), share)
  Pose { at, facing: at.to(beside).turned(if role is :lark { -0.25 } else { 0.25 }) }
}

// Halfway through their wait, a couple crosses over and turns to face the others. If a round would
// line up while they were crossing, they set off once it has.
fn waiting_to_cross(leg: Leg, tick: Size) -> Pose {
  // The wait lasts as long as a round, and a round lines up when this much of it has gone by.
  lined_up = if tick <= leg.done { leg.done - tick } else { leg.done - tick + leg.length }
  (halfway, crossing_ticks) = (leg.length / 2, leg.length / 8)
  start = if halfway < lined_up < halfway + crossing_ticks { lined_up } else { halfway }

  (here, there) = (place(leg.from), place(leg.to))
  if leg.done <= start or there == here { return motion.standing(here) }
  if leg.done >= start + crossing_ticks { return ready_to_come_in(leg) }
  motion.pass(here, there, F64(leg.done - start) / F64(crossing_ticks))
}

fn ready_to_come_in(leg: Leg) -> Pose {
  Pose { at: place(leg.to), facing: Point { x: 0.0, y: if leg.post.is_one { -1.0 } else { 1.0 } } }
}
