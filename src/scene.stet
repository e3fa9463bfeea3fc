// Where everyone in the hall is at one moment. Row r of the hall is at y = 2r.
import ./figures { Role }
import ./formation { Formation, Part }
import ./hall { Couples, Post }
import ./motion { Pose }
import ./playhead { Playhead, last_tick, ticks_per_beat }
import ./point { Point }
import ./walkthrough { Walkthrough }

pub data Dancer { couple: Int, role: Role }

pub fn Dancer.name(self) -> Text { @role.name_in(@couple) }

pub fn dancers(couples: Couples) -> List<Dancer> {
  List.filled_by(2 * couples, index => Dancer { couple: index / 2 + 1, role: Role.all[index % 2] })
}

pub data Sighting { post: Post, pose: Pose }

pub fn find(dancer: Dancer, walked: Walkthrough, couples: Couples, now: Playhead) -> Sighting {
  step = now.step_index(walked).map(index => walked.steps[index])
  has_moved_on = step is some(current) and current.ready().has_moved_on
  post = hall.post(couples, dancer.couple, now.round + if has_moved_on { 1 } else { 0 })
  part = Part.of(dancer.role, post.is_one)
  pose = if post.is_out(couples) {
    waiting(part, walked, now.tick, has_moved_on)
  } else if step is some(current) {
    motion.pose(current, part, now.done(current))
  } else {
    motion.lined_up(Formation.improper(), part)
  }

  middle = Point { x: 0.0, y: F64(2 * post.upper_row() + 1) }
  Sighting {
    post,
    pose: Pose { ..pose, at: middle.plus(pose.at), hand: pose.hand.map(hand => middle.plus(hand)) },
  }
}

// A couple waits from one change of neighbors to the next, which may be partway through a round.
// Halfway through the wait they cross over, to the sides on which they'll be needed.
fn waiting(part: Part, walked: Walkthrough, tick: Size, has_moved_on: Bool) -> Pose {
  (change_tick, formation) = match walked.steps.first_where(step => step.ready().has_moved_on) {
    some(step) => (step.start * ticks_per_beat, step.ready().formation)
    none => (last_tick(walked), Formation.improper())
  }

  waited = if has_moved_on { tick - change_tick } else { tick + last_tick(walked) - change_tick }
  share = if waited == 0 { 0.0 } else { F64(waited) / F64(last_tick(walked)) }
  here = motion.place(formation.corner(part))
  there = Point { x: motion.place(formation.corner(part.counterpart())).x, y: here.y }
  if share <= 0.5 or there == here { return motion.standing(here) }
  if share < 0.625 { return motion.pass(here, there, (share - 0.5) * 8.0) }
  Pose { at: there, facing: Point { x: 0.0, y: here.y } }
}
