// Which spot of the hall each dancer is leaving at one moment, and which they're making for. The
// floor draws a path between the two.
part proofs/legs

import ./figures { Role }
import ./formation { Formation, LineUp, Part }
import ./hall { Couples, Post, Spot }
import ./playhead { Playhead, last_tick, ticks_per_beat }
import ./progression
import ./walkthrough { Change, Walkthrough }

pub data Dancer { couple: Int, role: Role }

pub fn Dancer.name(self) -> Text { @role.name_in(@couple) }
pub fn Dancer.partner(self) -> Dancer { Dancer { ..self, role: @role.other() } }

// Everyone takes part in a slide, even those whom it leaves out. They then wait across the end of
// the set, while a couple that has passed its neighbors waits to cross over.
pub type Activity = dancing | sliding | waiting_to_cross | waiting_across_the_end

// A leg is one figure, or the whole of a wait at the end. It lasts `length` ticks, of which `done`
// have gone by. Lining up takes none.
pub data Leg { activity: Activity, post: Post, from: Spot, to: Spot, done: Int, length: Int }

pub fn Leg.is_over(self) -> Bool { @done == @length }

pub fn Dancer.leg(self, walked: Walkthrough, couples: Couples, now: Playhead) -> Leg {
  require 1 <= @couple <= couples and now.tick <= last_tick(walked) and now.round < 2 * couples
  claim never panics
  claim terminates

  stage = Stage.at(walked, now)
  post = hall.post(couples, @couple, now.round + stage.changes())
  if stage.is_sliding { return stage.slide(post, @role, couples) }
  if not post.is_out(couples) { return stage.leg(post, @role) }
  wait(post, @role, couples, walked.change_of_neighbors(), now.tick, last_tick(walked))
}

// The leg that every hands four is on.
data Stage {
  has_moved_on: Bool,
  is_sliding: Bool,
  from: Formation,
  to: Formation,
  done: Int,
  length: Int,
}

fn Stage.at(walked: Walkthrough, now: Playhead) -> Stage {
  require now.tick <= last_tick(walked)
  claim never panics
  claim terminates

  index = now.step_index(walked) else return Stage {
    has_moved_on: false,
    is_sliding: false,
    from: walked.line_up.formation(),
    to: walked.line_up.formation(),
    done: 0,
    length: 0,
  }

  step = walked.steps[index]
  Stage {
    has_moved_on: step.during().has_moved_on,
    is_sliding: step.is_sliding(),
    from: step.during().formation,
    to: step.after().formation,
    done: now.tick - step.start * ticks_per_beat,
    length: step.figure.beats * ticks_per_beat,
  }
}

// How often the neighbors have changed in this round.
fn Stage.changes(self) -> Size {
  if @has_moved_on { 1 } else { 0 }
}

fn Stage.leg(self, post: Post, role: Role) -> Leg {
  Leg {
    activity: :dancing,
    post,
    from: post.spot(role, @from),
    to: post.spot(role, @to),
    done: @done,
    length: @length,
  }
}

// `post` is the one that the slide leads to, so it starts one place back.
fn Stage.slide(self, post: Post, role: Role, couples: Couples) -> Leg {
  to = post.spot(role, @to)
  from = Spot { ..to, row: if post.is_one { to.row - 1 } else { to.row + 1 } }
  Leg {
    activity: :sliding,
    post,
    from: from.round_the_end(couples),
    to: to.round_the_end(couples),
    done: @done,
    length: @length,
  }
}

// A couple waits from one change of neighbors to the next, which may be partway through a round.
// They end on the sides on which they'll be needed.
fn wait(
  post: Post,
  role: Role,
  couples: Couples,
  change: Change,
  tick: Size,
  round_ticks: Size,
) -> Leg {
  since_change = tick - (change.beat + change.slide_beats) * ticks_per_beat
  done = if since_change > 0 { since_change } else { since_change + round_ticks }
  length = round_ticks - change.slide_beats * ticks_per_beat
  from = post.spot(role, change.formation).round_the_end(couples)
  if change.formation.has_couples_on_the_sides() {
    return Leg { activity: :waiting_across_the_end, post, from, to: from, done, length }
  }

  to = Spot { ..from, line: change.formation.corner(Part.of(role, not post.is_one)).line }
  Leg { activity: :waiting_to_cross, post, from, to, done, length }
}

// Whether this dancer is in the hall, and the walk-through has this moment.
pub spec fn is_shown(dancer: Dancer, walked: Walkthrough, couples: Couples, now: Playhead) -> Bool {
  1 <= dancer.couple <= couples
    and now.round < playhead.rounds(walked, couples)
    and last_tick(walked) returns _
    and now.tick <= last_tick(walked)
}

// From each tick to the next, even into another round, a dancer either goes on with the same leg or
// starts one from the spot where the last one ended.
pub proof fn legs_join_up(
  dancer: Dancer,
  walked: Walkthrough,
  couples: Couples,
  now: Playhead,
  next: Playhead,
) {
  require is_shown(dancer, walked, couples, now) and now.next_tick(walked, couples) == next

  spec before = dancer.leg(walked, couples, now)
  spec after = dancer.leg(walked, couples, next)
  claim if before.is_over() {
    after.from == before.to and after.done == 1
  } else {
    after == Leg { ..before, done: before.done + 1 }
  }

  stages_join_up(walked, couples, now, next)
  hall.posts_follow_on(couples, dancer.couple, now.round, now.round + 1)
  spec (first, second) = (Stage.at(walked, now), Stage.at(walked, next))
  spec post = hall.post(couples, dancer.couple, now.round + first.changes())
  spec change = walked.change_of_neighbors()
  if now.tick == change.beat * ticks_per_beat and change.slide_beats == 0 {
    regrouping_moves_nobody(couples, post, dancer.role, first.to, change.formation)
  }
}

pub proof fn no_spot_is_shared(
  a: Dancer,
  b: Dancer,
  walked: Walkthrough,
  couples: Couples,
  now: Playhead,
) {
  require is_shown(a, walked, couples, now) and is_shown(b, walked, couples, now) and a != b

  spec first = a.leg(walked, couples, now)
  spec second = b.leg(walked, couples, now)
  claim first.from != second.from and first.to != second.to
  claim 0 <= first.to.row < couples

  spec changes = now.round + Stage.at(walked, now).changes()
  hall.couples_keep_apart(couples, a.couple, b.couple, changes)
}

// Whether the floor shows this dancer ending the round one place along, on the side where they
// began.
spec fn is_one_place_along(
  dancer: Dancer,
  walked: Walkthrough,
  couples: Couples,
  round: Size,
) -> Bool {
  first = dancer.leg(walked, couples, Playhead { round })
  last = dancer.leg(walked, couples, Playhead { round, tick: last_tick(walked) })
  first.is_over()
    and last.is_over()
    and last.to.line == first.to.line
    and last.to.row == first.to.row + (if first.post.is_one { 1 } else { -1 })
}

// If the verdict is "progresses", it's true of everyone who dances the whole of any round.
pub proof fn everyone_progresses(
  dancer: Dancer,
  walked: Walkthrough,
  couples: Couples,
  round: Size,
) {
  require is_shown(dancer, walked, couples, Playhead { round }) and walked.end.has_progressed()
  require not dancer.leg(walked, couples, Playhead { round }).post.is_out(couples)
  require not dancer.leg(walked, couples, Playhead { round, tick: last_tick(walked) }).post
    .is_out(couples)

  claim is_one_place_along(dancer, walked, couples, round)

  last_stage_is_the_end(walked, round)
  hall.posts_follow_on(couples, dancer.couple, round, round + 1)
}

// If it isn't, the floor shows why. Couples 1 and 4 are never out in the first round.
pub proof fn someone_shows_the_fault(walked: Walkthrough, couples: Couples) {
  require last_tick(walked) returns _ and not walked.end.has_progressed()

  claim not (is_one_place_along(Dancer { couple: 1, role: :lark }, walked, couples, 0)
    and is_one_place_along(Dancer { couple: 1, role: :robin }, walked, couples, 0)
    and is_one_place_along(Dancer { couple: 4, role: :lark }, walked, couples, 0)
    and is_one_place_along(Dancer { couple: 4, role: :robin }, walked, couples, 0))

  last_stage_is_the_end(walked, 0)
}

// A wait is at one end of the hall, and turns the couple round. With any slide that leads to it, it
// lasts as long as a round.
pub proof fn waits_one_round(
  dancer: Dancer,
  walked: Walkthrough,
  couples: Couples,
  now: Playhead,
  next: Playhead,
) {
  require is_shown(dancer, walked, couples, now) and now.next_tick(walked, couples) == next
  require dancer.leg(walked, couples, now).post.is_out(couples)

  spec waiting = dancer.leg(walked, couples, now)
  spec after = dancer.leg(walked, couples, next)
  spec change = walked.change_of_neighbors()
  spec slide_ticks = change.slide_beats * ticks_per_beat
  spec is_sliding = waiting.activity is :sliding
  claim waiting.length == (if is_sliding { slide_ticks } else { last_tick(walked) - slide_ticks })
  claim 0 <= waiting.done <= waiting.length
  claim waiting.to.row == (if waiting.post.is_one { couples - 1 } else { 0 })
  claim is_sliding or waiting.from.row == waiting.to.row
  claim if waiting.is_over() {
    if is_sliding and slide_ticks < last_tick(walked) {
      after.post == waiting.post and after.activity is :waiting_across_the_end
    } else {
      not after.post.is_out(couples) and after.post.is_one != waiting.post.is_one
    }
  }

  // After a slide, or in Becket with no change of neighbors, they have the robin on the right as
  // they face the others, and stay there. Otherwise they cross over, unless the dance brings both
  // larks to the next neighbors in one line.
  spec met = change.formation
  claim if slide_ticks > 0 or (walked.line_up is not :improper and not walked.end.has_moved_on) {
    (waiting.to.line is :right) == ((dancer.role is :robin) == waiting.post.is_one)
      and (is_sliding or waiting.from == waiting.to)
  } else {
    (waiting.from.line == waiting.to.line)
      == (met.corner(:lark_one).line == met.corner(:lark_two).line)
  }

  stages_join_up(walked, couples, now, next)
}

// In any round, and at the ends too, a slide takes both partners one place at once, and they start
// and end it side by side.
pub proof fn slide_keeps_couples_together(
  couple: Int,
  walked: Walkthrough,
  couples: Couples,
  now: Playhead,
  index: Size,
) {
  require is_shown(Dancer { couple, role: :lark }, walked, couples, now)
  require now.step_index(walked) == index and walked.steps[index].is_sliding()

  spec lark = Dancer { couple, role: :lark }.leg(walked, couples, now)
  spec robin = Dancer { couple, role: :robin }.leg(walked, couples, now)
  claim lark.activity is :sliding and robin == Leg { ..lark, from: robin.from, to: robin.to }
  claim are_next_to(lark.from, robin.from) and are_next_to(lark.to, robin.to)
  claim are_next_to(lark.from, lark.to) and are_next_to(robin.from, robin.to)

  // One of them follows the other.
  claim if walked.steps[index].figure.move is :slide(:left) {
    robin.to == lark.from
  } else {
    lark.to == robin.from
  }

  spec step = walked.steps[index]
  spec stage = Stage.at(walked, now)
  spec post = hall.post(couples, couple, now.round + 1)
  prove stage.is_sliding and stage.has_moved_on and stage.to == step.before.formation
  prove lark == stage.slide(post, :lark, couples) and robin == stage.slide(post, :robin, couples)
  prove stage.to
    == (if step.figure.move is :slide(:left) {
      LineUp.becket
    } else {
      LineUp.counterclockwise
    }).formation()
}

spec fn are_next_to(a: Spot, b: Spot) -> Bool {
  if a.line == b.line { a.row == b.row + 1 or b.row == a.row + 1 } else { a.row == b.row }
}
