// The steps by which the rules in legs.stet are proved.
part of legs

// Whether the second formation is the first, grouped into the next hands fours.
spec fn is_regrouping(before: Formation, after: Formation) -> Bool {
  every part in Part.all {
    after.corner(part) == before.corner(part).along()
      and (after.corner(part).row is :upper) == part.is_one
  }
}

proof fn regrouping_moves_nobody(
  couples: Couples,
  post: Post,
  role: Role,
  before: Formation,
  after: Formation,
) {
  require 0 <= post.row < couples and is_regrouping(before, after)

  claim if not post.is_out(couples) {
    post.next(couples).spot(role, after) == post.spot(role, before)
  }

  claim if post.is_out(couples) {
    post.next(couples).spot(role, after) == Spot {
      row: post.spot(role, after).row,
      line: after.corner(Part.of(role, not post.is_one)).line,
    }
  }
}

spec fn is_slide_of(stage: Stage, change: Change, tick: Int) -> Bool {
  stage.from == change.formation
    and stage.to == change.formation
    and stage.done == tick - change.beat * ticks_per_beat
    and stage.length == change.slide_beats * ticks_per_beat
}

proof fn stages_join_up(walked: Walkthrough, couples: Couples, now: Playhead, next: Playhead) {
  require last_tick(walked) returns _ and now.tick <= last_tick(walked)
  require now.next_tick(walked, couples) == next

  spec first = Stage.at(walked, now)
  spec second = Stage.at(walked, next)
  spec change = walked.change_of_neighbors()

  // A slide on the first beat follows the last tick of the round before.
  spec is_change =
    next.tick == change.beat * ticks_per_beat + 1 or (now.tick == change.beat * ticks_per_beat)
  spec slide_end = (change.beat + change.slide_beats) * ticks_per_beat
  claim 0 < change.beat + change.slide_beats <= walked.beats
  claim first.is_sliding == (change.beat * ticks_per_beat < now.tick <= slide_end)
  claim second.is_sliding == (change.beat * ticks_per_beat < next.tick <= slide_end)
  claim if first.is_sliding { is_slide_of(first, change, now.tick) }
  claim if second.is_sliding { is_slide_of(second, change, next.tick) }
  claim first.has_moved_on == (now.tick > change.beat * ticks_per_beat)
  claim next.round + second.changes()
    == now.round + first.changes() + (if is_change { 1 } else { 0 })
  claim if first.done != first.length {
    not is_change and second == Stage { ..first, done: first.done + 1 }
  }

  claim if first.done == first.length { second.done == 1 }
  claim if first.done == first.length and not is_change { second.from == first.to }
  claim if is_change {
    second.from == change.formation
      and (if second.is_sliding {
        first.to == second.from
      } else {
        is_regrouping(first.to, second.from)
      })
  }

  walkthrough.steps_are_in_order(walked)
  spec index = now.step_index(walked)
  if index is some(i) {
    prove change.is_in_line_with(walked.steps[i])
    prove first.has_moved_on == walked.steps[i].during().has_moved_on
    prove first.to == walked.steps[i].after().formation
    prove walked.steps[i].after().has_moved_on == first.has_moved_on
    if i + 1 < walked.steps.size {
      prove change.is_in_line_with(walked.steps[i + 1])
      prove walked.steps[i + 1].before == walked.steps[i].after()
        and walked.steps[i + 1].start == walked.steps[i].end()
    } else {
      prove walked.end == walked.steps[i].after() and walked.beats == walked.steps[i].end()
    }
  }

  prove walked.steps[0].before == progression.Standing.start(walked.line_up)
  prove next.step_index(walked)
    == (if now.tick == 0 or next.round != now.round {
      0
    } else if index is some(i) and now.tick == walked.steps[i].end() * ticks_per_beat {
      i + 1
    } else {
      index
    })
}

proof fn last_stage_is_the_end(walked: Walkthrough, round: Size) {
  require last_tick(walked) returns _

  spec last = Stage.at(walked, Playhead { round, tick: last_tick(walked) })
  claim last.done == last.length
    and last.to == walked.end.formation
    and last.has_moved_on == walked.end.has_moved_on

  walkthrough.steps_are_in_order(walked)
}
