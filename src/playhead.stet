// A moment in a walk-through of several rounds.
import ./hall { Couples }
import ./walkthrough { Step, Walkthrough }

pub const ticks_per_beat = 8

// Both count from 0. At tick 0 the dancers are lined up, and the tick at which a figure ends
// belongs to that figure.
pub data Playhead { round: Size = 0, tick: Size = 0 }

// A dance that progresses goes on until everyone is home. One that doesn't can't be danced twice.
pub fn rounds(walked: Walkthrough, couples: Couples) -> Size {
  if walked.end.has_progressed() { 2 * couples } else { 1 }
}

pub fn last_tick(walked: Walkthrough) -> Size { walked.beats * ticks_per_beat }

// Returns the position of the figure that's being danced.
pub fn Playhead.step_index(self, walked: Walkthrough) -> Size? {
  require @tick <= last_tick(walked)
  claim never panics
  claim terminates
  claim (result is none) == (@tick == 0)
  claim if result is some(index) {
    index < walked.steps.size
      and walked.steps[index].start * ticks_per_beat
        < @tick
        <= walked.steps[index].end() * ticks_per_beat
  }

  if @tick == 0 { return none }
  walked.steps.partition_point(step => step.end() * ticks_per_beat < @tick)
}

// The share of the step that has been danced.
pub fn Playhead.done(self, step: Step) -> F64 {
  F64(@tick - step.start * ticks_per_beat) / F64(step.figure.beats * ticks_per_beat)
}

// The beat that's being danced, counting from 1.
pub fn Playhead.beat(self) -> Size { @tick.ceil_div(ticks_per_beat) }

// This and the next three return none if there's no further to go.
pub fn Playhead.next_tick(self, walked: Walkthrough, couples: Couples) -> Playhead? {
  if @tick < last_tick(walked) { return Playhead { ..self, tick: @tick + 1 } }
  Playhead { ..self, tick: 1 }.next_round(walked, couples)
}

pub fn Playhead.next_beat(self, walked: Walkthrough, couples: Couples) -> Playhead? {
  next = try @next_tick(walked, couples)
  Playhead { ..next, tick: next.beat() * ticks_per_beat }
}

pub fn Playhead.next_round(self, walked: Walkthrough, couples: Couples) -> Playhead? {
  if @round + 1 < rounds(walked, couples) { Playhead { ..self, round: @round + 1 } } else { none }
}

pub fn Playhead.previous_beat(self, walked: Walkthrough) -> Playhead? {
  if @tick > 0 {
    return Playhead { ..self, tick: (@beat() - 1) * ticks_per_beat }
  }

  if @round == 0 { return none }
  Playhead { round: @round - 1, tick: last_tick(walked) - ticks_per_beat }
}
