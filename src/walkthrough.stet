// One round of a dance, walked through figure by figure.
import ./figures { Figure }
import ./formation { Formation, LineUp, Part }
import ./progression { Standing }

// `start` counts the beats before the figure, so the first figure's is 0. `before` is where the
// last figure left the dancers, `during` is the hands four that they dance this one in, and `after`
// is where it leaves them.
pub data Step { figure: Figure, start: Size, before: Standing }

pub fn Step.end(self) -> Int { @start + @figure.beats }
pub fn Step.during(self) -> Standing { @before.during(@figure) }
pub fn Step.is_danced(self) -> Bool { @before.can_dance(@figure) }
pub fn Step.is_sliding(self) -> Bool { @figure.move is :slide(_) and @is_danced() }
pub fn Step.after(self) -> Standing { @before.after(@figure) }

pub type Walkthrough {
  pub readonly line_up: LineUp,
  pub readonly steps: List<Step>,
  pub readonly beats: Size,
  pub readonly end: Standing,
}
  // Each figure starts where and when the one before it ended.
  claim every i in 0..@steps.size {
    follows(@line_up, @steps[..i], @steps[i].start, @steps[i].before)
  }
  claim follows(@line_up, @steps, @beats, @end)

  // Places are counted from the one line-up throughout.
  claim @end.line_up == @line_up and every step in @steps { step.before.line_up == @line_up }

pub fn Walkthrough.undanced(self) -> Size {
  claim (result == 0) == every step in @steps { step.is_danced() }

  @steps.count(step => not step.is_danced())
}

// When the dancers take hands four with the next neighbors, and how they stand in the new ones.
// `slide_beats` is 0 unless it's a slide that takes them there.
pub data Change { beat: Size, formation: Formation, slide_beats: Size = 0 }

// If no figure is with the next neighbors, they're met as the next round lines up.
pub fn Walkthrough.change_of_neighbors(self) -> Change {
  claim never panics
  claim terminates
  claim result.beat <= @beats and @end.has_moved_on == (result.beat < @beats)
  claim if not @end.has_moved_on { result.formation == @line_up.formation() }
  claim result.beat + result.slide_beats <= @beats
  claim if result.slide_beats > 0 or (not @end.has_moved_on and @line_up is not :improper) {
    result.formation.has_couples_on_the_sides()
  } else {
    every part in Part.all { (result.formation.corner(part).row is :upper) == part.is_one }
  }

  claim every step in @steps { result.is_in_line_with(step) }

  proof steps_are_in_order(self)
  match @steps.first_where(step => step.during().has_moved_on) {
    some(step) => Change {
      beat: step.start,
      formation: step.during().formation,
      slide_beats: if step.is_sliding() { step.figure.beats } else { 0 },
    }
    none => Change { beat: @beats, formation: @line_up.formation() }
  }
}

pub spec fn Change.is_in_line_with(self, step: Step) -> Bool {
  if not step.during().has_moved_on { return step.start + step.figure.beats <= @beat }
  if step.before.has_moved_on {
    return step.start > @beat and step.start >= @beat + @slide_beats
  }

  step.start == @beat
    and step.during().formation == @formation
    and @slide_beats == (if step.is_sliding() { step.figure.beats } else { 0 })
}

// A dance can progress by luck while figures are out of reach, so the verdict owns up to those.
pub fn Walkthrough.verdict(self) -> Text {
  claim result.starts_with("Progresses") == @end.has_progressed()
  claim result.starts_with("Progresses, but")
    == (@end.has_progressed() and any step in @steps { not step.is_danced() })

  if @undanced() == 0 or not @end.has_progressed() { return @end.verdict() }
  "Progresses, but with {@undanced().with_noun("figure", "figures")} out of reach and not danced."
}

pub fn walk(figures: [Figure], line_up: LineUp = :improper) -> Walkthrough {
  // Every figure is walked, in order.
  claim result.line_up == line_up and result.steps.size == figures.size
  claim every i in 0..figures.size { result.steps[i].figure == figures[i] }

  var steps = List<Step>(), beats: Size = 0, standing = Standing.start(line_up)
  for at, figure in figures {
    // The next figure starts where and when those walked so far have ended.
    invariant steps.size == at and follows(line_up, steps, beats, standing)

    steps.push(Step { figure, start: beats, before: standing })
    beats += figure.beats
    standing = standing.after(figure)
  }

  Walkthrough { line_up, steps, beats, end: standing }
}

// Whether the earlier steps end at this beat, with the dancers standing like this.
spec fn follows(line_up: LineUp, earlier: [Step], beat: Int, standing: Standing) -> Bool {
  last = earlier.last() else return beat == 0 and standing == Standing.start(line_up)
  beat == last.start + last.figure.beats and standing == last.before.after(last.figure)
}

// Time only goes forward, and dancers who have moved on stay with their new neighbors.
pub proof fn steps_are_in_order(walked: Walkthrough) {
  claim every j in 0..walked.steps.size {
    every i in 0..j { is_earlier(walked.steps[i], walked.steps[j]) }
  }

  claim every step in walked.steps {
    step.start + step.figure.beats <= walked.beats
      and (walked.end.has_moved_on or not step.during().has_moved_on)
  }
}

pub spec fn is_earlier(first: Step, second: Step) -> Bool {
  first.start + first.figure.beats <= second.start
    and (second.before.has_moved_on or not first.during().has_moved_on)
}
