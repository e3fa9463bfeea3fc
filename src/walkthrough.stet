// One round of a dance, walked through figure by figure.
import ./figures { Figure }
import ./progression { Standing }

// `start` counts the beats before the figure, so the first figure's is 0.
pub data Step { figure: Figure, start: Size, before: Standing }

pub fn Step.end(self) -> Int { @start + @figure.beats }
pub fn Step.ready(self) -> Standing { @before.ready_for(@figure) }
pub fn Step.is_danced(self) -> Bool { @before.can_dance(@figure) }
pub fn Step.after(self) -> Standing { @before.after(@figure) }

pub type Walkthrough {
  pub readonly steps: List<Step>,
  pub readonly beats: Size,
  pub readonly end: Standing,
}
  // Each figure starts where and when the one before it ended.
  claim every i in 0..@steps.size { follows(@steps[..i], @steps[i].start, @steps[i].before) }
  claim follows(@steps, @beats, @end)

pub fn Walkthrough.undanced(self) -> Size { @steps.count(step => not step.is_danced()) }

// A dance can progress by luck while figures are out of reach, so the verdict owns up to those.
pub fn Walkthrough.verdict(self) -> Text {
  claim result.starts_with("Progresses") == @end.has_progressed()
  claim result.starts_with("Progresses, but")
    == (@end.has_progressed() and any step in @steps { not step.is_danced() })

  if @undanced() == 0 or not @end.has_progressed() { return @end.verdict() }
  "Progresses, but with {@undanced().with_noun("figure", "figures")} out of reach and not danced."
}

pub fn walk(figures: [Figure]) -> Walkthrough {
  // Every figure is walked, in order.
  claim result.steps.size == figures.size
  claim every i in 0..figures.size { result.steps[i].figure == figures[i] }

  var steps = List<Step>(), beats: Size = 0, standing = Standing.start()
  for at, figure in figures {
    invariant steps.size == at and follows(steps, beats, standing)

    steps.push(Step { figure, start: beats, before: standing })
    beats += figure.beats
    standing = standing.after(figure)
  }

  Walkthrough { steps, beats, end: standing }
}

// Whether the earlier steps end at this beat, with the dancers standing like this.
spec fn follows(earlier: [Step], beat: Int, standing: Standing) -> Bool {
  last = earlier.last() else return beat == 0 and standing == Standing.start()
  beat == last.start + last.figure.beats and standing == last.before.after(last.figure)
}
