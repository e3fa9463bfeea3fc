// A dance laid against the tune, in rows that each lie within one phrase.
import ./figures { phrase_beats, tune_beats }
import ./timing
import ./walkthrough { Walkthrough }

// A figure that runs into the next phrase is continued on another row.
pub type Entry = begins(Size) | continues(Size) | unfilled

// `start` counts the beats before the row.
pub data Row { entry: Entry, start: Size, beats: Size }

pub fn rows(walked: Walkthrough) -> List<Row> {
  var laid = List<Row>()
  for index, step in walked.steps { lay(edit laid, :begins(index), step.start, step.end()) }
  lay(edit laid, :unfilled, walked.beats, tune_beats)
  laid
}

fn lay(edit laid: List<Row>, first: Entry, from: Size, to: Int) {
  var entry = first, start = from
  while start < to {
    beats = min(to - start, timing.beats_left_in_phrase(start))
    laid.push(Row { entry, start, beats })
    start += beats
    if entry is :begins(index) { entry = :continues(index) }
  }
}

// Names the phrase that this row opens, or is blank. The beats that the tune has no room for are
// "++".
pub fn Row.heading(self) -> Str {
  if @start % phrase_beats != 0 { return "  " }
  timing.phrase_at(@start) else "++"
}
