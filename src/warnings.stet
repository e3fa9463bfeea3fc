// What a caller should know before trying a dance. Warnings only inform: nothing that edits or
// saves a dance depends on them.
import ./figures { Hand, Move, tune_beats }
import ./formation { Gap, Part }
import ./hands { Handover, Hold }
import ./progression { SlideObstacle, Standing }
import ./timing { Awkwardness }
import ./walkthrough { Step, Walkthrough }

pub type Topic = reach | hands | timing

// `elapsed` counts the beats before the trouble. `figure` is none if it's about the whole dance.
pub data Warning { topic: Topic, elapsed: Size, figure: Size?, detail: Text }

pub fn Warning.text(self) -> Text {
  claim result.starts_with("Beat {@elapsed + 1} (") and result.ends_with(@detail)

  "{timing.beat_name(@elapsed)}: {@detail}"
}

// Returns the warnings figure by figure, and then any about the whole dance.
pub fn find(walked: Walkthrough) -> List<Warning> {
  // No trouble goes without a warning, on the first beat of its figure, that names the dancers.
  claim every index in 0..walked.steps.size { is_reported(walked, index, result) }
  claim if walked.beats != 64 {
    result.any(warning => warning.figure is none and warning.topic is :timing)
  }

  // There are no false alarms.
  claim every warning in result { is_deserved(walked, warning) }

  var found = List<Warning>()
  for index in 0..walked.steps.size { found.append(find_for_step(walked, index)) }

  if length_warning(walked.beats) is some(warning) { found.push(warning) }
  found
}

spec fn is_reported(walked: Walkthrough, index: Size, found: [Warning]) -> Bool {
  step = walked.steps[index]
  (step.is_danced()
      or found.any(
        warning => warning.is_about(:reach, index, step.start)
          and names_the_stranded(warning.detail, step)
      ))
    and (not has_busy_hand(walked, index)
      or found.any(
        warning => warning.is_about(:hands, index, step.start)
          and names_busy_hands(warning.detail, walked, index)
      ))
    and every fault in timing.awkwardness(step.figure, step.start) {
      found.has(timing_warning(step, index, fault))
    }
}

spec fn is_deserved(walked: Walkthrough, warning: Warning) -> Bool {
  index = warning.figure else return walked.beats != 64
  step = walked.steps.get(index) else return false
  warning.elapsed == step.start and match warning.topic {
    :reach => not step.is_danced()
    :hands => has_busy_hand(walked, index)
    :timing => not timing.awkwardness(step.figure, step.start).is_empty()
  }
}

spec fn has_busy_hand(walked: Walkthrough, index: Size) -> Bool {
  any part in Part.all { busy_hold(walked, index, part) is not none }
}

// The hold that keeps this dancer from starting the figure. It's from the figure that was danced
// just before, which for the first is the last, if there's another round with no music to wait for.
spec fn busy_hold(walked: Walkthrough, index: Size, part: Part) -> Hold? {
  if index == 0 and (walked.beats < 64 or not walked.end.has_progressed()) { return none }
  previous = try if index == 0 { walked.steps.last() } else { walked.steps.get(index - 1) }
  step = try walked.steps.get(index)
  if not previous.is_danced() or not step.is_danced() { return none }

  // The neighbors change once in each round.
  changes_before = if previous.during().has_moved_on { 1 } else { 0 }
  changes_now = (if index == 0 { 1 } else { 0 }) + (if step.during().has_moved_on { 1 } else { 0 })
  Handover {
    from: previous.figure.move,
    to: step.figure.move,
    is_regrouped: changes_now != changes_before,
  }.busy(part)
}

// Whether the text names everyone who can't do the figure.
spec fn names_the_stranded(text: Str, step: Step) -> Bool {
  hands_four = if step.figure.is_with_next {
    step.before.with_next_neighbors()
  } else {
    step.before
  }

  if step.figure.move is :slide(_)
      or (step.figure.is_with_next
        and hands_four.has_moved_on
        and hands_four.formation.has_ones_below()) {
    return every part in Part.all { text.contains(hands_four.name(part)) }
  }

  if hands_four.has_moved_on or not step.figure.is_with_next {
    return names_gaps(text, hands_four, step.figure.move)
  }

  every part in Part.all {
    if (hands_four.formation.corner(part).row is :upper) == part.is_one {
      text.contains(hands_four.name(part))
    }
  }
}

// Whether it names everyone who can't reach someone, and the person that they can't reach.
spec fn names_gaps(text: Str, hands_four: Standing, move: Move) -> Bool {
  every part in Part.all {
    if hands_four.formation.gap(move, part) is some(gap) {
      text.contains(hands_four.name(part)) and text.contains(hands_four.name(gap.other))
    }
  }
}

spec fn names_busy_hands(text: Str, walked: Walkthrough, index: Size) -> Bool {
  step = walked.steps.get(index) else return false
  standing = if index == 0 { walked.end.with_next_neighbors() } else { step.during() }
  every part in Part.all {
    if busy_hold(walked, index, part) is not none { text.contains(standing.name(part)) }
  }
}

spec fn Warning.is_about(self, topic: Topic, index: Size, elapsed: Int) -> Bool {
  @topic == topic and @figure == some(index) and @elapsed == elapsed
}

fn find_for_step(walked: Walkthrough, index: Size) -> List<Warning> {
  require index < walked.steps.size
  claim is_reported(walked, index, result)
  claim every warning in result { is_deserved(walked, warning) }

  step = walked.steps[index]
  var found = List<Warning>()
  if reach_warning(step, index) is some(warning) { found.push(warning) }
  if hands_warning(walked, index) is some(warning) { found.push(warning) }
  found
    + timing.awkwardness(step.figure, step.start).map(fault => timing_warning(step, index, fault))
}

fn reach_warning(step: Step, index: Size) -> Warning? {
  // Nobody is left standing without a warning, which is for the figure's first beat.
  claim (result is none) == step.is_danced()
  claim if result is some(warning) {
    warning.elapsed == step.start and names_the_stranded(warning.detail, step)
  }

  before = step.before
  reason = match try before.hindrance(step.figure) {
    :slide(way, obstacle) =>
      "{before.names(Part.all)} can't slide, since {slide_reason(obstacle, way)}"
    :next_not_reached => {
      behind = Part.all.filter(part => not before.formation.has_passed(part))
      "{before.names(behind)} can't reach the next neighbors without first passing these ones"
    }
    :next_already_passed =>
      "{before.names(Part.all)} have already passed the next neighbors. Leave off \"next\" to stay "
        + "with that couple"
    :gaps(hands_four) => gaps_text(hands_four, step.figure.move)
  }

  Warning { topic: :reach, elapsed: step.start, figure: index, detail: "{reason}. Nobody moves." }
}

fn slide_reason(obstacle: SlideObstacle, way: Hand) -> Text {
  match obstacle {
    :neighbors_have_changed => "the neighbors have already changed in this round"
    :not_side_by_side => "the partners aren't side by side in one line, with the robin on the right"
    :wrong_way => "it would take the ones up the hall. Have them slide {way.other().name} instead"
  }
}

fn gaps_text(hands_four: Standing, move: Move) -> Text {
  claim names_gaps(result, hands_four, move)

  var phrases = List<Text>(), named = List<Part>()
  for part in Part.all {
    gap = hands_four.formation.gap(move, part) else continue
    if named.has(part) { continue }
    named.push(gap.other)
    phrases.push(gap_text(hands_four, part, gap))
  }

  phrases.join("; ")
}

fn gap_text(standing: Standing, part: Part, gap: Gap) -> Text {
  claim result.contains(standing.name(part)) and result.contains(standing.name(gap.other))

  (dancer, other) = (standing.name(part), standing.name(gap.other))
  match gap.obstacle {
    :across_the_set => "{dancer} can't reach {other} across the set"
    :on_the_diagonal => "{dancer} can't reach {other} on the diagonal"
    :not_on_the_diagonal => "{dancer} can't reach {other} through the middle"
    :on_the_wrong_side => "{dancer} is out of reach on {other}'s left"
  }
}

// Returns how the figure before this one gives way to it, if both are danced with no gap between.
// The first figure follows the last, in a dance that fills the tune and goes on to another round.
fn handover_to(walked: Walkthrough, index: Size) -> Handover? {
  require index < walked.steps.size
  claim every part in Part.all {
    (if result is some(handover) { handover.busy(part) } else { none })
      == busy_hold(walked, index, part)
  }

  step = walked.steps[index]
  if index == 0 and not (walked.beats >= tune_beats and walked.end.has_progressed()) { return none }
  previous = walked.steps[if index == 0 { walked.steps.size - 1 } else { index - 1 }]
  if not (previous.is_danced() and step.is_danced()) { return none }

  is_regrouped = not previous.during().has_moved_on and (index == 0 or step.during().has_moved_on)
  Handover { from: previous.figure.move, to: step.figure.move, is_regrouped }
}

fn hands_warning(walked: Walkthrough, index: Size) -> Warning? {
  require index < walked.steps.size
  claim (result is not none) == has_busy_hand(walked, index)
  claim if result is some(warning) { names_busy_hands(warning.detail, walked, index) }

  step = walked.steps[index]
  handover = try handover_to(walked, index)

  // By the time the first figure comes round again, couple 1 is with its next neighbors.
  standing = if index == 0 { walked.end.with_next_neighbors() } else { step.during() }
  phrases = Part.all.filter_map(part => {
    busy_text(standing, part, try handover.busy(part), handover.is_regrouped)
  })

  if phrases.is_empty() { return none }

  again = if index == 0 { "As the dance repeats, " } else { "" }
  detail = "{again}{phrases.join("; ")}."
  Warning { topic: :hands, elapsed: step.start, figure: index, detail }
}

fn busy_text(standing: Standing, part: Part, hold: Hold, is_regrouped: Bool) -> Text {
  claim result.starts_with("{standing.name(part)}'s {hold.hand.name} hand is busy")

  holder = match hold.grip {
    :star => "in the star"
    :person(other) if is_regrouped and other != part.partner() =>
      "with {progression.former_name(other)}"
    :person(other) => "with {standing.name(other)}"
  }

  "{standing.name(part)}'s {hold.hand.name} hand is busy {holder}"
}

fn timing_warning(step: Step, index: Size, fault: Awkwardness) -> Warning {
  claim result.topic is :timing and result.figure == index and result.elapsed == step.start
  claim result.detail.contains(match fault {
    :rushed => "is rushed"
    :drags => "drags"
    :off_the_beat => "misses the strong beat"
    :crosses_phrase => "past the end of its phrase"
  })

  (call, beats) = (step.figure.call(), step.figure.beats.with_noun("beat", "beats"))
  usual = timing.comfort(step.figure.move).text()
  detail = match fault {
    :rushed => "{call} is rushed in {beats}. It takes {usual}."
    :drags => "{call} drags over {beats}. It takes {usual}."
    :off_the_beat => "{call} misses the strong beat, which is 1, 5, 9 or 13 of a phrase."
    :crosses_phrase => {
      over = step.figure.beats - timing.beats_left_in_phrase(step.start)
      "{call} runs {over.with_noun("beat", "beats")} past the end of its phrase."
    }
  }

  Warning { topic: :timing, elapsed: step.start, figure: index, detail }
}

fn length_warning(beats: Size) -> Warning? {
  claim (result is none) == (beats == 64)

  if beats == tune_beats { return none }
  difference = (beats - tune_beats).abs().with_noun("beat", "beats")
  detail = if beats < tune_beats {
    "The dance ends with {difference} of the tune still to fill."
  } else {
    "The dance runs {difference} longer than the tune."
  }

  Warning { topic: :timing, elapsed: min(beats, tune_beats), figure: none, detail }
}
