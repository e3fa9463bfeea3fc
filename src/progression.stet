// How far the dancers have come along the hall, and whether that's a progression.
import ./figures { Figure, Hand }
import ./formation { Formation, LineUp, Part }

// Once the dancers have moved on to the next neighbors, `formation` is that of the new hands four.
pub data Standing { line_up: LineUp, formation: Formation, has_moved_on: Bool }

pub fn Standing.start(line_up: LineUp) -> Standing {
  Standing { line_up, formation: line_up.formation(), has_moved_on: false }
}

// How many places this dancer has come from their own starting spot: down the hall for a one, and
// up it for a two. In Becket they can be one place back.
pub fn Standing.places_along(self, part: Part) -> Int {
  claim -1 <= result <= 2

  rows_down = Int(@formation.corner(part).row) - Int(@line_up.formation().corner(part).row)
  (if part.is_one { rows_down } else { -rows_down }) + (if @has_moved_on { 1 } else { 0 })
}

pub fn Standing.is_on_own_side(self, part: Part) -> Bool {
  @formation.corner(part).line == @line_up.formation().corner(part).line
}

// The verdict. It looks only at where the dancers are, and not at the figures that took them there.
pub fn Standing.has_progressed(self) -> Bool {
  claim result == every part in Part.all { @places_along(part) == 1 and @is_on_own_side(part) }

  Part.all.all(part => @places_along(part) == 1 and @is_on_own_side(part))
}

// The next neighbors are in reach once both couples have passed each other.
pub fn Standing.can_reach_next(self) -> Bool {
  @has_moved_on or Part.all.all(part => @formation.has_passed(part))
}

// Once all four have passed the next neighbors too, "next" means a third couple, who aren't
// followed.
pub fn Standing.has_passed_next(self) -> Bool {
  @has_moved_on and Part.all.all(part => @formation.has_passed(part))
}

// Takes hands four with the next neighbors, if they're in reach and that hasn't been done yet.
pub fn Standing.with_next_neighbors(self) -> Standing {
  // The dancers are grouped anew, but nobody takes a step.
  claim every part in Part.all {
    result.places_along(part) == @places_along(part)
      and result.is_on_own_side(part) == @is_on_own_side(part)
  }

  claim result.has_moved_on == (@has_moved_on or @can_reach_next())

  if @has_moved_on or not @can_reach_next() { return self }

  // The lower row of one hands four is the upper row of the next.
  Standing { ..self, formation: @formation.after(:pass_through(:along)), has_moved_on: true }
}

// Why a figure is out of reach.
pub type Hindrance =
  | slide(Hand, SlideObstacle)
  | next_not_reached
  | next_already_passed
  // Someone can't get to the person that they need, in this hands four, which may be the next one.
  | gaps(Standing)

pub type SlideObstacle = neighbors_have_changed | not_side_by_side | wrong_way

// Returns the first reason that the figure is out of reach, if there is one. It's inline so that
// `can_dance` doesn't pay for a reason that it throws away.
pub inline fn Standing.hindrance(self, figure: Figure) -> Hindrance? {
  if figure.move is :slide(way) { return :slide(way, try @slide_obstacle(way)) }
  if figure.is_with_next and not @can_reach_next() { return :next_not_reached }
  if figure.is_with_next and @has_passed_next() { return :next_already_passed }
  hands_four = @regrouped_for(figure)
  if hands_four.formation.can_dance(figure.move) { none } else { :gaps(hands_four) }
}

fn Standing.slide_obstacle(self, way: Hand) -> SlideObstacle? {
  if @has_moved_on { return :neighbors_have_changed }
  if not @formation.has_couples_on_the_sides() { return :not_side_by_side }

  // For those in the right line, who face across, left is down the hall.
  if (@formation.corner(:lark_one).line is :right) != (way is :left) { return :wrong_way }
  none
}

// The hands four that would dance the figure. This takes for granted that they can be reached, so
// other modules use `during`.
inline fn Standing.regrouped_for(self, figure: Figure) -> Standing {
  if figure.move is :slide(_) { return Standing { ..self, has_moved_on: true } }
  if figure.is_with_next { @with_next_neighbors() } else { self }
}

pub fn Standing.can_dance(self, figure: Figure) -> Bool {
  // Whoever it's with has to be in reach, and then the figure's own rule decides.
  spec has_passed = @has_moved_on or @formation.has_ones_below()
  spec has_passed_both = @has_moved_on and @formation.has_ones_below()
  claim result
    == if figure.move is :slide(way) {
      self == Standing { ..self, formation: ready_to_slide(way), has_moved_on: false }
    } else if figure.is_with_next {
      has_passed and not has_passed_both and @with_next_neighbors().formation.can_dance(figure.move)
    } else {
      @formation.can_dance(figure.move)
    }

  @hindrance(figure) is none
}

// Wherever the dance began, a slide left is from Becket, and a slide right from counterclockwise.
spec fn ready_to_slide(way: Hand) -> Formation {
  (if way is :left { LineUp.becket } else { LineUp.counterclockwise }).formation()
}

// The hands four that the dancers are in while the figure lasts, standing as they do at its start.
// For a slide, it's the one that the slide leads to.
pub inline fn Standing.during(self, figure: Figure) -> Standing {
  claim result == if @can_dance(figure) { @regrouped_for(figure) } else { self }

  // This first test is only for speed. Checking the reach of every figure here makes each key about
  // a quarter slower on a card of 100,000.
  may_regroup = figure.is_with_next or figure.move is :slide(_)
  if may_regroup and @can_dance(figure) { @regrouped_for(figure) } else { self }
}

pub fn Standing.after(self, figure: Figure) -> Standing {
  // A figure that's out of reach changes nothing, not even the neighbors while it lasts.
  claim if not @can_dance(figure) { result == self and @during(figure) == self }

  // Any other leads where its move does, with either set of neighbors.
  claim if @can_dance(figure) {
    result.formation == @during(figure).formation.after(figure.move)
  }

  if not @can_dance(figure) { return self }
  hands_four = @regrouped_for(figure)
  Standing { ..hands_four, formation: hands_four.formation.after(figure.move) }
}

// A slide takes everyone one place along their own line, to new neighbors, or else changes nothing.
pub proof fn slide_is_as_explained(start: Standing, figure: Figure, part: Part) {
  require figure.move is :slide(_)

  spec end = start.after(figure)
  claim if start.can_dance(figure) {
    end.places_along(part) == start.places_along(part) + 1
      and end.is_on_own_side(part) == start.is_on_own_side(part)
      and end.has_moved_on
      and not start.has_moved_on
  } else {
    end == start
  }
}

// What "next" means once the dancers have met the next neighbors, as the help gives it.
pub proof fn next_is_as_explained(start: Standing, figure: Figure) {
  require figure.is_with_next and start.has_moved_on

  spec plain = Figure { ..figure, is_with_next: false }
  claim if start.formation.has_ones_below() {
    not start.can_dance(figure) and start.after(figure) == start
  } else {
    start.can_dance(figure) == start.can_dance(plain) and start.after(figure) == start.after(plain)
  }
}

// In duple improper, the next neighbors are one place along for everyone, and a third couple two.
pub proof fn next_is_by_places_in_duple_improper(standing: Standing) {
  require standing.line_up is :improper

  claim every part in Part.all { standing.places_along(part) >= 0 }
  claim standing.can_reach_next() == every part in Part.all { standing.places_along(part) > 0 }
  claim standing.has_passed_next() == every part in Part.all { standing.places_along(part) == 2 }
}

// A call to go on to the next never sends all four back the way that they came.
pub proof fn next_is_never_behind(start: Standing, figure: Figure) {
  require figure.is_with_next

  claim any part in Part.all {
    start.after(figure).places_along(part) >= start.places_along(part)
  }
}

// Names a dancer of couple 1's hands four as the floor does. Couple 1 meets couple 2 and then 4.
pub fn Standing.name(self, part: Part) -> Text {
  part.role.name_in(if part.is_one { 1 } else if @has_moved_on { 4 } else { 2 })
}

// Names a neighbor who has just been left behind: couple 1 leaves 2, and couple 4 leaves 3.
pub fn former_name(part: Part) -> Text {
  part.role.name_in(if part.is_one { 3 } else { 2 })
}

// Joins names as in "Lark 1, Robin 1 and Lark 2".
pub fn Standing.names(self, parts: [Part]) -> Text {
  claim every part in parts { result.contains(@name(part)) }

  names = parts.map(part => @name(part))
  if names.size <= 1 { return names.join("") }
  "{names[..names.size - 1].join(", ")} and {names[names.size - 1]}"
}

pub fn Standing.verdict(self) -> Text {
  claim result.starts_with(if @has_progressed() { "Progresses:" } else { "Doesn't progress:" })

  if @has_progressed() {
    return "Progresses: each couple ends one place along, on the proper sides, with new neighbors."
  }

  if self == Standing.start(@line_up) { return "Doesn't progress: everyone ends where they began." }

  faults = [
    @fault(Part.all.filter(part => @places_along(part) == -1), "one place back"),
    @fault(Part.all.filter(part => @places_along(part) == 0), "no further along"),
    @fault(Part.all.filter(part => @places_along(part) == 2), "two places along"),
    @fault(Part.all.filter(part => not @is_on_own_side(part)), "on the wrong side"),
  ]
  "Doesn't progress: {faults.filter_map(fault => fault).join("; ")}."
}

fn Standing.fault(self, parts: [Part], place: Str) -> Text? {
  match parts.size {
    0 => none
    1 => "{@names(parts)} ends {place}"
    4 => "everyone ends {place}"
    else => "{@names(parts)} end {place}"
  }
}
