// Ways to get the dancers anywhere, for tests that have to start from every place.
import ./figures { Figure }
import ./formation { Formation, LineUp }
import ./progression { Standing }
import ./repertoire { figure, with_next }
import ./walkthrough

// Returns a short run of figures to each standing that can be reached from this one.
pub fn from(start: Standing) -> List<(Standing, List<Figure>)> {
  moves = [
    figure(8, :circle(:left, 1)),
    figure(8, :allemande(:ones, :right, 1)),
    figure(8, :do_si_do(:larks, 1)),
    with_next(8, :pause),
  ]
  var found: List<(Standing, List<Figure>)> = [(start, [])], next = 0
  while next < found.size {
    (standing, route) = copy found[next]
    for move in moves {
      reached = standing.after(move)
      if not found.any(known => known.0 == reached) { found.push((reached, route + [move])) }
    }

    next += 1
  }

  found
}

// There are 24 ways to stand with the first neighbors, and 24 with the next.
pub const all: List<List<Figure>> = all_from(:improper)

pub fn all_from(line_up: LineUp) -> List<List<Figure>> {
  from(Standing.start(line_up)).map(known => known.1)
}

expect LineUp.all.all(line_up => all_from(line_up).size == 48)

// Every way that four dancers can stand.
pub const formations: List<Formation> = from(Standing.start(:improper))
  .filter(known => not known.0.has_moved_on)
  .map(known => known.0.formation)

expect formations.size == 24

pub type ShortDance = List<Figure> where it.size <= 6

// Adds whatever figures it takes for the dance to progress.
pub fn completed(dance: [Figure], line_up: LineUp = :improper) -> List<Figure> {
  (_, route) = from(walkthrough.walk(dance, line_up).end)
      .first_where(known => known.0.has_progressed())
    else panic("any dance can be made to progress")
  dance + route
}

// Makes a dance of these figures that progresses by a slide. The slide comes after as many of them
// as keep the first neighbors, with whatever it takes to get ready for it.
pub fn with_slide(dance: [Figure], line_up: LineUp) -> List<Figure> {
  steps = walkthrough.walk(dance, line_up).steps
  at = steps.find_where(step => step.after().has_moved_on) else steps.size
  slide = figure(2, :slide(if dance.size % 2 == 0 { :left } else { :right }))
  (_, route) = from(walkthrough.walk(dance[..at], line_up).end)
      .first_where(known => known.0.can_dance(slide))
    else panic("the dancers can get ready to slide")
  completed(dance[..at] + route + [slide] + dance[at..], line_up)
}
