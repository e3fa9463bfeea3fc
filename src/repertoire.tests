// Dances for the tests: first some well-known ones, and then some that were made up.
import ./figures { Beats, Figure, Move }
import ./formation { LineUp }

pub fn figure(beats: Beats, move: Move) -> Figure { Figure { move, beats } }
pub fn with_next(beats: Beats, move: Move) -> Figure { Figure { move, beats, is_with_next: true } }

// By David Kaynor.
pub fn baby_rose() -> List<Figure> {
  [
    figure(4, :balance(:neighbors)),
    figure(12, :swing(:neighbors)),
    figure(8, :circle(:left, 3)),
    figure(8, :do_si_do(:partners, 2)),
    figure(4, :balance(:partners)),
    figure(12, :swing(:partners)),
    figure(8, :chain(:robin)),
    figure(8, :star(:left, 4)),
  ]
}

// By Lisa Greenleaf.
pub fn airpants() -> List<Figure> {
  [
    figure(4, :balance(:neighbors)),
    figure(12, :swing(:neighbors)),
    figure(8, :long_lines),
    figure(8, :allemande(:robins, :right, 3)),
    figure(4, :balance(:partners)),
    figure(12, :swing(:partners)),
    figure(8, :circle(:left, 3)),
    figure(8, :do_si_do(:neighbors, 3)),
  ]
}

// By Don Flaherty.
pub fn heartbeat() -> List<Figure> {
  [
    figure(4, :balance_ring),
    figure(4, :petronella),
    figure(4, :balance_ring),
    figure(4, :petronella),
    figure(4, :balance(:neighbors)),
    figure(12, :swing(:neighbors)),
    figure(6, :circle(:left, 3)),
    figure(10, :swing(:partners)),
    figure(4, :balance_ring),
    figure(4, :petronella),
    figure(4, :balance_ring),
    figure(4, :twirl),
  ]
}

// By Becky Hill.
pub fn simplicity_swing() -> List<Figure> {
  [
    figure(4, :balance(:neighbors)),
    figure(12, :swing(:neighbors)),
    figure(8, :circle(:left, 3)),
    figure(8, :swing(:partners)),
    figure(8, :long_lines),
    figure(8, :chain(:robin)),
    figure(8, :star(:left, 4)),
    with_next(8, :do_si_do(:neighbors, 2)),
  ]
}

// By Gene Hubert. It's Becket.
pub fn butter() -> List<Figure> {
  [
    figure(2, :slide(:left)),
    figure(6, :circle(:left, 3)),
    figure(8, :swing(:neighbors)),
    figure(8, :long_lines),
    figure(8, :chain(:robin)),
    figure(16, :hey(:robin, :full)),
    figure(4, :balance(:partners)),
    figure(12, :swing(:partners)),
  ]
}

// The dances above, which halls full of people have shown to work.
pub fn well_known() -> List<(LineUp, List<Figure>)> {
  [
    (:improper, baby_rose()),
    (:improper, airpants()),
    (:improper, heartbeat()),
    (:improper, simplicity_swing()),
    (:becket, butter()),
  ]
}

// The rest are made up. This one is Butter with a pass through in place of its slide.
pub fn butter_passing_through() -> List<Figure> {
  opening: List<Figure> = [
    figure(6, :circle(:left, 3)),
    figure(2, :pass_through(:along)),
    with_next(8, :swing(:neighbors)),
  ]
  opening + butter()[3..]
}

// Butter with its slide moved to the end.
pub fn butter_sliding_last() -> List<Figure> {
  [figure(8, :circle(:left, 3))] + butter()[2..7] + [figure(10, :swing(:partners)), butter()[0]]
}

// A duple improper dance with a slide.
pub fn sliding_midway() -> List<Figure> {
  [
    figure(4, :balance(:neighbors)),
    figure(12, :swing(:neighbors)),
    figure(8, :long_lines),
    figure(8, :chain(:robin)),
    figure(4, :balance(:partners)),
    figure(12, :swing(:partners)),
    figure(2, :slide(:left)),
    figure(6, :circle(:left, 3)),
    figure(8, :do_si_do(:neighbors, 2)),
  ]
}

// Butter, and made-up dances that progress by a slide too, with no warnings.
pub fn with_slides() -> List<(LineUp, List<Figure>)> {
  [
    (:becket, butter()),
    (:counterclockwise, [figure(2, :slide(:right))] + butter()[1..]),
    (:becket, butter_sliding_last()),
    (:improper, sliding_midway()),
  ]
}

// A plain dance of 64 beats, whose dancers meet the next neighbors after this many.
pub fn changing_neighbors_after(beats: Int) -> List<Figure> {
  [
    figure(beats - 2, :pause),
    figure(2, :pass_through(:along)),
    with_next(8, :do_si_do(:neighbors, 2)),
    figure(56 - beats, :pause),
  ]
}
