// The path that each dancer of a hands four walks during a figure.
//
// The middle of the four is the origin, and the corners are one unit from it each way. Apart from a
// swing's, the paths are worked out without asking where the figure ends, so that the tests can
// check the two against each other.
import math { pi }
import ./figures { Hand, Role, Who }
import ./formation { Corner, Formation, LineUp, Part }
import ./point { Point, origin }
import ./walkthrough { Step }

// `hand` is where the dancer's hand is joined with someone else's, if it is.
pub data Pose { at: Point, facing: Point, hand: Point? = none }

pub fn place(corner: Corner) -> Point {
  Point {
    x: if corner.line is :left { -1.0 } else { 1.0 },
    y: if corner.row is :upper { -1.0 } else { 1.0 },
  }
}

// Stands facing the neighbors, who in Becket are across the set.
pub fn lined_up(line_up: LineUp, part: Part) -> Pose {
  at = place(line_up.formation().corner(part))
  if line_up is :improper { Pose { at, facing: way_ahead(part) } } else { standing(at) }
}

// The ones go down the hall, and the twos go up.
fn way_ahead(part: Part) -> Point {
  Point { x: 0.0, y: if part.is_one { 1.0 } else { -1.0 } }
}

// Returns a dancer's pose when a share `done` of the step, from 0 to 1, has been danced.
pub fn pose(step: Step, part: Part, done: F64) -> Pose {
  formation = step.during().formation
  corner = formation.corner(part)
  here = place(corner)
  if not step.is_danced() { return standing(here) }

  match step.figure.move {
    :swing(who) => swing(step, who, part, done)
    :balance(who) =>
      balance(here, other_place(formation, who, part) else return standing(here), done)
    :balance_ring => in_ring(here.times(1.0 - 0.4 * arch(done)))
    :allemande(who, hand, halves) => {
      there = other_place(formation, who, part) else return standing(here)
      allemande(here, there, sense(hand) * F64(halves) / 2.0, done)
    }
    :do_si_do(who, halves) => {
      there = other_place(formation, who, part) else return standing(here)
      Pose { at: orbit(here, there, F64(halves) / 2.0, 0.65, done), facing: here.to(there) }
    }
    :circle(hand, quarters) => in_ring(here.turned(-sense(hand) * F64(quarters) / 4.0 * done))
    :star(hand, quarters) => {
      at = orbit(here, here.times(-1.0), sense(hand) * F64(quarters) / 4.0, 1.1, done)
      Pose { at, facing: at.turned(sense(hand) / 4.0), hand: origin }
    }
    :chain(role) => chain(corner, role, part.role == role, done)
    :right_and_left => right_and_left(corner, done)
    :hey(role, length) =>
      hey(here, part.role == role, if length is :half { done / 2.0 } else { done })
    :long_lines => {
      at = Point { x: here.x * (1.0 - 0.6 * arch(done)), y: here.y }
      Pose { ..standing(at), hand: Point { x: at.x, y: 0.0 } }
    }
    :pass_through(:along) => pass(here, place(corner.along()), done)
    :pass_through(:across) => pass(here, place(corner.across()), done)
    :petronella => Pose {
      at: here.turned(-done / 4.0),
      facing: here.to(origin).turned(0.75 * done),
    }
    :twirl => twirl(here, place(formation.corner(part.partner())), part.role, done)
    :pause => standing(here)
    // A slide that's danced may go round the end of the set, so scene.stet draws it.
    :slide(_) => standing(here)
  }
}

fn other_place(formation: Formation, who: Who, part: Part) -> Point? {
  place(formation.corner(try part.paired_with(who)))
}

// Turning by the right hand goes clockwise.
fn sense(hand: Hand) -> F64 {
  if hand is :right { 1.0 } else { -1.0 }
}

// Rises from 0 to 1 and falls back, as `done` goes from 0 to 1.
fn arch(done: F64) -> F64 { (pi * done).sin() }

pub fn standing(at: Point) -> Pose { Pose { at, facing: Point { x: -at.x, y: 0.0 } } }

// Each dancer's hand is drawn to the next one round, which closes the ring.
fn in_ring(at: Point) -> Pose { Pose { at, facing: at.to(origin), hand: at.turned(0.25) } }

fn balance(here: Point, there: Point, done: F64) -> Pose {
  Pose {
    at: here.toward(there, 0.25 * arch(done)),
    facing: here.to(there),
    hand: here.toward(there, 0.5),
  }
}

// Goes clockwise round someone who does the same. They close in to `radius` in the first sixth of a
// turn, to keep clear of the next hands four, and open out in the last.
fn orbit(here: Point, there: Point, turns: F64, radius: F64, done: F64) -> Point {
  middle = here.toward(there, 0.5)
  spoke = middle.to(here)
  closeness = min(1.0, 6.0 * turns.abs() * min(done, 1.0 - done))
  middle.plus(spoke.times(1.0 - closeness * (1.0 - radius / spoke.length())).turned(turns * done))
}

fn allemande(here: Point, there: Point, turns: F64, done: F64) -> Pose {
  (at, middle) = (orbit(here, there, turns, 0.6, done), here.toward(there, 0.5))
  Pose { at, facing: middle.to(at).turned(if turns > 0.0 { 0.25 } else { -0.25 }), hand: middle }
}

// The pair goes round about once in four beats, and half a turn more if they're to change places.
fn swing(step: Step, who: Who, part: Part, done: F64) -> Pose {
  formation = step.during().formation
  here = place(formation.corner(part))
  there = other_place(formation, who, part) else return standing(here)
  is_trading = step.after().formation.corner(part) != formation.corner(part)
  turns = F64(step.figure.beats / 4) + if is_trading { 0.5 } else { 0.0 }
  (at, middle) = (orbit(here, there, turns, 0.45, done), here.toward(there, 0.5))

  // A couple opens out across the set only on a side. Two larks or two robins aren't a couple, so
  // they do on the diagonal too.
  ends_across = if who is :larks | :robins { here.y != there.y } else { here.x == there.x }
  facing = if done < 0.95 {
    at.to(middle)
  } else if ends_across {
    standing(at).facing
  } else {
    way_ahead(part)
  }

  Pose { at, facing, hand: middle }
}

// Keeps to the left, so as to pass right shoulders.
pub fn pass(here: Point, there: Point, done: F64) -> Pose {
  facing = here.to(there)
  Pose { at: here.toward(there, done).plus(facing.turned(-0.25).times(0.2 * arch(done))), facing }
}

// The two on a side wheel halfway round as one, from facing out to facing in.
fn courtesy_turn(corner: Corner, turns: F64, done: F64) -> Pose {
  here = place(corner)
  middle = Point { x: here.x, y: 0.0 }
  Pose {
    at: orbit(here, place(corner.along()), turns, 0.6, done),
    facing: middle.turned(turns * done),
    hand: middle,
  }
}

fn right_and_left(corner: Corner, done: F64) -> Pose {
  if done < 0.5 {
    return pass(place(corner), place(corner.across()), 2.0 * done)
  }

  courtesy_turn(corner.across(), -0.5, 2.0 * done - 1.0)
}

// Two pull by in the middle, while the others slide along to make room for them.
fn chain(corner: Corner, role: Role, is_crossing: Bool, done: F64) -> Pose {
  (here, meeting) = (place(corner), if is_crossing { corner.across() } else { corner.along() })
  if done >= 0.5 {
    return courtesy_turn(meeting, if role is :robin { -0.5 } else { 0.5 }, 2.0 * done - 1.0)
  }

  straight = here.toward(place(meeting), 2.0 * done)
  if not is_crossing { return standing(straight) }
  Pose {
    at: Point { x: straight.x, y: here.y * (1.0 - 1.35 * arch(2.0 * done)) },
    facing: here.to(place(meeting)),
    hand: if done < 0.3 { origin } else { none },
  }
}

// All four follow one track of three loops, a quarter of it apart. It runs through the corners,
// inward from those of the pair who start and outward from the others.
fn hey(here: Point, is_starting: Bool, laps: F64) -> Pose {
  lead = if is_starting { 1.0 } else { -1.0 }
  angle = pi * (lead / 4.0 + 2.0 * laps)
  (width, depth) = (here.x * F64(2).sqrt(), lead * here.y * F64(2).sqrt())
  Pose {
    at: Point { x: width * angle.cos(), y: depth * (3.0 * angle).sin() },
    facing: Point { x: -width * angle.sin(), y: depth * (3.0 * angle).cos() },
  }
}

// The couple starts facing the other one, and ends with their backs to it.
fn twirl(here: Point, there: Point, role: Role, done: F64) -> Pose {
  middle = here.toward(there, 0.5)
  facing = middle.to(origin).turned(if role is :lark { done / 2.0 } else { -done / 2.0 })
  Pose { at: orbit(here, there, 0.5, 0.5, done), facing, hand: middle }
}
