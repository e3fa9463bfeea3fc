// Places and directions on the floor, seen from above. x grows to the right and y down the hall.
import math { tau }

pub data Point { x: F64, y: F64 }

pub const origin = Point { x: 0.0, y: 0.0 }

pub fn Point.plus(self, other: Point) -> Point { Point { x: @x + other.x, y: @y + other.y } }
pub fn Point.times(self, factor: F64) -> Point { Point { x: @x * factor, y: @y * factor } }
pub fn Point.length(self) -> F64 { (@x * @x + @y * @y).sqrt() }

// The direction from here to there.
pub fn Point.to(self, other: Point) -> Point { other.plus(@times(-1.0)) }

pub fn Point.toward(self, other: Point, share: F64) -> Point { @plus(@to(other).times(share)) }

// Turns clockwise about the origin.
pub fn Point.turned(self, turns: F64) -> Point {
  (sin, cos) = ((turns * tau).sin(), (turns * tau).cos())
  Point { x: @x * cos - @y * sin, y: @x * sin + @y * cos }
}

expect Point { x: 1.0, y: 0.0 }.turned(0.25).to(Point { x: 0.0, y: 1.0 }).length() < 0.000001
