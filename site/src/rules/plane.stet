// Points and rounded shapes, in the picture's own units, with y pointing down.
import vectors { Vec2 }

pub type Point = Vec2<F64>

pub fn point(x: F64, y: F64) -> Point { Point { x, y } }

pub fn rotated(offset: Point, angle: F64) -> Point {
  offset.rotate(point(angle.cos(), angle.sin()))
}

pub fn limited(vector: Point, length: F64) -> Point {
  if vector.length() <= length { vector } else { vector * (length / vector.length()) }
}

// A round area in which something is to happen.
pub data Zone { center: Point, radius: F64 }

pub fn Zone.has(self, at: Point) -> Bool {
  spec across = at.x - @center.x
  spec down = at.y - @center.y
  claim if across.abs() <= 1e4 and down.abs() <= 1e4 and 1.0 <= @radius <= 1e3 {
    excess = across * across + down * down - @radius * @radius
    if result { excess <= 0.001 } else { excess >= -0.001 }
  }

  (at - @center).length() <= @radius
}

// Everything within `radius` of a line. Every solid in the room is made of these.
pub data Capsule { from: Point, to: Point, radius: F64 }

pub fn capsule(x1: F64, y1: F64, x2: F64, y2: F64, radius: F64) -> Capsule {
  Capsule { from: point(x1, y1), to: point(x2, y2), radius }
}

pub fn disc(x: F64, y: F64, radius: F64) -> Capsule { capsule(x, y, x, y, radius) }

// The point on the capsule's center line that's nearest to `target`.
pub fn Capsule.nearest(self, target: Point) -> Point {
  line = @to - @from
  if line.length_squared() == 0.0 { return @from }
  @from + line * ((target - @from).dot(line) / line.length_squared()).clamp(0.0, 1.0)
}

expect capsule(0, 0, 10, 0, 2).nearest(point(4, 7)) == point(4, 0)
expect capsule(0, 0, 10, 0, 2).nearest(point(-3, 7)) == point(0, 0)
expect disc(5, 5, 2).nearest(point(0, 0)) == point(5, 5)
expect limited(point(30, 40), 5) == point(3, 4)
