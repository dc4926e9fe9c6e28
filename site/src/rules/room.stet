// Where everything that doesn't move is.
import ./plane { Capsule, Point, capsule, disc, point }
import ./things { Kind }

pub const width = 1200.0
pub const height = 720.0
pub const floor = 680.0

// The right-hand wall of the room, beyond which the handles hang.
pub const wall = 1010.0

pub const carriage_home = point(390, 150)

// The nearest place to `target` that the carriage can reach.
pub fn within_reach(target: Point) -> Point {
  point(target.x.clamp(60.0, wall - 50.0), target.y.clamp(90.0, 370.0))
}

// He sits on a stool, facing right.
pub const head = capsule(550, 400, 572, 400, 42)
pub const torso = capsule(526, 498, 516, 548, 62)

pub const man: List<Capsule> = [
  head,
  torso,
  disc(616, 404, 12),
  capsule(550, 548, 628, 546, 15),
  capsule(540, 584, 634, 584, 26),
  capsule(640, 590, 642, 660, 19),
  capsule(642, 668, 678, 668, 12),
]

// The floor and the two walls are so thick that nothing can be forced through them.
pub const bounds: List<Capsule> = [
  capsule(-200, floor + 200.0, width, floor + 200.0, 200),
  capsule(-200, -2000, -200, floor, 200),
  capsule(wall + 200.0, -2000, wall + 200.0, floor, 200),
]

pub table home_of(kind: Kind) -> Point {
  :teacup => point(820, 522)
  :lamp   => point(240, 518)
  :soap   => point(80, 522)
  :hat    => point(561, 340)
}

// The stands are against the back wall. Things rest on them, and the arm swings in front.
pub const stands: List<Capsule> = [
  capsule(784, 556, 856, 556, 6),
  capsule(200, 566, 280, 566, 6),
  capsule(52, 546, 108, 546, 6),
  disc(42, 538, 6),
  disc(118, 538, 6),
]
