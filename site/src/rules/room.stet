// Where everything that doesn't move is.
import ./plane { Capsule, Point, Zone, capsule, disc, point }
import ./things { Kind }

pub const width = 1200.0
pub const height = 740.0
pub const floor = 700.0

// The right-hand wall of the room, beyond which the handles hang.
pub const wall = 1010.0

pub const carriage_home = point(370, 200)

// The nearest place to `target` that the carriage can reach.
pub fn within_reach(target: Point) -> Point {
  point(target.x.clamp(60.0, wall - 50.0), target.y.clamp(70.0, 305.0))
}

// He sits on a stool, facing right.
const head = capsule(550, 420, 572, 420, 42)
const torso = capsule(526, 518, 516, 568, 62)
const nose = disc(616, 424, 12)
const forearm = capsule(550, 568, 628, 566, 15)
const thigh = capsule(540, 604, 634, 604, 26)
const shin = capsule(640, 610, 642, 680, 19)
const slipper = capsule(642, 688, 678, 688, 12)
pub const man: List<Capsule> = [head, torso, nose, forearm, thigh, shin, slipper]

pub const crown = Zone { center: point(550, 378), radius: 40.0 }
pub const face = Zone { center: point(622, 420), radius: 34.0 }
pub const shoulder = Zone { center: point(478, 480), radius: 45.0 }
pub const itch = Zone { center: point(464, 512), radius: 45.0 }
pub const within_sipping = Zone { center: point(675, 440), radius: 50.0 }

// There's no ceiling, and the arm can throw a thing thousands of units above the picture.
const wall_top = -1_000_000.0

// The floor and the two walls are so thick that nothing can be forced through them.
pub const bounds: List<Capsule> = [
  capsule(-200, floor + 200.0, width, floor + 200.0, 200),
  capsule(-200, wall_top, -200, floor, 200),
  capsule(wall + 200.0, wall_top, wall + 200.0, floor, 200),
]

pub table home_of(kind: Kind) -> Point {
  :teacup => point(820, 522)
  :lamp   => point(230, 518)
  :soap   => point(80, 522)
  :hat    => point(561, 360)
}

// The stands are against the back wall. Things rest on them, and the arm swings in front.
pub const stands: List<Capsule> = [
  capsule(784, 556, 856, 556, 6),
  capsule(190, 566, 270, 566, 6),
  capsule(52, 546, 108, 546, 6),
  disc(42, 538, 6),
  disc(118, 538, 6),
]
