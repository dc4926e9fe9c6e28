// The loose things in the room. Only gravity and what touches them can move them, though the
// room can put a new one in the place of one that has strayed.
import ./friction { Friction, Touch }
import ./joint { step_seconds }
import ./plane { Capsule, Point, capsule, disc, point, rotated }

pub const gravity = 1200.0

// The air slows swinging and spinning by this share in each step. It holds nothing up.
const air_drag = 0.004

// A kind's `girth` says how far its mass is from its center, and so how hard it is to spin.
pub table Kind | mass: F64 | girth: F64 | friction: Friction {
  teacup       | 1.0       | 26.0       | 0.8
  lamp         | 3.0       | 42.0       | 0.7
  soap         | 0.8       | 20.0       | 0.05
  hat          | 0.6       | 28.0       | 0.9
}

pub fn Kind.weight(self) -> F64 { @mass * gravity }

// The shape, around the center of mass.
pub fn Kind.outline(self) -> List<Capsule> {
  match self {
    :teacup => [
      disc(0, -2, 26), capsule(-18, -16, 18, -16, 12), capsule(-11, 22, 11, 22, 6),
      disc(-29, -6, 11),
    ]
    :lamp => [
      disc(0, 4, 32),
      capsule(-18, 36, 18, 36, 6),
      capsule(0, -30, 0, -60, 8),
      capsule(-27, -66, 27, -66, 10),
      capsule(-12, -90, 12, -90, 18),
    ]
    :soap => [capsule(-14, 0, 14, 0, 18)]
    // The crown's sides come straight down to the brim. In a narrower notch, friction would lock a
    // fingertip in.
    :hat => [
      disc(0, -10, 27), capsule(-21, -10, -21, 10, 6), capsule(21, -10, 21, 10, 6),
      capsule(-40, 12, 40, 12, 6),
    ]
  }
}

pub type Thing {
  pub readonly kind: Kind,
  pub readonly center: Point,
  pub readonly angle: F64 = 0.0,
  pub readonly velocity: Point = point(0, 0),
  pub readonly spin: F64 = 0.0,
}

pub fn Thing.new(kind: Kind, center: Point) -> Thing { Thing { kind, center } }

// How many degrees it is from upright, either way, however many times it has turned over.
pub fn Thing.tilt(self) -> F64 {
  ((@angle.to_degrees() + 180.0).floor_mod(360.0) - 180.0).abs()
}

pub fn Thing.shape(self) -> List<Capsule> {
  @kind.outline().map(part => Capsule {
    from: @center + rotated(part.from, @angle),
    to: @center + rotated(part.to, @angle),
    radius: part.radius,
  })
}

pub fn total_lift(touches: [Touch]) -> F64 {
  claim if touches.is_empty() { result == 0.0 }
  claim identical(result, touches.sum(touch => touch.lift()))

  var lift = 0.0
  for touch in touches { lift += touch.lift() }
  lift
}

// Whether a thing has kept the rule of lifting, in a step that it began as `before`.
pub spec fn Thing.rises_only_if_held(self, before: Thing, touches: [Touch]) -> Bool {
  is_in_range = before.velocity.y.abs() <= 1e6
    and before.center.y.abs() <= 1e6
    and total_lift(touches).abs() <= 1e12
  is_too_heavy = total_lift(touches) <= before.kind.weight()

  // It gains upward speed only if its touches carry more than its weight, so it can't start to rise
  // unless they do. And nothing hangs in the air.
  if is_in_range {
    (if is_too_heavy { @velocity.y >= before.velocity.y })
      and (if is_too_heavy and before.velocity.y >= 0.0 { @center.y >= before.center.y })
      and (if touches.is_empty() { @velocity.y > before.velocity.y + 4.9 })
  }
}

// Moves the thing through one step. This is the only function that changes one.
pub fn Thing.advance(edit self, touches: [Touch]) {
  claim @rises_only_if_held(old self, touches)
  claim @kind == old @kind

  var sideways = 0.0, twist = 0.0
  for touch in touches {
    sideways += touch.force().x
    twist += (touch.point - @center).cross(touch.force())
  }

  gain = step_seconds / @kind.mass
  @velocity.x = (@velocity.x + sideways * gain) * (1.0 - air_drag)
  @velocity.y += (@kind.weight() - total_lift(touches)) * gain
  @spin = (@spin + twist * gain / (@kind.girth * @kind.girth)) * (1.0 - air_drag)
  @center += @velocity * step_seconds
  @angle += @spin * step_seconds
}
