// What one surface can do to another: press on it, and rub along it as far as friction allows.
import ./plane { Point }

// The most that a surface can rub, as a share of how hard it's pressed.
pub type Friction = F64 where 0.0 <= it <= 1.0

const max_pressure = 1e7

// Surfaces never stick together, and never rub harder than their friction allows.
pub type Push { pub readonly friction: Friction, pub readonly pressure: F64, pub readonly rub: F64 }
  claim 0.0 <= @pressure <= max_pressure
  claim @rub.abs() <= @friction * @pressure

// The nearest that these surfaces can come to the pressure and the rub that are asked of them.
pub fn Push.new(friction: Friction, pressure: F64, rub: F64) -> Push {
  claim result.friction == friction
  claim if rub == 0.0 { result.rub == 0.0 }
  claim if 0.0 < pressure <= max_pressure { result.pressure == pressure }
  claim if 0.0 < pressure <= max_pressure and rub.abs() <= friction * pressure { result.rub == rub }

  if not (pressure > 0.0) { return Push { friction, pressure: 0.0, rub: 0.0 } }
  pressed = if pressure < max_pressure { pressure } else { max_pressure }
  most = friction * pressed
  held = if rub.abs() <= most { rub } else if rub > 0.0 { most } else { -most }
  Push { friction, pressure: pressed, rub: held }
}

// A push, with where it acts on a body and the direction in which it presses.
pub data Touch { point: Point, normal: Point, push: Push }

pub fn Touch.force(self) -> Point {
  @normal * @push.pressure + @normal.perpendicular() * @push.rub
}

// The same touch, as the other body feels it.
pub fn Touch.reversed(self) -> Touch { Touch { ..self, normal: -@normal } }

// How much of a body's weight this touch carries.
pub fn Touch.lift(self) -> F64 { -@force().y }

// Squeezing a thing from the side holds it up only by friction.
pub proof fn a_squeeze_lifts_by_friction_alone(touch: Touch) {
  require touch.normal.y == 0.0 and touch.normal.x.abs() == 1.0

  claim touch.lift() <= touch.push.friction * touch.push.pressure
}

// Whatever a touch does to hold one body up, it does as much to press the other down.
pub proof fn a_touch_is_felt_equally_by_both(touch: Touch) {
  require touch.normal.x.abs() <= 2.0 and touch.normal.y.abs() <= 2.0

  claim (touch.reversed().lift() + touch.lift()).abs() <= 1e-6
}

expect Push(0.5, 10.0, 3.0).rub == 3.0
expect Push(0.5, 10.0, -8.0).rub == -5.0
expect Push(0.5, -10.0, 3.0) == Push(0.5, 0.0, 0.0)
