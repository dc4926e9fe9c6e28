// The arm: a chain of joints that hangs from a carriage. Link i runs from joint i to joint i + 1.
import ./cords { Bends, Tension, ticks_per_radian }
import ./joint { Build, Joint, step_seconds }
import ./plane { Capsule, Point, limited, point, rotated }
import ./rig { Pulls, Rig, cord_count }
import ./route { JointIndex, joint_count }

pub const link_length = 19.0

// The last links are the hand's fingers.
pub const first_finger = 17

// The carriage is steered with a limited force, so it can't ram the arm through anything.
const carriage_mass = 16.0
const carriage_force = 60_000.0
const carriage_speed = 380.0
const air_drag = 0.04

// The furthest that bending may carry a point in one step. Only a whip comes near it.
const max_sweep = 30.0

pub type Arm {
  pub readonly joints: [Joint; joint_count] = [Joint {}; joint_count],
  pub readonly tensions: [Tension; cord_count] = [0; cord_count],
  // Whether each cord's handle is slipping.
  pub readonly slips: [Bool; cord_count] = [false; cord_count],
  // Where each joint is, and then the fingertip. The first is the carriage.
  pub readonly points: [Point; joint_count + 1],
  velocity: Point = point(0, 0),
  gives: [F64; joint_count] = [0.0; joint_count],
}

pub fn Arm.new(carriage: Point) -> Arm {
  var arm = Arm { points: [carriage; joint_count + 1] }
  arm.place_links()
  arm
}

pub fn link_radius(link: JointIndex) -> F64 { 12.0 - 0.12 * F64(link) }

pub fn Arm.carriage(self) -> Point { @points[0] }
pub fn Arm.fingertip(self) -> Point { @points[joint_count] }

pub fn Arm.link(self, link: JointIndex) -> Capsule {
  Capsule { from: @points[link], to: @points[link + 1], radius: link_radius(link) }
}

pub fn Arm.bends(self) -> Bends {
  claim every i, joint in @joints {
    if joint.angle.abs() <= 9.0 { (F64(result[i]) - joint.angle * 100_000.0).abs() <= 1.001 }
  }

  var bends: Bends = [0; joint_count]
  for i, joint in @joints {
    bends[i] = i32((joint.angle * F64(ticks_per_radian)).to_int_clamped(-1_000_000, 1_000_000))
  }

  bends
}

// A joint that's locked is still, and no shove can turn it.
pub spec fn Arm.is_locked(self, joint: JointIndex) -> Bool {
  @joints[joint].spin == 0.0 and @gives[joint] == 0.0
}

// Whether the arm has the shape that it had `before`, and the same joints are still locked.
pub spec fn Arm.keeps_locks_of(self, before: Arm) -> Bool {
  every i in 0..joint_count {
    identical(@joints[i].angle, before.joints[i].angle)
      and (not before.is_locked(i) or @is_locked(i))
  }
}

// The carriage isn't moving, so the air does nothing, and the arm is somewhere sensible.
pub spec fn Arm.is_parked(self) -> Bool {
  @velocity.x == 0.0
    and @velocity.y == 0.0
    and every at in @points { at.x.abs() <= 1e6 and at.y.abs() <= 1e6 }
}

pub spec fn Arm.is_at_rest(self, joint: JointIndex) -> Bool {
  @joints[joint].angle == 0.0 and @joints[joint].spin == 0.0
}

spec fn has_sign_of(spin: F64, twist: Int) -> Bool {
  if twist > 0 { spin > 0.0 } else if twist < 0 { spin < 0.0 } else { spin == 0.0 }
}

// Speeds the arm up by one step's worth of its cords, its springs and the air.
pub fn Arm.drive(edit self, rig: Rig, pulls: Pulls) {
  claim every i in 0..joint_count { identical(@joints[i].angle, old @joints[i].angle) }
  claim every i in 0..joint_count { (rig.springs[i] == :pinned) == @is_locked(i) }
  claim @tensions == rig.tensions(pulls, old @bends())
  claim @slips == rig.slips(pulls, old @bends())

  // A straight, still joint starts to turn the way that the cords twist it, and only if they do.
  claim every i in 0..joint_count {
    if old @is_parked() and (old self).is_at_rest(i) and rig.springs[i] != :pinned {
      has_sign_of(@joints[i].spin, rig.twist(@tensions, i))
    }
  }

  bends = @bends()
  @tensions = rig.tensions(pulls, bends)
  @slips = rig.slips(pulls, bends)
  for i in 0..joint_count {
    build = Build.of(i, rig.springs[i])
    @gives[i] = build.give
    swing_joint(edit @joints[i], build, rig.twist(@tensions, i), @wind_twist(i))
  }
}

fn swing_joint(edit joint: Joint, build: Build, twist: Int, wind: F64) {
  claim identical(joint.angle, old joint.angle)
  claim if build.give == 0.0 { joint.spin == 0.0 }

  spec is_calm = wind == 0.0 and old joint.angle == 0.0 and old joint.spin == 0.0
  claim if is_calm and build.is_ordinary() and twist.abs() <= 100_000_000 {
    has_sign_of(joint.spin, twist)
  }

  joint.swing(build, F64(twist) + wind)
}

// The air holds back the links below a joint as the carriage moves, which makes the arm trail.
fn Arm.wind_twist(self, joint: JointIndex) -> F64 {
  claim if @is_parked() { result == 0.0 }

  reach = (@fingertip() - @points[joint]) * F64(joint_count - joint)
  reach.cross(@velocity * -air_drag)
}

// Contacts are solved as if each link went straight through a step. One that's whipped too far
// around a curve would end up inside something, so this slows all the joints alike.
pub fn Arm.rein_in(edit self) {
  claim @keeps_locks_of(old self)
  claim every i in 0..joint_count { old @joints[i].spin != 0.0 or @joints[i].spin == 0.0 }

  var link_spin = 0.0, sweep = 0.0
  for joint in @joints {
    link_spin += joint.spin
    sweep += link_spin.abs() * link_length * step_seconds
  }

  if sweep > max_sweep {
    for edit joint in @joints { joint.spin *= max_sweep / sweep }
  }
}

pub fn Arm.steer(edit self, target: Point) {
  claim if old @is_parked() and target == old @carriage() { @is_parked() }

  wanted = limited((target - @carriage()) * 6.0, carriage_speed)
  force = limited((wanted - @velocity) * (carriage_mass * 30.0), carriage_force)
  @velocity += force * (step_seconds / carriage_mass)
}

pub fn Arm.move(edit self) {
  claim every i in 0..joint_count {
    if old @joints[i].spin == 0.0 and (old @joints[i].angle).is_finite() {
      @joints[i].angle == old @joints[i].angle and @joints[i].spin == 0.0
    }
  }

  @points[0] += @velocity * step_seconds
  for edit joint in @joints { joint.angle += joint.spin * step_seconds }
  @place_links()
}

fn Arm.place_links(edit self) {
  var heading = 0.0
  for i in 0..joint_count {
    heading += @joints[i].angle
    @points[i + 1] = @points[i] + rotated(point(0, link_length), heading)
  }
}

// How fast a point on a link is moving.
pub fn Arm.velocity_at(self, link: JointIndex, at: Point) -> Point {
  var x = @velocity.x, y = @velocity.y
  for i in 0..=link {
    x -= (at.y - @points[i].y) * @joints[i].spin
    y += (at.x - @points[i].x) * @joints[i].spin
  }

  point(x, y)
}

// A shove on a link reaches the joints above it and the carriage. The joints below don't feel it,
// which is why they go on curling.
pub fn Arm.shove(edit self, link: JointIndex, at: Point, impulse: Point) {
  claim every below in link + 1..joint_count { identical(@joints[below], old @joints[below]) }
  claim @keeps_locks_of(old self)

  @velocity += impulse / carriage_mass
  for i in 0..=link {
    if @gives[i] == 0.0 { continue }
    leverage = (at.x - @points[i].x) * impulse.y - (at.y - @points[i].y) * impulse.x
    @joints[i].spin += leverage * @gives[i]
  }
}

// The speed that a point gains along `direction` from a unit of impulse there, by the turning of
// the joints from `first` to `last`.
pub fn Arm.give_at(self, first: Int, last: JointIndex, at: Point, direction: Point) -> F64 {
  var give = 1.0 / carriage_mass
  for i in first..=last {
    leverage = (at - @points[i]).cross(direction)
    give += leverage * leverage * @gives[i]
  }

  give
}
