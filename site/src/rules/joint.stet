// One springy joint. Each swings by itself, and the arm has no weight, so a joint that nothing
// twists stays exactly straight.
import ./rig { Spring }
import ./route { JointIndex, joint_count }

// The simulation always moves in steps of this many seconds, whatever the screen's rate.
pub const step_seconds: F64 = 1.0 / 240.0

// A joint meets a stop at this angle, which is in radians.
pub const max_angle = 0.72

pub data Joint { angle: F64 = 0.0, spin: F64 = 0.0 }

// How a joint is made. Its `give` is how much spin it gains from a unit of impulse.
pub data Build { stiffness: F64, damping: F64, stop_stiffness: F64, give: F64 }

pub spec fn Build.is_ordinary(self) -> Bool {
  0.0 <= @stiffness <= 1e7
    and 0.0 <= @damping <= 1e6
    and 0.0 <= @stop_stiffness <= 1e9
    and 1e-5 <= @give <= 1.0
}

// The arm tapers, so its joints get softer and lighter toward the fingers.
pub fn Build.of(index: JointIndex, spring: Spring) -> Build {
  claim if spring == :pinned { result.give == 0.0 } else { 1e-5 <= result.give <= 1.0 }
  claim 0.0 <= result.stiffness <= 1e7 and 0.0 <= result.damping <= 1e6
  claim 0.0 <= result.stop_stiffness <= 1e9

  height = 1.0 - F64(index) / F64(joint_count - 1)
  stiffness = 400_000.0 + 800_000.0 * height * height
  inertia = 1800.0 + 16_000.0 * height * height
  Build {
    stiffness: stiffness * spring.firmness,
    damping: 0.9 * (stiffness * inertia).sqrt(),
    // The arm below a joint is a lever on its stop, so the upper stops are the strongest. They grow
    // with the inertia, which keeps each as stable as the last.
    stop_stiffness: 30_000_000.0 * inertia / 1800.0,
    give: if spring == :pinned { 0.0 } else { 1.0 / inertia },
  }
}

// For the same twist, a soft spring bends further than a plain one, and a stiff one less far.
pub proof fn springs_are_as_they_are_named(index: JointIndex) {
  claim Build.of(index, :soft).stiffness < Build.of(index, :plain).stiffness
  claim Build.of(index, :plain).stiffness < Build.of(index, :stiff).stiffness
}

// Speeds the joint up by one step's worth of its spring and of a twist from outside.
pub fn Joint.swing(edit self, build: Build, twist: F64) {
  claim identical(@angle, old @angle)
  claim if build.give == 0.0 { @spin == 0.0 }

  // A straight, still joint starts to turn the way that it's twisted, and only if it's twisted.
  claim if build.is_ordinary() and old @angle == 0.0 and old @spin == 0.0 {
    (if twist == 0.0 { @spin == 0.0 })
      and (if 1.0 <= twist <= 1e9 { @spin > 0.0 })
      and (if -1e9 <= twist <= -1.0 { @spin < 0.0 })
  }

  if build.give == 0.0 {
    @spin = 0.0
    return
  }

  past_stop = @angle - @angle.clamp(-max_angle, max_angle)

  // The stop is padded, or a cord that's rethreaded while it's taut would slam the joint past it.
  if past_stop * @spin > 0.0 { @spin *= 0.5 }
  resistance = build.stiffness * @angle + build.stop_stiffness * past_stop + build.damping * @spin
  @spin += (twist - resistance) * build.give * step_seconds
}
