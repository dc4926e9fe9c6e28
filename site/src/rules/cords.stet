// How pulling the handles turns into a twist at each joint.
//
// A cord has one tension all along it. Each joint that bends toward the cord takes up some of what
// was pulled in, and whatever is left over stretches it. So a joint that's blocked leaves more
// stretch, and the free joints are twisted harder until they have taken that up.
//
// This is all in whole numbers, so that its claims are exact. An angle is in ticks, and a length of
// cord is counted in the ticks of bend that would take it up.
import ./route { JointIndex, Route, joint_count }

pub const ticks_per_radian = 100_000

// A full pull draws in enough cord to bend each joint on its route by this much.
pub const full_bend = 66_000
pub const full_pull = 1000
pub const tension_per_tick = 12
pub const max_tension = 1_500_000

// How far a handle is pulled, in thousandths of its travel.
pub type Pull = Int where 0 <= it <= full_pull
pub type Tension = Int where 0 <= it <= max_tension
pub type Bends = [i32; joint_count]

pub fn drawn_in(route: Route, pull: Pull) -> Int {
  claim result * full_pull
    == pull * full_bend * range_list(0, joint_count).count(joint => route.turn_at(joint) != 0)

  var length = 0
  for joint in 0..joint_count {
    if route.turn_at(joint) != 0 { length += pull * (full_bend / full_pull) }
  }

  length
}

pub fn taken_up(route: Route, bends: Bends) -> Int {
  claim result == range_list(0, joint_count).sum(joint => route.turn_at(joint) * Int(bends[joint]))

  var length = 0
  for joint in 0..joint_count { length += route.turn_at(joint) * Int(bends[joint]) }
  length
}

// A handle slips at a tension that rises with its pull. So one that's let go pays out freely when
// the other cords bend the arm away from it.
pub fn slipping_tension(pull: Pull) -> Tension {
  claim if pull * 3 >= full_pull { result == max_tension }

  min(pull * 3 * (max_tension / full_pull), max_tension)
}

pub fn tension(route: Route, pull: Pull, bends: Bends) -> Tension {
  claim if pull == 0 { result == 0 }
  claim (result > 0) == (pull > 0 and taken_up(route, bends) < drawn_in(route, pull))

  stretch = drawn_in(route, pull) - taken_up(route, bends)
  (stretch * tension_per_tick).clamp(0, slipping_tension(pull))
}

// The twist that one cord gives one joint.
pub fn twist(route: Route, cord_tension: Tension, joint: JointIndex) -> Int {
  claim if joint > route.anchor or route.guides[joint] == :middle { result == 0 }
  claim if joint <= route.anchor and route.guides[joint] == :left { result == cord_tension }
  claim if joint <= route.anchor and route.guides[joint] == :right { result == -cord_tension }

  route.turn_at(joint) * cord_tension
}

// Something holds one joint back from the bend that it would have had. All the cord that it doesn't
// take up goes to tighten the cord, and so to twist the other joints, until the handle slips.
pub proof fn blocked_joint_passes_on_its_pull(
  route: Route,
  pull: Pull,
  free: Bends,
  held: Bends,
  blocked: JointIndex,
) {
  require every joint in 0..joint_count { joint == blocked or held[joint] == free[joint] }
  require tension(route, pull, free) > 0

  spec spare = route.turn_at(blocked) * (Int(free[blocked]) - Int(held[blocked]))

  require spare > 0

  claim tension(route, pull, held)
    == min(tension(route, pull, free) + spare * tension_per_tick, slipping_tension(pull))
}

// However many joints are held back, the rest are never pulled less for it.
pub proof fn blocking_never_slackens(route: Route, pull: Pull, free: Bends, held: Bends) {
  require every joint in 0..joint_count {
    route.turn_at(joint) * Int(held[joint]) <= route.turn_at(joint) * Int(free[joint])
  }

  claim tension(route, pull, held) >= tension(route, pull, free)
}
