// How pulling the handles turns into a twist at each joint.
//
// A cord has one tension all along it. Each joint that bends toward the cord takes up some of what
// was pulled in, and whatever is left over stretches it. So a joint that's blocked leaves more
// stretch, and the free joints are twisted harder until they have taken that up.
//
// This is all in whole numbers, so that its claims are exact. An angle is in ticks, and a length of
// cord is counted in the ticks of bend that would take it up.
import ./route { JointIndex, Route, joint_count }

pub const ticks_per_radian = 100_000

// A full pull draws in enough cord to bend each joint on its route by this much.
pub const full_bend = 66_000
pub const full_pull = 1000
pub const tension_per_tick = 12
pub const max_tension = 1_500_000

// How far a handle is pulled, in thousandths of its travel.
pub type Pull = Int where 0 <= it <= full_pull
pub type Tension = Int where 0 <= it <= max_tension
pub type Bends = [i32; joint_count]

// The number that a slider shows for a pull.
pub fn percent_of(pull: Pull) -> Int {
  // A slider that's at an end can't be moved toward it, so its handle has to be there already.
  claim (result == 0) == (pull == 0) and (result == 100) == (pull == full_pull)
  claim (result * 10 - pull).abs() < 10

  if pull == 0 { 0 } else { max(pull / 10, 1) }
}

pub fn drawn_in(route: Route, pull: Pull) -> Int {
  claim result * full_pull
    == pull * full_bend * range_list(0, joint_count).count(joint => route.turn_at(joint) != 0)

  var length = 0
  for joint in 0..joint_count {
    if route.turn_at(joint) != 0 { length += pull * (full_bend / full_pull) }
  }

  length
}

pub fn taken_up(route: Route, bends: Bends) -> Int {
  claim result == range_list(0, joint_count).sum(joint => route.turn_at(joint) * Int(bends[joint]))

  var length = 0
  for joint in 0..joint_count { length += route.turn_at(joint) * Int(bends[joint]) }
  length
}

// A handle slips at a tension that rises with its pull. So one that's let go pays out freely when
// the other cords bend the arm away from it.
pub fn slipping_tension(pull: Pull) -> Tension {
  claim if pull * 3 >= full_pull { result == max_tension }

  min(pull * 3 * (max_tension / full_pull), max_tension)
}

// How tight the cord would be if its handle could hold anything. It's negative for a loose cord.
fn full_tension(route: Route, pull: Pull, bends: Bends) -> Int {
  (drawn_in(route, pull) - taken_up(route, bends)) * tension_per_tick
}

pub fn tension(route: Route, pull: Pull, bends: Bends) -> Tension {
  claim if pull == 0 { result == 0 }
  claim (result > 0) == (pull > 0 and taken_up(route, bends) < drawn_in(route, pull))

  full_tension(route, pull, bends).clamp(0, slipping_tension(pull))
}

pub fn is_slipping(route: Route, pull: Pull, bends: Bends) -> Bool {
  // It's pulled at all, and its cord is slacker than the stretch would make it.
  spec stretch = drawn_in(route, pull) - taken_up(route, bends)
  claim result == (pull > 0 and tension(route, pull, bends) < stretch * tension_per_tick)

  // So a slack cord is never slipping.
  claim if result { tension(route, pull, bends) > 0 }

  pull > 0 and full_tension(route, pull, bends) > slipping_tension(pull)
}

pub proof fn cord_at_zero_is_slack(route: Route, pull: Pull, bends: Bends) {
  require percent_of(pull) == 0

  claim tension(route, pull, bends) == 0 and not is_slipping(route, pull, bends)
}

// The twist that one cord gives one joint.
pub fn twist(route: Route, cord_tension: Tension, joint: JointIndex) -> Int {
  claim if joint > route.anchor or route.guides[joint] == :middle { result == 0 }
  claim if joint <= route.anchor and route.guides[joint] == :left { result == cord_tension }
  claim if joint <= route.anchor and route.guides[joint] == :right { result == -cord_tension }

  route.turn_at(joint) * cord_tension
}

// Something holds one joint back from the bend that it would have had. All the cord that it doesn't
// take up goes to tighten the cord, and so to twist the other joints, until the handle slips.
pub proof fn blocked_joint_passes_on_its_pull(
  route: Route,
  pull: Pull,
  free: Bends,
  held: Bends,
  blocked: JointIndex,
) {
  require every joint in 0..joint_count { joint == blocked or held[joint] == free[joint] }
  require tension(route, pull, free) > 0

  spec spare = route.turn_at(blocked) * (Int(free[blocked]) - Int(held[blocked]))

  require spare > 0

  claim tension(route, pull, held)
    == min(tension(route, pull, free) + spare * tension_per_tick, slipping_tension(pull))
}

// No pull is lost in secret. However many joints are held back on a taut cord, either all that they
// don't take up goes to tighten it, or its handle is said to be slipping, and never both.
pub proof fn pull_is_passed_on_or_slips(route: Route, pull: Pull, free: Bends, held: Bends) {
  require tension(route, pull, free) > 0

  spec spare = taken_up(route, free) - taken_up(route, held)

  require spare > 0

  claim is_slipping(route, pull, held)
    != (tension(route, pull, held) == tension(route, pull, free) + spare * tension_per_tick)
}

// However many joints are held back, the rest are never pulled less for it.
pub proof fn blocking_never_slackens(route: Route, pull: Pull, free: Bends, held: Bends) {
  require every joint in 0..joint_count {
    route.turn_at(joint) * Int(held[joint]) <= route.turn_at(joint) * Int(free[joint])
  }

  claim tension(route, pull, held) >= tension(route, pull, free)
}
