// Everything about the arm that a person sets up: three cords and twenty springs.
import json { Json }
import ./cords { Bends, Pull, Tension }
import ./route { JointIndex, Route, joint_count }

pub const cord_count = 3

pub table Cord | label: Str {
  red          | "Red"
  gold         | "Gold"
  blue         | "Blue"
}

// A pinned joint is blocked, and keeps whatever bend it had.
pub table Spring | firmness: F64 | letter: Char {
  plain          | 1.0           | 'o'
  soft           | 0.4           | 's'
  stiff          | 3.0           | 'h'
  pinned         | 1.0           | 'p'
}

pub Spring is Json

pub fn Spring.next(self) -> Spring { Spring.all[(Int(self) + 1) % Spring.all.size] }

pub data Rig { routes: [Route; cord_count], springs: [Spring; joint_count] = [:plain; joint_count] }
pub Rig is Json

pub type Pulls = [Pull; cord_count]

pub fn Rig.route(self, cord: Cord) -> Route { @routes[Int(cord)] }

pub fn Rig.tensions(self, pulls: Pulls, bends: Bends) -> [Tension; cord_count] {
  claim every cord in 0..cord_count {
    result[cord] == cords.tension(@routes[cord], pulls[cord], bends)
  }

  var tensions: [Tension; cord_count] = [0; cord_count]
  for cord in 0..cord_count {
    tensions[cord] = cords.tension(@routes[cord], pulls[cord], bends)
  }

  tensions
}

pub fn Rig.slips(self, pulls: Pulls, bends: Bends) -> [Bool; cord_count] {
  claim every cord in 0..cord_count {
    result[cord] == cords.is_slipping(@routes[cord], pulls[cord], bends)
  }

  var slips = [false; cord_count]
  for cord in 0..cord_count {
    slips[cord] = cords.is_slipping(@routes[cord], pulls[cord], bends)
  }

  slips
}

// The twist that the three cords together give one joint.
pub fn Rig.twist(self, tensions: [Tension; cord_count], joint: JointIndex) -> Int {
  claim result
    == range_list(0, cord_count).sum(cord => @routes[cord].turn_at(joint) * tensions[cord])

  var total = 0
  for cord in 0..cord_count { total += cords.twist(@routes[cord], tensions[cord], joint) }
  total
}

// Whatever shape the arm is in, a joint is never twisted to a side unless a cord that's being
// pulled passes it on that side, above that cord's anchor.
pub proof fn only_pulled_cords_twist(rig: Rig, pulls: Pulls, bends: Bends, joint: JointIndex) {
  spec twist = rig.twist(rig.tensions(pulls, bends), joint)
  claim twist <= 0 or any cord in 0..cord_count {
    pulls[cord] > 0 and joint <= rig.routes[cord].anchor and rig.routes[cord].guides[joint] == :left
  }

  claim twist >= 0 or any cord in 0..cord_count {
    pulls[cord] > 0
      and joint <= rig.routes[cord].anchor
      and rig.routes[cord].guides[joint] == :right
  }
}

// Red curls the whole arm, gold closes the lower half like a hook, and blue leans the upper half.
pub const standard = Rig {
  routes: [Route.along(:right, 0, 19), Route.along(:left, 10, 19), Route.along(:left, 0, 9)],
}
