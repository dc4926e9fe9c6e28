// The way that one cord is threaded, from its handle down the arm to its anchor.
import json { Json }

pub const joint_count = 20

// Joints are numbered from the top of the arm. The page shows them as 1 to 20.
pub type JointIndex = Int where 0 <= it < joint_count

// Which way a pull turns a joint. Clockwise is positive, as it is in SVG, so a positive turn
// swings the hanging arm to the left.
pub type Turn = Int where -1 <= it <= 1

// Each joint has three guides. The middle one is on the pivot, where a cord has no leverage.
pub table Guide | turn: Turn | letter: Char {
  left          | 1          | 'l'
  middle        | 0          | 'm'
  right         | -1         | 'r'
}

pub Guide is Json

// The guides below the anchor are remembered, so that moving it up and back loses nothing.
pub data Route { guides: [Guide; joint_count], anchor: JointIndex }
pub Route is Json

// A cord that runs down the middle to the joint `from`, and then along one side to its anchor.
pub fn Route.along(side: Guide, from: JointIndex, anchor: JointIndex) -> Route {
  var guides = [side; joint_count]
  for joint in 0..from { guides[joint] = :middle }
  Route { guides, anchor }
}

pub fn Route.turn_at(self, joint: JointIndex) -> Turn {
  claim (result > 0) == (joint <= @anchor and @guides[joint] == :left)
  claim (result < 0) == (joint <= @anchor and @guides[joint] == :right)

  if joint <= @anchor { @guides[joint].turn } else { 0 }
}

// Threading a guide below the anchor brings the anchor down to it.
pub fn Route.thread(edit self, joint: JointIndex, guide: Guide) {
  claim @guides[joint] == guide and @anchor == max(old @anchor, joint)
  claim every other in 0..joint_count { other == joint or @guides[other] == old @guides[other] }

  @guides[joint] = guide
  @anchor = max(@anchor, joint)
}

pub fn Route.mirrored(self) -> Route {
  claim every joint in 0..joint_count { result.turn_at(joint) == -@turn_at(joint) }

  var guides = @guides
  for joint in 0..joint_count { guides[joint] = opposite(@guides[joint]) }
  Route { guides, anchor: @anchor }
}

pub table opposite(guide: Guide) -> Guide {
  :left   => :right
  :middle => :middle
  :right  => :left
}
