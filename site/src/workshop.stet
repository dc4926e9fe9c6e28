// How the arm is rigged now, and the changes that a person makes to that.
import extra/undo
import ./rules/rig { Cord, Rig }
import ./rules/route { Guide, JointIndex }

pub var setup = rig.standard

var history = undo.History<Rig>.new(max_steps: 100)

// The rig as it was when the last change was finished. A drag is many small changes, and one undo.
var finished = rig.standard

pub live can_undo = @history.can_undo()

pub fn finish_change() {
  if @setup == @finished { return }
  @history.record(@finished)
  @finished = @setup
}

pub fn undo_change() {
  finish_change()
  @history.undo(edit @setup)
  @finished = @setup
}

pub fn thread(cord: Cord, joint: JointIndex, guide: Guide) {
  @setup.routes[Int(cord)].thread(joint, guide)
}

pub fn anchor(cord: Cord, joint: JointIndex) { @setup.routes[Int(cord)].anchor = joint }

pub fn flip(cord: Cord) {
  @setup.routes[Int(cord)] = @setup.route(cord).mirrored()
  finish_change()
}

pub fn swap_spring(joint: JointIndex) {
  @setup.springs[joint] = @setup.springs[joint].next()
  finish_change()
}
