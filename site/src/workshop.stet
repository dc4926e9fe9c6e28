// How the arm is rigged now, and the changes that a person makes to that.
import router
import extra/undo
import ./rules/notation
import ./rules/rig { Cord, Rig }
import ./rules/route { Guide, JointIndex }

const storage_key = "rig"

pub var setup = first_rig()

var history = undo.History<Rig>.new(max_steps: 100)

// The rig as it was when the last change was finished. A drag is many small changes, and one undo.
var finished = first_rig()

pub live can_undo = @history.can_undo()

// A rig in the address comes before the one that was saved.
fn first_rig() -> Rig {
  linked = notation.read(router.query("rig") else "")
  linked else notation.read(Storage.get(:local, storage_key) else "") else rig.standard
}

// A browser that won't save only forgets the threading, so that isn't worth a warning.
fn remember() {
  @finished = @setup
  _ = Storage.set(:local, storage_key, notation.write(@setup))

  // Otherwise a reload would bring back the link's rig.
  if router.query("rig") is not none { router.replace("?") }
}

pub fn finish_change() {
  if @setup == @finished { return }
  @history.record(@finished)
  remember()
}

pub fn undo_change() {
  finish_change()
  @history.undo(edit @setup)
  remember()
}

pub fn thread(cord: Cord, joint: JointIndex, guide: Guide) {
  @setup.routes[Int(cord)].thread(joint, guide)
}

pub fn anchor(cord: Cord, joint: JointIndex) { @setup.routes[Int(cord)].anchor = joint }

pub fn replace_with(other: Rig) {
  @setup = other
  finish_change()
}

pub fn flip(cord: Cord) {
  @setup.routes[Int(cord)] = @setup.route(cord).mirrored()
  finish_change()
}

pub fn swap_spring(joint: JointIndex) {
  @setup.springs[joint] = @setup.springs[joint].next()
  finish_change()
}
