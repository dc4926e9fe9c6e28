// How the arm is rigged now, and the changes that a person makes to that.
import router
import storage
import widgets/toasts
import ./rules/notation
import ./rules/notebook { Notebook }
import ./rules/rig { Cord, Rig }
import ./rules/route { Guide, JointIndex }

// Earlier versions of the page saved one threading, as text.
var first_rig = notation.read(Storage.get(:local, "rig") else "") else rig.standard

live saved = storage.slot("threadings", Notebook(@first_rig))

// A rig in the address comes before the one that's saved, and is itself saved once it's changed. A
// link leaves out the guides below each anchor, so it never stands in for the rig that it came
// from.
live link = router.query("rig") else ""

live linked: Rig? = if @link == notation.write(@saved.value.latest) {
  none
} else {
  notation.read(@link)
}

live finished = @linked else @saved.value.latest

// The rig partway through a change. A drag is many small changes, and one undo.
var draft: Rig? = none

pub live setup = @draft else @finished
pub live can_undo = @saved.value.can_undo(@finished)
pub live can_redo = @saved.value.can_redo(@finished)

// A link would hide the rig that has just been saved. If the save failed, a link is all that can
// carry that rig through a reload. A puzzle stays in the address, to last through one too.
fn update_address() {
  if @saved.has_failed {
    notes = notation.write(@saved.value.latest)
    match router.query("puzzle") {
      some(puzzle) => router.replace("?puzzle={puzzle}&rig={notes}")
      none => router.replace("?rig={notes}")
    }
  } else if router.query("rig") is not none {
    match router.query("puzzle") {
      some(puzzle) => router.replace("?puzzle={puzzle}")
      none => router.replace("?")
    }
  }
}

live is_link_damaged = router.query("rig") is some(text) and notation.read(text) is none

// Of the toasts, only one with a button goes when its task is stopped.
task warn_of_damaged_link {
  run while @is_link_damaged

  notice = "That link is damaged, so this is your own threading."
  _ = await toasts.show_with_button(notice, "OK", kind: :warning, duration: 0s)
}

var opening_rig = @finished

// A change takes a damaged link out of the address, and so ends its notice, even if it's made in
// another tab.
task forget_damaged_link {
  run while @is_link_damaged and @finished != @opening_rig

  update_address()
}

pub fn finish_change() {
  (before, after) = (copy @finished, copy @setup)
  @draft = none
  if after == before { return }
  @saved.change(it => {
    it.add(before)
    it.add(after)
  })

  update_address()
}

pub fn undo_change() {
  finish_change()
  shown = copy @finished
  @saved.change(it => it.undo(shown))
  update_address()
}

pub fn redo_change() {
  finish_change()
  shown = copy @finished
  @saved.change(it => it.redo(shown))
  update_address()
}

pub fn thread(cord: Cord, joint: JointIndex, guide: Guide) {
  var changed = copy @setup
  changed.routes[Int(cord)].thread(joint, guide)
  @draft = changed
}

pub fn anchor(cord: Cord, joint: JointIndex) {
  var changed = copy @setup
  changed.routes[Int(cord)].anchor = joint
  @draft = changed
}

pub fn replace_with(other: Rig) {
  @draft = other
  finish_change()
}

pub fn flip(cord: Cord) {
  var changed = copy @setup
  changed.routes[Int(cord)] = @setup.route(cord).mirrored()
  replace_with(changed)
}

pub fn swap_spring(joint: JointIndex) {
  var changed = copy @setup
  changed.springs[joint] = @setup.springs[joint].next()
  replace_with(changed)
}
