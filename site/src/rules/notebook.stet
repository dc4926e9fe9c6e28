// A person's threading, the ones before it and the ones that were undone. The browser keeps it, and
// Undo and Redo turn through it.
//
// Those two take the threading that's `shown` on the board. That's the latest, unless it's a link's
// that hasn't been saved.
import json { Json }
import ./rig { Rig }

const max_kept = 100

// Each list ends with the threading that's nearest to the latest.
pub type Notebook { pub readonly latest: Rig, earlier: List<Rig> = [], undone: List<Rig> = [] }
pub Notebook is Json

pub fn Notebook.new(first: Rig) -> Notebook { Notebook { latest: first } }

pub fn Notebook.can_undo(self, shown: Rig) -> Bool { shown != @latest or not @earlier.is_empty() }
pub fn Notebook.can_redo(self, shown: Rig) -> Bool { shown == @latest and not @undone.is_empty() }

// One more is kept, and only the furthest of over a hundred is forgotten.
spec fn keeping(pile: [Rig], setup: Rig) -> [Rig] {
  all = pile + [setup]
  if all.size > 100 { all[1..] } else { all }
}

fn keep(edit pile: List<Rig>, take setup: Rig) {
  pile.push(setup)
  if pile.size > max_kept { _ = pile.remove(0) }
}

pub fn Notebook.add(edit self, setup: Rig) {
  claim @latest == setup
  claim if setup == old @latest {
    self == old self
  } else {
    @earlier == keeping(old @earlier, old @latest) and @undone.is_empty()
  }

  if setup == @latest { return }
  keep(edit @earlier, replace(edit @latest, copy setup))
  @undone.clear()
}

pub fn Notebook.undo(edit self, shown: Rig) {
  claim if not old @can_undo(shown) { self == old self }
  claim if shown == old @latest and old @can_undo(shown) {
    @earlier + [@latest] == old @earlier and @undone == keeping(old @undone, shown)
  }

  // A link is left for the person's own threading, and waits ahead of the others to be redone.
  claim if shown != old @latest {
    @latest == old @latest
      and @earlier == old @earlier
      and @undone
        == (if (old @undone).last() == shown { old @undone } else { keeping(old @undone, shown) })
  }

  if shown == @latest {
    @latest = @earlier.pop() else return
  } else if @undone.last() == shown {
    return  // Redoing it a second time would do nothing.
  }

  keep(edit @undone, shown)
}

pub fn Notebook.redo(edit self, shown: Rig) {
  claim if old @can_redo(shown) {
    @undone + [@latest] == old @undone and @earlier == keeping(old @earlier, shown)
  } else {
    self == old self
  }

  if shown != @latest { return }
  next = @undone.pop() else return
  keep(edit @earlier, replace(edit @latest, next))
}

// These two let the proofs below follow one turn with another.
fn after_undo(book: Notebook, shown: Rig) -> Notebook {
  var next = book
  next.undo(shown)
  next
}

fn after_redo(book: Notebook) -> Notebook {
  var next = book
  next.redo(book.latest)
  next
}

// One Undo too many loses nothing, whatever was on the board and however full the notebook is.
pub proof fn redo_gives_back_what_was_shown(book: Notebook, shown: Rig) {
  require book.can_undo(shown)

  spec undone = after_undo(book, shown)
  claim undone.can_redo(undone.latest) and after_redo(undone).latest == shown
}

// Nor does one Redo too many.
pub proof fn undo_gives_back_what_redo_replaced(book: Notebook) {
  require book.can_redo(book.latest)

  spec redone = after_redo(book)
  claim redone.can_undo(redone.latest) and after_undo(redone, redone.latest).latest == book.latest
}
