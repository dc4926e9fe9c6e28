// A person's threading and the ones before it, which the browser keeps and Undo turns back through.
import json { Json }
import ./rig { Rig }

const max_undos = 100

pub type Notebook { pub readonly latest: Rig, earlier: List<Rig> = [] }
pub Notebook is Json

pub fn Notebook.new(first: Rig) -> Notebook { Notebook { latest: first } }

pub fn Notebook.can_undo(self) -> Bool { not @earlier.is_empty() }

pub fn Notebook.add(edit self, setup: Rig) {
  claim @latest == setup

  // What it replaces is kept, and only the oldest of over a hundred is forgotten.
  spec all = old @earlier + [old @latest]
  claim if setup == old @latest {
    @earlier == old @earlier
  } else {
    @earlier == (if all.size > 100 { all[1..] } else { all })
  }

  if setup == @latest { return }
  @earlier.push(replace(edit @latest, copy setup))
  if @earlier.size > max_undos { _ = @earlier.remove(0) }
}

pub fn Notebook.undo(edit self) {
  claim if old @can_undo() { @earlier + [@latest] == old @earlier } else { self == old self }

  @latest = @earlier.pop() else return
}
