// A person's own puzzle, which the browser keeps, and the edits that they make to it.
import json { Json }
import ./attempt { Attempt }
import ./puzzle { Layout, Puzzle, Spot, spot }
import ./puzzle_link

// A bell is named by its place, so an edit can't fall on a different one if another tab has just
// changed the list.
pub type Edit =
  | move_carriage(to: Spot)
  | add_bell(at: Spot)
  | move_bell(from: Spot, to: Spot)
  | remove_bell(at: Spot)

pub fn edited(layout: Layout, change: Edit) -> Layout {
  var next = copy layout
  match change {
    :move_carriage(to) => next.carriage = to
    :add_bell(at) => next.bells.push(at)
    :move_bell(from, to) => next.bells = layout.bells.map(it => if it == from { to } else { it })
    :remove_bell(at) => next.bells = layout.bells.filter(it => it != at)
  }

  next
}

// Somewhere near the arm for one more bell. Five bells and the arm can't block all sixteen places,
// so there's none only if the puzzle is full, and any place is then refused.
pub fn free_spot(layout: Layout) -> Spot {
  row = List.filled_by(16, i => spot(60 + 60 * i, 190))
  nearest_first = row.sorted_by(it => (it.x - layout.carriage.x).abs())
  nearest_first.first_where(it => edited(layout, :add_bell(it)).fault() is none) else row[0]
}

pub type Creation {
  pub readonly puzzle: Puzzle,
  pub readonly is_solved: Bool = false,
  // By this, a tab that was asleep notices even an edit that has since been reversed.
  pub readonly edit_count: Int = 0,
}

pub Creation is Json

pub fn Creation.new() -> Creation {
  layout = Layout { carriage: spot(370, 70), bells: [spot(420, 250)] }
  Creation { puzzle: Puzzle(layout) catch _ { panic("the first puzzle is against the rules") } }
}

pub fn Creation.apply(edit self, change: Edit) {
  spec wanted = edited(old @puzzle.layout, change)
  claim succeeds == (wanted.fault() is none)
  claim if fails or wanted == old @puzzle.layout {
    self == old self
  } else {
    @puzzle.layout == wanted and not @is_solved and @edit_count != old @edit_count
  }

  // What can be shared is never anything but the puzzle that was solved.
  claim if @is_solved { old @is_solved and @puzzle == old @puzzle }

  next = Puzzle(edited(@puzzle.layout, change))
  if next == @puzzle { return }
  self = Creation { puzzle: next, is_solved: false, edit_count: @edit_count +% 1 }
}

// Solving counts only for the puzzle as it stands, and not by way of a link to the same one.
pub fn Creation.credit(edit self, played: Attempt) {
  claim @puzzle == old @puzzle and @edit_count == old @edit_count
  claim @is_solved
    == (old @is_solved
      or (played.source == :own and played.puzzle == @puzzle and played.is_solved()))

  if played.source == :own and played.is_solved() and played.puzzle == @puzzle { @is_solved = true }
}

// Nobody is sent a puzzle that its maker couldn't solve.
pub fn Creation.link(self) -> Text? {
  claim (result is none) == not @is_solved
  claim if result is some(text) { text == puzzle_link.write(@puzzle) }

  if @is_solved { puzzle_link.write(@puzzle) } else { none }
}
