import json
import ./patterns

test "a notebook is read back exactly, with the guides below each anchor" (
  first: Rig,
  second: Rig,
) {
  var book = Notebook(first)
  book.add(second)
  expect json.try_decode<Notebook>(json.encode(book)) == book
  book.undo(second)
  expect json.try_decode<Notebook>(json.encode(book)) == book
}

test "a full notebook turns back a hundred times, and takes a small share of the browser's 5 MB" {
  var book = Notebook(patterns.tangle(0))
  for seed in 1..=150 { book.add(patterns.tangle(seed)) }
  expect json.encode(book).size < 100_000
  for _ in 0..100 { book.undo(copy book.latest) }
  expect book.latest == patterns.tangle(50) and not book.can_undo(book.latest)
}

test "a hundred Undos are redone in order" {
  var book = Notebook(patterns.tangle(0))
  for seed in 1..=100 { book.add(patterns.tangle(seed)) }
  full = copy book
  for _ in 0..100 { book.undo(copy book.latest) }
  for seed in 1..=100 {
    book.redo(copy book.latest)
    expect book.latest == patterns.tangle(seed)
  }

  expect book == full and not book.can_redo(book.latest)
}

test "at its largest, with a hundred links left by Undo, a notebook is still small" {
  var book = Notebook(patterns.tangle(0))
  for seed in 1..=150 { book.add(patterns.tangle(seed)) }
  for seed in 201..=350 { book.undo(patterns.tangle(seed)) }
  expect json.encode(book).size < 200_000
  for seed in reverse 251..=350 {
    book.redo(copy book.latest)
    expect book.latest == patterns.tangle(seed)
  }

  expect not book.can_redo(book.latest)
}

test "a link that's already next in line is redone only once" {
  var book = Notebook(patterns.tangle(0))
  book.add(patterns.tangle(1))
  book.undo(patterns.tangle(1))
  book.undo(patterns.tangle(1))
  book.redo(patterns.tangle(0))
  expect book.latest == patterns.tangle(1) and not book.can_redo(book.latest)
}

test "a notebook that was saved before there was a Redo still opens" (first: Rig, second: Rig) {
  text = json.fill(`{"latest": ?, "earlier": [?]}`, second, first)
  expect json.try_decode<Notebook>(text) == Notebook { latest: second, earlier: [first] }
}
