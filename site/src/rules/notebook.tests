import json
import ./patterns

test "a notebook is read back exactly, with the guides below each anchor" (
  first: Rig,
  second: Rig,
) {
  var book = Notebook(first)
  book.add(second)
  expect json.try_decode<Notebook>(json.encode(book)) == book
}

test "a full notebook turns back a hundred times, and takes a small share of the browser's 5 MB" {
  var book = Notebook(patterns.tangle(0))
  for seed in 1..=150 { book.add(patterns.tangle(seed)) }
  expect json.encode(book).size < 100_000
  for _ in 0..100 { book.undo() }
  expect book.latest == patterns.tangle(50) and not book.can_undo()
}
