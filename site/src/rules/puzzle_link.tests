import random

expect read("2-370x070-420x250-320x380")?.layout
  == Layout { carriage: spot(370, 70), bells: [spot(420, 250), spot(320, 380)] }

test "a link that's misspelled, or is against the rules, isn't read" {
  expect read(
    each(
      "",
      "0-370x070",
      "2-370x070-420x250",
      "1-370x070-420x250-320x380",
      "1-370x70-420x250",
      "1-370x+70-420x250",
      "1-370x070-420x250-",
      "1-370x070-420xNaN",
      "1-370x070-420x9223372036854775807",
      "1-370x070-560x430",
      "1-370x060-420x250",
      "2-370x070-420x250-420x250",
      "7-370x070-450x100-500x100-550x100-600x100-650x100-700x100-750x100",
    )
  ) is none
}

test "any puzzle reads back exactly, and never if it's cut short" (seed: u32) {
  var dice = random.new(seed)
  layout = puzzle.random_puzzle(seed)
  shared = Puzzle(Layout { ..layout, bells: layout.bells[..1 + dice.below(6)] })
  text = write(shared)
  expect read(text) == shared
  for size in 0..text.size { expect read(text[..size]) is none }
}
