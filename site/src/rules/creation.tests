import random
import ./attempt { Source }
import ./puzzle { Fault }
import ./rig

fn played(source: Source, mine: Creation, steps: Int) -> Attempt {
  var trying = Attempt(source, mine.puzzle)
  for _ in 0..steps { trying.step(rig.standard, [300, 0, 0]) }
  trying
}

test "only solving your own puzzle, as it stands, counts" {
  var mine = Creation()
  solved = played(:own, mine, 960)
  mine.credit(played(:own, mine, 240))
  mine.credit(played(:shared, mine, 960))
  expect not mine.is_solved

  var changed = copy mine
  changed.apply(:add_bell(spot(320, 380)))
  changed.credit(solved)
  mine.credit(solved)
  expect mine.is_solved and not changed.is_solved
}

test "an edit makes it unsolved, but not one that's refused or that changes nothing" {
  var mine = Creation()
  mine.credit(played(:own, mine, 960))
  expect mine.apply(:move_carriage(spot(420, 70))) fails Fault.bell_by_arm
  expect mine.apply(:remove_bell(spot(420, 250))) fails Fault.no_bells
  mine.apply(:move_bell(spot(420, 250), spot(420, 250)))
  mine.apply(:move_bell(spot(700, 100), spot(800, 100)))
  expect mine.is_solved and mine.puzzle == Creation().puzzle

  mine.apply(:add_bell(spot(700, 100)))
  mine.apply(:move_bell(spot(420, 250), spot(406, 250)))
  expect mine.puzzle.layout.bells == [spot(406, 250), spot(700, 100)] and not mine.is_solved
  mine.apply(:remove_bell(spot(406, 250)))
  mine.apply(:move_carriage(spot(420, 70)))
  expect mine.puzzle.layout == Layout { carriage: spot(420, 70), bells: [spot(700, 100)] }
}

test "there's a free place for another bell until there are six, wherever the rest are" (
  seed: u32,
) {
  var dice = random.new(seed), mine = Creation()
  _ = mine.apply(:move_carriage(spot(60 + dice.below(901), 70 + dice.below(236)))) catch _ {}
  while mine.puzzle.layout.bells.size < 5 {
    _ = mine.apply(:add_bell(spot(dice.below(1000), 170 + dice.below(40)))) catch _ {}
  }

  mine.apply(:add_bell(free_spot(mine.puzzle.layout)))
  expect mine.apply(:add_bell(free_spot(mine.puzzle.layout))) fails Fault.too_many_bells
}
