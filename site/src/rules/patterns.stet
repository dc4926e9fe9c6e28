// Ready-made ways to thread the arm.
import random
import ./notation
import ./rig { Rig }
import ./route { Guide, Route, joint_count }

pub table Pattern | label: Str      | notes: Str {
  standard        | "Standard"      | "rrrrrrrrrrrrrrrrrrrr-mmmmmmmmmmllllllllll-llllllllll"
  serpent         | "Serpent"       | "rrrllllllrrrrrrlllll-lmmrrrrrrllllllrrrrr-llrrrrllllrrrrllllrr"
  question_mark   | "Question mark" | "llllllrrrrrrrrrrrrrr-rrrrrrllllllllllllll-mmmmmmmmmmmmmmrrrrrr"
  elbows          | "Three elbows"  | "rrrr-mmmmmmmllll-mmmmmmmmmmmmmrrrr"
  stiff_fingers   | "Stiff fingers" | "rrrrrrrrrrrrrrrrrrrr-mmmmmmmmmmllllllllll-llllllllll-oooooooooooooohhhhhh"
  swan_neck       | "Swan neck"     | "rrrrrrrr-mmmmmmmmmlllllllllll-llllllllll"
  rusty           | "Rusty middle"  | "rrrrrrrrrrrrrrrrrrrr-llllllllllllllllllll-llllllllll-oooooppppppppoosssss"
}

pub fn Pattern.rig(self) -> Rig { notation.read(@notes) else panic("a pattern is misspelled") }

// Three cords that each change sides every few joints.
pub fn tangle(seed: Int) -> Rig {
  var setup = rig.standard, dice = random.new(seed)
  for edit path in setup.routes {
    var side = if dice.below(2) == 0 { Guide.left } else { Guide.right }
    path = Route.along(side, 0, 12 + dice.below(8))
    for joint in 0..joint_count {
      if dice.below(4) == 0 { side = route.opposite(side) }
      path.guides[joint] = side
    }
  }

  setup
}

expect Pattern.standard.rig() == rig.standard
expect Pattern.all.all(pattern => notation.write(pattern.rig()) == pattern.notes)
expect tangle(1) != tangle(2)
