// Pulls that rise and fall by themselves, so that a person can watch while they rethread.
import math { tau }
import ./cords { Pull }
import ./rig { Pulls }

// The three periods never line up for long, so the dance doesn't seem to repeat.
pub fn pulls_at(seconds: F64) -> Pulls {
  [wave(seconds / 7.3, 450.0), wave(seconds / 4.1, 700.0), wave(seconds / 5.9, 600.0)]
}

fn wave(turns: F64, height: F64) -> Pull {
  (height * (0.5 - 0.5 * (turns.floor_mod(1.0) * tau).cos())).round()
    .to_int_clamped(0, cords.full_pull)
}

expect pulls_at(0.0) == [0, 0, 0]
expect pulls_at(2.05)[1] == 700 and pulls_at(4.1)[1] == 0
