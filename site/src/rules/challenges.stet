// The five puzzles that come with the page, easiest first, and a way to solve each.
import ./attempt { Attempt }
import ./cords { percent_of }
import ./joint { step_seconds }
import ./notation
import ./patterns { Pattern }
import ./puzzle { Layout, Puzzle, Spot, spot }
import ./rig { Cord, Pulls, Rig }

pub table Challenge | title: Str  | hint: Str {
  ding              | "Ding"      | "Press the bell with the arm, and keep it there. On Standard, one cord curls the hand that way."
  ding_dong         | "Ding-dong" | "Both must ring at once, so the arm has to snake between them. One of the patterns does that."
  elbow             | "Elbow"     | "No pattern will do. Lean a few joints left, bend the next ones right, and leave the rest straight."
  slalom            | "Slalom"    | "Thread one cord left, then right, then left again. Each bell that blocks it passes the pull on."
  peal              | "Full peal" | "Share the work. One cord goes left and then right in the top half, and another does so below."
}

pub fn Challenge.puzzle(self) -> Puzzle {
  (carriage, bells): (Spot, List<Spot>) = match self {
    :ding => (spot(400, 70), [spot(330, 350)])
    :ding_dong => (spot(800, 70), [spot(755, 273), spot(851, 379)])
    :elbow => (spot(760, 70), [spot(708, 189), spot(904, 235)])
    :slalom => (spot(370, 70), [spot(309, 140), spot(289, 235), spot(413, 304)])
    :peal => (spot(360, 70), [spot(302, 123), spot(287, 198), spot(400, 290), spot(311, 317)])
  }

  Puzzle(Layout { carriage, bells }) catch _ { panic("a challenge is against the rules") }
}

// A threading, and how far to pull its cords.
table solution(challenge: Challenge) -> (Str, Pulls) {
  :ding      => (Pattern.standard.notes, [0, 400, 0])
  :ding_dong => (Pattern.serpent.notes, [450, 0, 0])
  :elbow     => ("lllrrrrrrr-m-m", [550, 0, 0])
  :slalom    => ("lllllrrrrrrrrllllllr-m-m", [500, 0, 0])
  :peal      => ("llllrrrrrr-mmmmmmmmmmllllllrrrr-m", [500, 700, 0])
}

// There's time to look at the board before the pull, and at the arm after it.
const looking_seconds = 1.5
const playing_seconds = 7.0

pub type PuzzleDemo {
  pub readonly rig: Rig,
  pub readonly attempt: Attempt,
  pulls: Pulls,
  seconds_in: F64 = 0.0,
}

pub fn PuzzleDemo.new(challenge: Challenge) -> PuzzleDemo {
  (notes, pulls) = solution(challenge)
  PuzzleDemo {
    rig: notation.read(notes) else panic("a solution is misspelled"),
    attempt: Attempt(:supplied(challenge), challenge.puzzle()),
    pulls,
  }
}

pub fn PuzzleDemo.is_over(self) -> Bool { @seconds_in >= playing_seconds }

pub fn PuzzleDemo.caption(self) -> Text {
  pulled = Cord.all.filter(cord => @pulls[Int(cord)] > 0)
  steps = pulled.map(cord => "{cord.name} to {percent_of(@pulls[Int(cord)])}")
  "Thread it as the board shows, pull {steps.join(" and ")}, and hold it there."
}

pub fn PuzzleDemo.step(edit self) {
  @attempt.step(@rig, if @seconds_in < looking_seconds { [0; rig.cord_count] } else { @pulls })
  @seconds_in += step_seconds
}
