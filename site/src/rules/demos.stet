// What Show me plays, and a way to do each job. A demonstration has only the controls that a person
// has.
import ./challenges { PuzzleDemo }
import ./cords { Pull }
import ./game { Game }
import ./jobs { Job }
import ./joint { step_seconds }
import ./patterns { Pattern }
import ./plane { point }
import ./rig { Pulls, Rig }
import ./world { Controls }

pub type Demo = job(JobDemo) | puzzle(PuzzleDemo)

pub fn Demo.rig(self) -> Rig {
  match self {
    :job(demo) => demo.rig
    :puzzle(demo) => demo.rig
  }
}

pub fn Demo.is_over(self) -> Bool {
  match self {
    :job(demo) => demo.is_over()
    :puzzle(demo) => demo.is_over()
  }
}

pub fn Demo.step(edit self) {
  match edit self {
    :job(demo) => demo.step()
    :puzzle(demo) => demo.step()
  }
}

pub data Move { caption: Text, controls: Controls, seconds: F64 }

fn move(caption: Str, x: F64, y: F64, pulls: Pulls, seconds: F64) -> Move {
  Move { caption, controls: Controls { carriage: point(x, y), pulls }, seconds }
}

pub table pattern_for(job: Job) -> Pattern {
  :hat => :swan_neck
  else => :standard
}

fn moves_for(job: Job) -> List<Move> {
  match job {
    :itch => [move("Lean in with a little red.", 385, 160, [100, 0, 0], 1.8)] + scrubs()
    :lamp => [
      move("Hang the arm low beside the lamp.", 290, 305, [0, 0, 0], 2.2),
      move(
        "Pull gold. The lamp blocks some joints, and the rest keep curling.",
        290,
        305,
        [0, 900, 0],
        2.2,
      ),
      move("Lift.", 290, 110, [0, 900, 0], 4.5),
    ]
    :hug => [
      move("Drag the arm across his head.", 680, 230, [0, 0, 0], 2.0),
      move("Lower it.", 680, 305, [0, 0, 0], 1.5),
      move(
        "Pull red a little. His head blocks the upper joints, so the rest curl.",
        680,
        305,
        [140, 0, 0],
        5.0,
      ),
    ]
    :tea => [
      move("Curl up, to get past his hat.", 370, 70, [0, 800, 0], 1.2),
      move("Curl up, to get past his hat.", 900, 70, [0, 800, 0], 2.0),
      move("Hang the arm beside the cup.", 900, 70, [0, 0, 0], 1.5),
      move("Hang the arm beside the cup.", 870, 305, [0, 0, 0], 1.5),
      move("Pull gold, but not too hard.", 870, 305, [0, 650, 0], 1.5),
      move("Carry it over.", 870, 225, [0, 650, 0], 1.0),
      move("Carry it over.", 690, 225, [0, 650, 0], 4.5),
    ]
    :soap => [
      move("Curl up, to get past the lamp.", 370, 70, [0, 900, 0], 1.2),
      move("Curl up, to get past the lamp.", 130, 70, [0, 900, 0], 1.8),
      move("Hang the arm beside the soap.", 130, 70, [0, 0, 0], 1.8),
      move("Hang the arm beside the soap.", 130, 280, [0, 0, 0], 1.5),
      move("Scoop it up from below with gold.", 130, 280, [0, 750, 0], 1.8),
      move("Lift.", 130, 100, [0, 750, 0], 4.5),
    ]
    :hat => [
      move("Make a swan's neck with red and a little gold.", 370, 70, [0, 0, 0], 0.8),
      move("Make a swan's neck with red and a little gold.", 370, 70, [500, 350, 0], 1.2),
      move("Lower it over the hat.", 410, 70, [500, 350, 0], 1.2),
      move("Lower it over the hat.", 410, 282, [500, 350, 0], 1.5),
      move("Pinch with gold.", 410, 282, [500, 850, 0], 1.5),
      move("Lift.", 410, 90, [500, 850, 0], 4.5),
    ]
  }
}

fn scrubs() -> List<Move> {
  List.filled_by(
    12,
    i => move(
      "Drag the arm up and down.",
      385,
      if i % 2 == 0 { 220.0 } else { 160.0 },
      [100, 0, 0],
      0.45,
    ),
  )
}

pub type JobDemo {
  pub readonly rig: Rig,
  pub readonly game: Game = Game(),
  moves: List<Move>,
  at: Int = 0,
  seconds_in: F64 = 0.0,
}

pub fn JobDemo.new(job: Job) -> JobDemo {
  JobDemo { rig: pattern_for(job).rig(), moves: moves_for(job) }
}

pub fn JobDemo.move(self) -> Move { @moves[@at] }

// Any move but the last gives way to the next as soon as its time is up.
pub fn JobDemo.is_over(self) -> Bool { @seconds_in >= @moves[@at].seconds }

pub fn JobDemo.step(edit self) {
  @game.step(@rig, @moves[@at].controls)
  @seconds_in += step_seconds
  if @seconds_in >= @moves[@at].seconds and @at + 1 < @moves.size {
    @at += 1
    @seconds_in = 0.0
  }
}
