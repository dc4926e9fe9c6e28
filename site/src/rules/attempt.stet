// A puzzle's room, and how near it is to being solved. It has no jobs, and takes no steering.
import ./challenges { Challenge }
import ./pose
import ./puzzle { Puzzle }
import ./remarks { Talk }
import ./rig { Pulls, Rig }
import ./senses
import ./things { Kind }
import ./world { Controls, World }

// Where a puzzle came from, which decides what solving it earns.
pub type Source = supplied(Challenge) | own | shared

pub type Attempt {
  pub readonly source: Source,
  pub readonly puzzle: Puzzle,
  pub readonly scene: World,
  pub readonly talk: Talk = Talk(),
  pub readonly share: F64 = 0.0,
}
  claim 0.0 <= @share <= 1.0
  // The room's bells are the puzzle's.
  claim @scene.bells.size == @puzzle.layout.bells.size
  claim every i, bell in @puzzle.layout.bells { identical(@scene.bells[i], bell.point()) }

pub fn Attempt.new(source: Source, puzzle: Puzzle) -> Attempt {
  claim result.source == source and result.puzzle == puzzle and result.share == 0.0
  claim identical(result.scene, puzzle.layout.scene())

  Attempt { source, puzzle, scene: puzzle.layout.scene() }
}

pub fn Attempt.is_solved(self) -> Bool { @share >= 1.0 }

pub fn Attempt.ringing_count(self) -> Int {
  var count = 0
  for bell in 0..@scene.bells.size {
    if senses.is_ringing(@scene, bell) { count += 1 }
  }

  count
}

pub fn Attempt.put_back(edit self, kind: Kind) {
  claim @scene.has_put_back(old @scene, kind)

  // The puzzle keeps its progress, so one that's solved stays so.
  claim identical(self, Attempt { ..old self, scene: @scene })
  claim @is_solved() == old @is_solved()

  @scene.put_back(kind)
}

// Whether some link of the arm is pressing on each of the puzzle's bells.
spec fn Attempt.has_arm_on_every_bell(self) -> Bool {
  every bell in 0..@puzzle.layout.bells.size {
    any contact in @scene.contacts {
      contact.body is :link(_)
        and contact.other == :bell(bell)
        and contact.touch.push.pressure > 0.0
    }
  }
}

fn is_all_ringing(scene: World) -> Bool {
  claim result == every bell in 0..scene.bells.size { senses.is_ringing(scene, bell) }

  for bell in 0..scene.bells.size {
    if not senses.is_ringing(scene, bell) { return false }
  }

  true
}

pub fn Attempt.step(edit self, rig: Rig, pulls: Pulls) {
  claim @source == old @source and @puzzle == old @puzzle

  // A puzzle is solved only with the arm on all its bells together, and then stays solved.
  claim if @is_solved() and not old @is_solved() { @has_arm_on_every_bell() }
  claim not old @is_solved() or @is_solved()

  // That takes 360 steps in all, and each step without them loses what two had gained.
  claim if not old @is_solved() {
    change = if @has_arm_on_every_bell() { 1.0 / 360.0 } else { -2.0 / 360.0 }
    (@share - (old @share + change).clamp(0.0, 1.0)).abs() <= 1e-9
  }

  @scene.step(rig, Controls { pulls, carriage: @puzzle.layout.carriage.point() })
  prove is_all_ringing(@scene) == @has_arm_on_every_bell()
  if @share < 1.0 {
    @share = (@share + pose.gain(is_all_ringing(@scene))).clamp(0.0, 1.0)
    if @share >= 1.0 { @talk.say(:rung_for) }
  }

  @talk.step(@scene, 0.0)
}
