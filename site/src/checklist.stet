// Which job the person is reading about, and which jobs and puzzles they have ever finished.
import json { Json }
import storage
import ./rules/attempt { Attempt }
import ./rules/challenges { Challenge }
import ./rules/game { Game }
import ./rules/jobs { Job }

data Ticks { names: List<Text> = [] }
Ticks is Json

live saved = storage.slot("finished", Ticks {})

pub live finished = Job.all.filter(job => @saved.value.names.has(job.name))

pub var chosen = Job.itch

pub fn choose(job: Job) { @chosen = job }

pub fn tick(job: Job, done_in: Game) {
  proved require done_in.is_done(job)

  if @finished.has(job) { return }
  @saved.change(it => it.names.push(job.name))
}

live saved_puzzles = storage.slot("solved", Ticks {})

pub live solved = Challenge.all.filter(it => @saved_puzzles.value.names.has(it.name))

pub fn tick_puzzle(challenge: Challenge, solved_in: Attempt) {
  proved require solved_in.source == :supplied(challenge) and solved_in.is_solved()

  if @solved.has(challenge) { return }
  @saved_puzzles.change(it => it.names.push(challenge.name))
}

// The first job after the chosen one that's still to do.
pub live next: Job? =
  (Job.all[Int(@chosen) + 1..] + Job.all[..Int(@chosen)]).first_where(job => not @finished.has(job))
