// A room, and how the jobs in it are going.
import ./jobs { Job, job_count }
import ./remarks { Talk }
import ./rig { Rig }
import ./things { Kind }
import ./world { Controls, World }

pub type Game {
  pub readonly scene: World = World(),
  pub readonly talk: Talk = Talk(),
  shares: [F64; job_count] = [0.0; job_count],
}

pub fn Game.new() -> Game { Game {} }

pub fn Game.share_of(self, job: Job) -> F64 { @shares[Int(job)] }
pub fn Game.is_done(self, job: Job) -> Bool { @share_of(job) >= 1.0 }

pub fn Game.put_back(edit self, kind: Kind) {
  claim @scene.has_put_back(old @scene, kind)

  // No job loses its progress, so one that's finished stays so.
  claim identical(self, Game { ..old self, scene: @scene })
  claim every job: Job { @is_done(job) == old @is_done(job) }

  @scene.put_back(kind)
}

// Every job counts at all times, whichever one the person is reading about.
pub fn Game.step(edit self, rig: Rig, controls: Controls) {
  claim every job: Job {
    identical(@share_of(job), jobs.advanced(job, old @share_of(job), @scene))
  }

  // A job is finished only while it's being done, and then stays finished.
  claim every job: Job {
    if 0.0 <= old @share_of(job) < 1.0 and @is_done(job) { jobs.is_being_done(job, @scene) }
  }

  claim every job: Job { not old @is_done(job) or @is_done(job) }

  @scene.step(rig, controls)
  for job in Job.all {
    was_done = @is_done(job)
    @shares[Int(job)] = jobs.advanced(job, @share_of(job), @scene)
    if @is_done(job) and not was_done { @talk.say(:thanking(job)) }
  }

  @talk.step(@scene, @share_of(:itch))
}
