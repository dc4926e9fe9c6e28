// The room as it is now, what the person is doing to it, and the loop that keeps it moving.
import ./checklist
import ./rules/cords { full_pull }
import ./rules/demos { Demo }
import ./rules/game { Game }
import ./rules/jobs { Job }
import ./rules/joint { step_seconds }
import ./rules/plane { Point }
import ./rules/rig { Cord }
import ./rules/room
import ./rules/world { Controls }
import ./rules/writhing
import ./workshop

var own_game = Game()
pub var controls = Controls {}

// How long the handles have been working themselves, if they are.
var writhed_seconds: F64? = none
pub live is_writhing = @writhed_seconds is not none

// A demonstration plays in a room of its own, while the person's waits as they left it.
pub var demo: Demo? = none

pub live shown: Game = @demo?.game else @own_game
pub live scene = @shown.scene
pub live shown_rig = @demo?.rig else workshop.setup
pub live shown_pulls = if @demo is some(demo) { demo.game.scene.pulls } else { @controls.pulls }

task keep_moving {
  var last_frame = await Window.next_frame()
  var seconds_owed = 0.0
  loop {
    now = await Window.next_frame()

    // A hidden tab gets no frames, so a long gap counts as a short one.
    seconds_owed += min(now - last_frame, 50.0) / 1000.0
    last_frame = now
    while seconds_owed >= step_seconds {
      if @demo is none { step_own_game() } else { step_demo() }
      seconds_owed -= step_seconds
    }
  }
}

fn step_own_game() {
  if @writhed_seconds is some(seconds) {
    @controls.pulls = writhing.pulls_at(seconds)
    @writhed_seconds = seconds + step_seconds
  }

  unfinished = Job.all.filter(job => not @own_game.is_done(job))
  @own_game.step(workshop.setup, @controls)
  for job in unfinished {
    if @own_game.is_done(job) { checklist.tick(job, @own_game) }
  }
}

fn step_demo() {
  claim never uses checklist.tick

  if edit @demo is some(playing) { playing.step() }
  if @demo?.is_over == true { stop_demo() }
}

pub fn start_demo(job: Job) { @demo = Demo(job) }
pub fn stop_demo() { @demo = none }

pub fn set_writhing(is_on: Bool) {
  @writhed_seconds = if is_on { 0.0 } else { none }
}

// A handle stays where it's left, so that one hand can work all three.
pub fn pull(cord: Cord, amount: Int) {
  stop_demo()
  set_writhing(false)
  @controls.pulls[Int(cord)] = amount.clamp(0, full_pull)
}

pub fn steer(target: Point) {
  stop_demo()
  @controls.carriage = room.within_reach(target)
}

pub fn let_go() {
  stop_demo()
  set_writhing(false)
  @controls.pulls = [0; rig.cord_count]
}

pub fn tidy_up() {
  let_go()
  @own_game = Game()
  @controls = Controls {}
}
