// The room as it is now, what the person is doing to it, and the loop that keeps it moving.
import ./rules/cords { full_pull }
import ./checklist
import ./rules/game { Game }
import ./rules/jobs { Job }
import ./rules/joint { step_seconds }
import ./rules/plane { Point }
import ./rules/rig { Cord }
import ./rules/room
import ./rules/world { Controls }
import ./workshop

pub var shown = Game()
pub live scene = @shown.scene
pub var controls = Controls {}

task keep_moving {
  var last_frame = await Window.next_frame()
  var seconds_owed = 0.0
  loop {
    now = await Window.next_frame()

    // A hidden tab gets no frames, so a long gap counts as a short one.
    seconds_owed += min(now - last_frame, 50.0) / 1000.0
    last_frame = now
    while seconds_owed >= step_seconds {
      step()
      seconds_owed -= step_seconds
    }
  }
}

fn step() {
  unfinished = Job.all.filter(job => not @shown.is_done(job))
  @shown.step(workshop.setup, @controls)
  for job in unfinished {
    if @shown.is_done(job) { checklist.tick(job) }
  }
}

// A handle stays where it's left, so that one hand can work all three.
pub fn pull(cord: Cord, amount: Int) { @controls.pulls[Int(cord)] = amount.clamp(0, full_pull) }

pub fn steer(target: Point) { @controls.carriage = room.within_reach(target) }

pub fn let_go() { @controls.pulls = [0; rig.cord_count] }

pub fn tidy_up() {
  @shown = Game()
  @controls = Controls {}
}
