// The room as it is now, what the person is doing to it, and the loop that keeps it moving.
import ./checklist
import ./editor
import ./rules/attempt { Attempt, Source }
import ./rules/cords { full_pull }
import ./rules/demos { Demo }
import ./rules/game { Game }
import ./rules/jobs { Job }
import ./rules/joint { step_seconds }
import ./rules/plane { Point }
import ./rules/rig { Cord }
import ./rules/room
import ./rules/things { Kind }
import ./rules/world { Controls }
import ./rules/writhing
import ./studio
import ./workshop

// What's working the arm: the controls, and how long the handles have been working themselves, if
// they are.
pub data Inputs { controls: Controls = Controls {}, writhed_seconds: F64? = none }

var own_game = Game()
pub var inputs = Inputs {}
pub live is_writhing = @inputs.writhed_seconds is not none

// While a puzzle is open, the jobs' room waits, and so do the inputs that it was left with.
var attempt: Attempt? = none
var waiting_inputs = Inputs {}

pub live open_source: Source? = @attempt?.source

// The puzzle that's open, or that was last.
pub var latest_source = Source.supplied(:ding)

// A demonstration plays in a room of its own, while the person's waits as they left it.
pub var demo: Demo? = none
pub live is_showing = @demo is not none

pub live shown: Game = if @demo is some(:job(it)) { it.game } else { @own_game }
pub live shown_attempt: Attempt? = if @demo is some(:puzzle(it)) { it.attempt } else { @attempt }

pub live scene = if editor.is_open {
  editor.layout.scene()
} else {
  @shown_attempt?.scene else @shown.scene
}

pub live shown_rig = @demo?.rig() else workshop.setup
pub live shown_pulls = if @is_showing { @scene.pulls } else { @inputs.controls.pulls }

// The things that can be put back now.
pub live strays: List<Kind> = if @is_showing or editor.is_open {
  []
} else {
  Kind.all.filter(kind => @scene.is_out_of_place(kind))
}

task keep_moving {
  var last_frame = await Window.next_frame()
  var seconds_owed = 0.0
  loop {
    now = await Window.next_frame()

    // A hidden tab gets no frames, so a long gap counts as a short one.
    seconds_owed += min(now - last_frame, 50.0) / 1000.0
    last_frame = now
    while seconds_owed >= step_seconds {
      if @is_showing { step_demo() } else { step_own_room() }
      seconds_owed -= step_seconds
    }
  }
}

fn step_own_room() {
  if editor.is_open { return }
  if @inputs.writhed_seconds is some(seconds) {
    @inputs.controls.pulls = writhing.pulls_at(seconds)
    @inputs.writhed_seconds = seconds + step_seconds
  }

  if @attempt is none { step_jobs() } else { step_puzzle() }
}

fn step_jobs() {
  unfinished = Job.all.filter(job => not @own_game.is_done(job))
  @own_game.step(workshop.setup, @inputs.controls)
  for job in unfinished {
    if @own_game.is_done(job) { checklist.tick(job, @own_game) }
  }
}

fn step_puzzle() {
  claim never uses checklist.tick

  was_solved = @attempt?.is_solved() == true
  if edit @attempt is some(playing) { playing.step(workshop.setup, @inputs.controls.pulls) }
  stepped = @attempt else return
  if was_solved or not stepped.is_solved() { return }
  match stepped.source {
    :supplied(challenge) => checklist.tick_puzzle(challenge, stepped)
    :own => studio.credit(stepped)
    :shared => {}
  }
}

fn step_demo() {
  claim never uses Storage.set

  if edit @demo is some(playing) { playing.step() }
  if @demo?.is_over() == true { stop_demo() }
}

pub fn start_demo(take chosen: Demo) { @demo = chosen }
pub fn stop_demo() { @demo = none }

pub fn open_puzzle(source: Source) {
  claim never uses Storage.set

  stop_demo()
  if @open_source == source { return }
  if @attempt is none { @waiting_inputs = @inputs }
  @latest_source = source
  editor.set_open(false)
  start_puzzle(source)
}

fn start_puzzle(source: Source) {
  stop_demo()
  release_handles()
  @attempt = Attempt(source, match source {
    :supplied(challenge) => challenge.puzzle()
    :own => studio.own.puzzle
    :shared => studio.linked else panic("no link has brought a puzzle")
  })
}

task open_link {
  if studio.linked is not none { open_puzzle(:shared) }
}

pub fn set_editing(is_on: Bool) {
  editor.set_open(is_on)
  start_puzzle(:own)
}

// An edit restarts the person's own puzzle, whichever tab it was made in.
task follow_edits {
  restart on studio.own.puzzle, studio.own.edit_count

  if @open_source == :own { start_puzzle(:own) }
}

pub fn leave_puzzle() {
  stop_demo()
  if @attempt is none { return }
  editor.set_open(false)
  @attempt = none
  @inputs = @waiting_inputs
}

pub fn set_writhing(is_on: Bool) {
  @inputs.writhed_seconds = if is_on { 0.0 } else { none }
}

// A handle stays where it's left, so that one hand can work all three.
pub fn pull(cord: Cord, amount: Int) {
  if editor.is_open { return }
  stop_demo()
  set_writhing(false)
  @inputs.controls.pulls[Int(cord)] = amount.clamp(0, full_pull)
}

pub fn steer(target: Point) {
  stop_demo()
  if @attempt is none { @inputs.controls.carriage = room.within_reach(target) }
}

pub fn let_go() {
  // It ends any demonstration, and then the person has their rooms and handles as they left them.
  // These read `demo` itself, so that a mistake in `is_showing` can't make them true.
  claim @demo is none
  claim identical(@own_game, old @own_game) and identical(@attempt, old @attempt)
  claim if old @demo is not none {
    identical(@inputs, old @inputs)
  } else {
    @inputs.controls.pulls.all(pull => pull == 0) and @inputs.writhed_seconds is none
  }

  if @is_showing { stop_demo() } else { release_handles() }
}

fn release_handles() {
  set_writhing(false)
  @inputs.controls.pulls = [0; rig.cord_count]
}

pub fn put_back(kind: Kind) {
  // The ticks and the threading are all in storage, so this can't change them.
  claim never uses Storage
  claim identical(@inputs, old @inputs)
  claim if old @attempt is not none { identical(@own_game, old @own_game) }

  if not @strays.has(kind) { return }
  if edit @attempt is some(playing) { playing.put_back(kind) } else { @own_game.put_back(kind) }
}

pub fn tidy_up() {
  if @attempt is some(playing) { return start_puzzle(copy playing.source) }
  stop_demo()
  @own_game = Game()
  @inputs = Inputs {}
}
