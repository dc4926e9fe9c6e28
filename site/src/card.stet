// The card above the room, which lists either the jobs or the puzzles, and the parts that both use.
import icons { Icon }
import widgets/tabs
import ./checklist
import ./job_card { JobInstructions, JobTabs }
import ./keyboard
import ./play
import ./puzzle_card { PuzzleInstructions, PuzzleTabs }
import ./rules/challenges { Challenge }
import ./rules/jobs { Job }

pub view Card() {
  <section class="list-card" aria-label="Mr. Plumley's list">
    <div class="top" on.keydown={keyboard.keep_arrows(event)}>
      <Rooms/>
      if play.open_source is some(source) { <PuzzleTabs source={source}/> } else { <JobTabs/> }
    </div>
    <tabs.Panel id="list">
      <div class="instructions" class.own={play.open_source == :own}>
        if play.shown_attempt is some(attempt) {
          <PuzzleInstructions attempt={attempt}/>
        } else {
          <JobInstructions job={checklist.chosen}/>
        }
      </div>
    </tabs.Panel>
  </section>
}

view Rooms() {
  <div class="rooms segmented" role="group" aria-label="What to play">
    <button
      aria-label="Jobs"
      aria-describedby="job-tally"
      aria-pressed={play.open_source is none}
      on.click={play.leave_puzzle()}
    >
      "Jobs"
      <small id="job-tally">"{checklist.finished.size} of {Job.all.size} done"</small>
    </button>
    <button
      aria-label="Puzzles"
      aria-describedby="puzzle-tally"
      aria-pressed={play.open_source is not none}
      on.click={play.open_puzzle(play.latest_source)}
    >
      "Puzzles"
      <small id="puzzle-tally">"{checklist.solved.size} of {Challenge.all.size} solved"</small>
    </button>
  </div>
}

pub view Tick(is_done: Bool) {
  if is_done {
    <span class="tick" role="img" aria-label="Done:"><Icon name={icons.circle_check}/></span>
  } else {
    <Icon name={icons.circle_dashed}/>
  }
}

pub view Progress(share: F64) {
  live percent = (share * 100.0).floor().to_int_clamped(0, 100)

  <progress max="100" value={@percent} aria-label="Progress"></progress>
}

pub view ShowMe(on.start) {
  <button class="primary" on.click={if play.is_showing { play.stop_demo() } else { on.start() }}>
    if play.is_showing {
      <Icon name={icons.square}/>"Stop"
    } else {
      <Icon name={icons.play}/>"Show me"
    }
  </button>
}
