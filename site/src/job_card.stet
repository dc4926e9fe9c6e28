// The list of jobs, and how to do the one that's chosen.
import icons { Icon }
import widgets/tabs
import ./card { Progress, ShowMe, Tick }
import ./checklist
import ./play
import ./rules/demos { JobDemo }
import ./rules/jobs { Job }
import ./rules/notation
import ./rules/patterns { Pattern }
import ./workshop

fn choose(job: Job) {
  play.stop_demo()
  checklist.choose(job)
}

fn move_on(next: Job) {
  play.tidy_up()
  choose(next)
}

pub view JobTabs() {
  <tabs.Tabs
    id="list"
    aria-label="The jobs"
    items={Job.all}
    selected={checklist.chosen}
    on.select={choose(value)}
  >
    view label(job) { <Tick is_done={checklist.finished.has(job)}/>{job.title} }
  </tabs.Tabs>
}

pub view JobInstructions(job: Job) {
  live is_finished = not play.is_showing and play.shown.is_done(job)

  <p>
    if play.demo is some(:job(demo)) {
      <b>"{demos.pattern_for(job).label} pattern: "</b>
      {demo.move().caption}
    } else if not @is_finished {
      {job.hint} " " <Offer pattern={demos.pattern_for(job)}/>
    } else if checklist.next is none {
      "That's his whole list. Now try the puzzles, or thread something of your own."
    } else {
      "Done, and he's very grateful. Tidy up to try it again."
    }
  </p>
  <Progress share={play.shown.share_of(job)}/>
  if @is_finished and checklist.next is some(next) {
    <button class="primary" on.click={move_on(next)}>
      "Next job"<Icon name={icons.arrow_right}/>
    </button>
  } else {
    <ShowMe on.start={play.start_demo(:job(JobDemo(job)))}/>
  }
}

// Guides below a knot don't show and do nothing, so they don't make the board differ.
view Offer(pattern: Pattern) {
  <span class="offer" class.needless={notation.write(workshop.setup) == pattern.notes}>
    "This assumes the {pattern.label} pattern. "
    <button class="link" on.click={workshop.replace_with(pattern.rig())}>
      "Use {pattern.label}"
    </button>
  </span>
}
