// The list of jobs, and how to do the one that's chosen.
import icons { Icon }
import widgets/tabs
import ./checklist
import ./keyboard
import ./play
import ./rules/demos
import ./rules/jobs { Job }

fn choose(job: Job) {
  play.stop_demo()
  checklist.choose(job)
}

fn toggle_demo() {
  if play.demo is none { play.start_demo(checklist.chosen) } else { play.stop_demo() }
}

fn move_on(next: Job) {
  play.tidy_up()
  choose(next)
}

pub view JobCard() {
  <section class="jobs" aria-label="Mr. Plumley's list">
    <div class="top" on.keydown={keyboard.keep_arrows(event)}>
      <tabs.Tabs
        id="jobs"
        aria-label="Jobs"
        items={Job.all}
        selected={checklist.chosen}
        on.select={choose(value)}
      >
        view label(job) {
          if checklist.finished.has(job) {
            <span class="tick" role="img" aria-label="Done:">
              <Icon name={icons.circle_check}/>
            </span>
          } else {
            <Icon name={icons.circle_dashed}/>
          }
          {job.title}
        }
      </tabs.Tabs>
      <span class="tally">"{checklist.finished.size} of {Job.all.size} done"</span>
    </div>
    <tabs.Panel id="jobs"><Instructions job={checklist.chosen}/></tabs.Panel>
  </section>
}

view Instructions(job: Job) {
  live percent = (play.shown.share_of(job) * 100.0).floor().to_int_clamped(0, 100)
  live is_finished = play.demo is none and play.shown.is_done(job)

  <div class="instructions">
    <p>
      if play.demo is some(demo) {
        <b>"{demos.pattern_for(job).label} pattern: "</b>
        {demo.move().caption}
      } else if not @is_finished {
        {job.hint}
      } else if checklist.next is none {
        "That's his whole list. Now try the patterns, or thread something of your own."
      } else {
        "Done, and he's very grateful. Tidy up to try it again."
      }
    </p>
    <progress max="100" value={@percent} aria-label="Progress"></progress>
    if @is_finished and checklist.next is some(next) {
      <button class="primary" on.click={move_on(next)}>
        "Next job"<Icon name={icons.arrow_right}/>
      </button>
    } else {
      <button class="primary" on.click={toggle_demo()}>
        if play.demo is none {
          <Icon name={icons.play}/>"Show me"
        } else {
          <Icon name={icons.square}/>"Stop"
        }
      </button>
    }
  </div>
}
