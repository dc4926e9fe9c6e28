// The list of jobs, and how to do the one that's chosen.
import icons { Icon }
import widgets/tabs
import ./checklist
import ./keyboard
import ./play
import ./rules/jobs { Job }

pub view JobCard() {
  <section class="jobs" aria-label="Mr. Plumley's list">
    <div class="top" on.keydown={keyboard.keep_arrows(event)}>
      <tabs.Tabs
        id="jobs"
        aria-label="Jobs"
        items={Job.all}
        selected={checklist.chosen}
        on.select={checklist.choose(value)}
      >
        view label(job) {
          if checklist.finished.has(job) {
            <span class="tick" role="img" aria-label="Done:">
              <Icon name={icons.circle_check}/>
            </span>
          } else {
            <Icon name={icons.circle_dashed}/>
          }
          {job.title}
        }
      </tabs.Tabs>
      <span class="tally">"{checklist.finished.size} of {Job.all.size} done"</span>
    </div>
    <tabs.Panel id="jobs"><Instructions job={checklist.chosen}/></tabs.Panel>
  </section>
}

view Instructions(job: Job) {
  live percent = (play.shown.share_of(job) * 100.0).floor().to_int_clamped(0, 100)

  <div class="instructions">
    <p>
      if not play.shown.is_done(job) {
        {job.hint}
      } else if checklist.next is none {
        "That's his whole list. Now try the patterns, or thread something of your own."
      } else {
        "Done, and he's very grateful. Tidy up to try it again."
      }
    </p>
    <progress max="100" value={@percent} aria-label="Progress"></progress>
    if play.shown.is_done(job) and checklist.next is some(next) {
      <button
        class="small primary"
        on.click={
          play.tidy_up()
          checklist.choose(next)
        }
      >
        "Next job"
      </button>
    }
  </div>
}
