// The list of puzzles, and what there is to say about the one that's open.
import icons { Icon }
import widgets/tabs
import ./card { Progress, ShowMe, Tick }
import ./checklist
import ./editor
import ./play
import ./rules/attempt { Attempt, Source }
import ./rules/challenges { Challenge, PuzzleDemo }
import ./sharing
import ./studio

live sources = Challenge.all.map(challenge => Source.supplied(challenge))
  + [Source.own]
  + (if studio.linked is none { [] } else { [Source.shared] })

fn copy_link() {
  if studio.own.link() is some(text) { sharing.copy_link("puzzle={text}", "puzzle") }
}

pub view PuzzleTabs(source: Source) {
  <tabs.Tabs
    id="list"
    aria-label="The puzzles"
    items={@sources}
    selected={source}
    on.select={play.open_puzzle(value)}
  >
    view label(item) {
      if item is :supplied(challenge) {
        <Tick is_done={checklist.solved.has(challenge)}/>{challenge.title}
      } else if item == :own {
        <Icon name={icons.pencil}/>"Your own"
      } else {
        <Icon name={icons.link}/>"Shared"
      }
    }
  </tabs.Tabs>
}

pub view PuzzleInstructions(attempt: Attempt) {
  if editor.is_open { <Editing/> } else { <Playing attempt={attempt}/> }
  match attempt.source {
    :supplied(challenge) => <ShowMe on.start={play.start_demo(:puzzle(PuzzleDemo(challenge)))}/>
    :own => <button class="primary" on.click={play.set_editing(not editor.is_open)}>
      if editor.is_open {
        <Icon name={icons.check}/>"Done"
      } else {
        <Icon name={icons.pencil}/>"Edit"
      }
    </button>
    :shared => {}
  }
}

view Editing() {
  <p>
    "Drag a bell or the arm, or press the wall to add a bell."
    <small>
      <span class="place" role="status">{editor.describe(editor.chosen)}</span>
      <span class="keys">"Keys: Tab, arrows, Shift to hurry, Enter."</span>
    </small>
  </p>
  <div class="tools">
    <button class="small" on.click={editor.add_bell()}>
      <Icon name={icons.plus}/>"Add a bell"
    </button>
    <button class="small" disabled={editor.chosen == :carriage} on.click={editor.remove_bell()}>
      <Icon name={icons.minus}/>"Remove bell"
    </button>
  </div>
}

view Playing(attempt: Attempt) {
  <p>
    if play.demo is some(:puzzle(demo)) {
      {demo.caption()}
    } else if attempt.source == :own and studio.own.is_solved {
      "You've solved it as it stands, so now you can copy a link to it."
    } else if attempt.is_solved() {
      "Solved, and he's delighted. Tidy up to try it again."
    } else if attempt.source is :supplied(challenge) {
      {challenge.hint}
    } else if attempt.source == :own {
      "Ring every bell at once. You can't copy a link until you've solved it as it stands."
    } else {
      "Someone has sent you this. Ring every bell at once, for a second and a half."
    }
    <small>
      "The carriage can't be steered in a puzzle. "
      <span class="count">"{attempt.ringing_count()} of {attempt.scene.bells.size} ringing."</span>
    </small>
  </p>
  if attempt.source == :own {
    <div class="tools">
      <Progress share={attempt.share}/>
      <button class="small" disabled={studio.own.link() is none} on.click={copy_link()}>
        <Icon name={icons.link}/>"Copy its link"
      </button>
    </div>
  } else {
    <Progress share={attempt.share}/>
  }
}
