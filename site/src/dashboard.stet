// The sliders and buttons under the room.
import icons { Icon }
import widgets/menus
import ./editor
import ./keyboard
import ./play
import ./rules/cords { Tension, max_tension, percent_of }
import ./rules/rig { Cord }
import ./rules/things { Kind }

pub view Dashboard(edit shows_forces: Bool) {
  <div class="dashboard">
    for cord in Cord.all { <CordSlider cord={cord}/> }
    <div class="buttons">
      <label><input type="checkbox" role="switch" checked={edit @shows_forces}/>"Forces"</label>
      <button
        class="small"
        disabled={not play.is_showing and play.shown_pulls.all(pull => pull == 0)}
        on.click={play.let_go()}
      >
        <Icon name={icons.hand}/>"Let go"
      </button>
      <PutBack/>
      <button class="small" on.click={play.tidy_up()}>
        <Icon name={icons.rotate_ccw}/>"Tidy up"
      </button>
    </div>
  </div>
}

// Every thing keeps its row, so that none moves under the pointer as another falls. The button is
// only marked as disabled, so that it can take the focus back after the last thing is put back.
view PutBack() {
  <div class="put-back" on.keydown={keyboard.keep_arrows(event)}>
    <menus.Menu class="small" aria-disabled={play.strays.is_empty()}>
      view label() { "Put back" <Icon name={icons.chevron_down}/> }
      for kind in Kind.all {
        <menus.MenuItem disabled={not play.strays.has(kind)} on.click={play.put_back(kind)}>
          "Put back the {kind.name}"
        </menus.MenuItem>
      }
    </menus.Menu>
  </div>
}

fn describe(tension: Tension, is_slipping: Bool) -> Text {
  if tension == 0 { return "slack" }
  "{(tension * 100).ceil_div(max_tension)}% taut" + (if is_slipping { ", slipping" } else { "" })
}

view CordSlider(cord: Cord) {
  live percent = percent_of(play.shown_pulls[Int(cord)])
  live keys = keyboard.keys_of(cord)

  <div class="slider cord-{cord.name}">
    <b>{cord.label}</b>
    <span class="keys"><kbd>{@keys.0.upper_ascii()}</kbd><kbd>{@keys.1.upper_ascii()}</kbd></span>
    <span class="tension">
      {describe(play.scene.arm.tensions[Int(cord)], play.scene.arm.slips[Int(cord)])}
    </span>
    <input
      type="range"
      aria-label="Pull the {cord.name} cord"
      min="0"
      max="100"
      value={@percent}
      disabled={editor.is_open}
      on.input={play.pull(cord, value * 10)}
      on.keydown={keyboard.keep_arrows(event)}
    />
  </div>
}
