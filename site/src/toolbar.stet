// The buttons that work on the whole threading.
import icons { Icon }
import widgets/menus
import ./keyboard
import ./rules/notation
import ./rules/patterns { Pattern }
import ./sharing
import ./workshop

pub view Toolbar() {
  <div class="row" style.gap="0" on.keydown={keyboard.keep_arrows(event)}>
    <menus.Menu class="small">
      view label() { "Patterns" <Icon name={icons.chevron_down}/> }
      for pattern in Pattern.all {
        <menus.RadioItem
          checked={workshop.setup == pattern.rig()}
          on.click={workshop.replace_with(pattern.rig())}
        >
          {pattern.label}
        </menus.RadioItem>
      }
      <menus.MenuItem on.click={workshop.replace_with(patterns.tangle(Random.below(1_000_000)))}>
        "A random tangle"
      </menus.MenuItem>
    </menus.Menu>
    <button
      class="small ghost icon"
      aria-label="Undo"
      data-tip="Undo"
      disabled={not workshop.can_undo}
      on.click={workshop.undo_change()}
    >
      <Icon name={icons.undo_2}/>
    </button>
    <button
      class="small ghost icon"
      aria-label="Redo"
      data-tip="Redo"
      disabled={not workshop.can_redo}
      on.click={workshop.redo_change()}
    >
      <Icon name={icons.redo_2}/>
    </button>
    <button
      class="small ghost icon"
      aria-label="Copy a link"
      data-tip="Copy a link to this threading"
      on.click={sharing.copy_link("rig={notation.write(workshop.setup)}", "threading")}
    >
      <Icon name={icons.link}/>
    </button>
  </div>
}
