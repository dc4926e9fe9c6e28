// The threading board, where the cords are rerouted and the springs are changed.
import icons { Icon }
import ./editor
import ./lacing { Lacing }
import ./play
import ./rules/joint { max_angle }
import ./rules/rig { Cord, Spring }
import ./rules/route { JointIndex, joint_count }
import ./toolbar { Toolbar }
import ./workshop

pub view Board() {
  <section class="board" aria-labelledby="board-title" inert={play.is_showing}>
    <header>
      <h2 id="board-title">"Threading"</h2>
      <Toolbar/>
    </header>
    <label>
      <input
        type="checkbox"
        role="switch"
        checked={play.is_writhing}
        disabled={editor.is_open}
        on.change={play.set_writhing(checked)}
      />
      "Writhe while I thread"
    </label>
    <div class="sheet">
      <div>
        <div class="heading joints-heading"><span>"Spring"</span><span>"Bend"</span></div>
        <ol>
          for index in 0..joint_count {
            <JointRow
              index={index}
              spring={play.shown_rig.springs[index]}
              angle={play.scene.arm.joints[index].angle}
              is_touching={play.scene.is_link_pressed(index)}
            />
          }
        </ol>
      </div>
      for cord in Cord.all {
        <div class="lane cord-{cord.name}">
          <button
            class="plain heading flip"
            aria-label="Flip the {cord.name} cord"
            aria-describedby="flip-tip-{cord.name}"
            on.click={workshop.flip(cord)}
          >
            {cord.label}<Icon name={icons.arrow_left_right}/>
          </button>
          <span id="flip-tip-{cord.name}" class="tip" role="tooltip">"Swap left and right"</span>
          <Lacing cord={cord} path={play.shown_rig.route(cord)}/>
        </div>
      }
    </div>
    <p>
      "Drag a cord through the left or right guides to bend that way, and drag its knot to anchor it. Click a spring to soften, stiffen or pin it."
    </p>
    <p id="lacing-keys" class="keys">
      "Up and Down choose a joint, Left and Right choose its guide, and Enter anchors the cord there."
    </p>
  </section>
}

table spring_drawing(spring: Spring) -> Literal {
  :plain  => "M1 8h3l2-4 4 8 4-8 4 8 2-4h3"
  :soft   => "M1 8q3.7-7 7.3 0t7.4 0t7.3 0"
  :stiff  => "M1 8h2l1-5 3 10 3-10 3 10 3-10 3 10 2-5h2"
  :pinned => "M7 7h10v7H7zM9 7V5a3 3 0 0 1 6 0v2"
}

view JointRow(index: JointIndex, spring: Spring, angle: F64, is_touching: Bool) {
  // The bar grows from the middle, toward the side that the joint bends to.
  live share = (-angle / max_angle).clamp(-1.0, 1.0)

  <li class.touching={is_touching}>
    <span class="index">{index + 1}</span>
    <button
      class="plain spring"
      data-spring={spring.name}
      aria-label="Spring {index + 1}: {spring.name}"
      on.click={workshop.swap_spring(index)}
    >
      <svg viewBox="0 0 24 16" aria-hidden="true"><path d={spring_drawing(spring)}/></svg>
    </button>
    <span class="tip" role="tooltip">{spring.name}</span>
    <svg class="gauge" viewBox="-1 0 2 1" preserveAspectRatio="none" aria-hidden="true">
      <rect width="1" height="1" transform="scale({@share.to_fixed(2)} 1)"/>
    </svg>
  </li>
}
