// The picture of the room, and the dragging that's done in it.
import ./checklist
import ./editor
import ./pictures/bells { Bells }
import ./pictures/bubble { Bubble }
import ./pictures/forces { Forces }
import ./pictures/goals { Goal }
import ./pictures/handles { Handle, HandleBoard }
import ./pictures/loose { LooseThing }
import ./pictures/man { Man }
import ./pictures/scenery { Scenery }
import ./pictures/scratcher { Scratcher }
import ./play
import ./rules/contacts { Pair }
import ./rules/plane { Point, point }
import ./rules/remarks { Remark }
import ./rules/rig { Cord }
import ./rules/room
import ./rules/things { Kind }

// What a pointer has hold of, and how far that was from the pointer when it was pressed.
type Hold = handle(cord: Cord, offset: F64) | carriage(offset: Point)

// Each finger has its own hold, so one can steer while others pull.
var holds = Map<Int, Hold>()

fn position(event: PointerEvent) -> Point { point(event.x, event.y) * (room.width / event.width) }
fn on_screen(event: PointerEvent) -> Point { point(event.client_x, event.client_y) }

fn press(event: PointerEvent) {
  if event.button != 0 { return }
  play.stop_demo()
  at = position(event)
  if editor.is_open {
    // A bell on a phone is much smaller than a fingertip.
    reach = if event.touch { 14.0 * room.width / event.width } else { 4.0 }
    return editor.press(event.id, at, on_screen(event), reach)
  }

  if handles.cord_at(at.x) is some(cord) {
    // A press beside the handle brings it to the pointer.
    offset = handles.handle_y(play.scene.pulls[Int(cord)]) - at.y
    @holds[event.id] = :handle(cord, if offset.abs() < 35.0 { offset } else { 0.0 })
  } else if play.open_source is none {
    @holds[event.id] = :carriage(play.inputs.controls.carriage - at)
  }

  drag(event)
}

fn drag(event: PointerEvent) {
  editor.drag(event.id, position(event), on_screen(event))
  hold = @holds.get(event.id) else return
  match hold {
    :handle(cord, offset) => play.pull(cord, handles.pull_at(position(event).y + offset))
    :carriage(offset) => play.steer(position(event) + offset)
  }
}

fn release(event: PointerEvent, is_canceled: Bool = false) {
  _ = @holds.swap_remove(event.id)
  editor.release(event.id, is_canceled)
}

live is_bolted = play.open_source is not none and not editor.is_open

live label: Str = if editor.is_open {
  "The room. The arrow keys carry the chosen piece, Enter puts it down, and Delete removes a bell."
} else if @is_bolted {
  "The room. The carriage can't be steered."
} else {
  "The room. The arrow keys move the arm."
}

live remark: Remark? = if editor.is_open {
  none
} else if play.shown_attempt is some(attempt) {
  attempt.talk.current(:expecting)
} else {
  play.shown.talk.current(:asking(checklist.chosen))
}

live mood = @remark.map(remarks.mood_of) else :calm

live passing = play.scene.passing_pairs()

// A pair doesn't say which of two things was put back, and has them in the kinds' order. The later
// is named first, since soap in the lampshade reads best as the soap passing through the lamp.
fn describe(pair: Pair) -> Text {
  (thing, other) = match pair {
    :arm_and(index) => (Kind.all[index].name, "arm")
    :things(first, second) => (Kind.all[second].name, Kind.all[first].name)
  }

  "The {thing} passes through the {other} until they're clear."
}

pub view Stage(shows_forces: Bool) {
  // It can take the focus, so that after a press in it the arrows move the carriage.
  <div
    class="stage"
    tabindex="0"
    role="group"
    aria-label={@label}
    on.keydown={if editor.is_open { editor.press_key(event) }}
    on.focusout={editor.lose_focus()}
  >
    <svg
      id="room"
      viewBox="0 0 {room.width} {room.height}"
      role={if editor.is_open { "group" } else { "img" }}
      aria-label="The sitting room"
      class.bolted={@is_bolted}
      class.editing={editor.is_open}
      class.held={not @holds.is_empty()}
      on.pointerdown={press(event)}
      on.pointermove={drag(event)}
      on.pointerup={release(event)}
      on.pointercancel={release(event, is_canceled: true)}
    >
      <Scenery/>
      <HandleBoard/>
      <Man watching={play.scene.arm.fingertip()} mood={@mood}/>
      if @remark is some(remark) {
        <Bubble
          remark={remark}
          is_behind={play.scene.arm.carriage().x > 620.0}
          key={remarks.words(remark).0}
        />
      }
      for thing in play.scene.things key thing.kind {
        <LooseThing thing={thing} is_passing={@passing.any(pair => pair.has(Int(thing.kind)))}/>
      }
      if play.shown_attempt is some(attempt) {
        <Bells scene={play.scene} share={attempt.share}/>
      } else if not play.shown.is_done(checklist.chosen) {
        <Goal job={checklist.chosen} share={play.shown.share_of(checklist.chosen)}/>
      }
      for cord in Cord.all {
        <Handle
          cord={cord}
          pull={play.scene.pulls[Int(cord)]}
          tension={play.scene.arm.tensions[Int(cord)]}
          is_slipping={play.scene.arm.slips[Int(cord)]}
          carriage={play.scene.arm.carriage()}
        />
      }
      <Scratcher scratcher={play.scene.arm} setup={play.shown_rig} is_bolted={@is_bolted}/>
      if shows_forces { <Forces scene={play.scene}/> }
      if editor.is_open { <editor.Rings/> }
    </svg>
    <p class="notice" role="status">
      if @passing.first() is some(pair) { <span class="passage">{describe(pair)}</span> }
    </p>
    <p class="speech" role="status">
      if @remark is some(remark) { "“{remarks.words(remark).0} {remarks.words(remark).1}”" }
    </p>
  </div>
}
