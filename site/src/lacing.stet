// One cord's column on the threading board: sixty guides, the cord through them and its knot.
import widgets/list_keys
import ./keyboard
import ./rules/rig { Cord }
import ./rules/route { Guide, JointIndex, Route, joint_count }
import ./workshop

const row_height = 26.0
const guide_width = 24.0
const width = 3.0 * guide_width
const height = row_height * F64(joint_count)

fn guide_x(guide: Guide) -> F64 { guide_width * (F64(Int(guide)) + 0.5) }
fn joint_y(joint: JointIndex) -> F64 { row_height * (F64(joint) + 0.5) }

fn guide_at(event: PointerEvent) -> Guide {
  Guide.all[(3.0 * event.x / event.width).floor().to_int_clamped(0, 2)]
}

fn joint_at(event: PointerEvent) -> JointIndex {
  (F64(joint_count) * event.y / event.height).floor().to_int_clamped(0, joint_count - 1)
}

fn cord_points(path: Route) -> Text {
  var points = "{guide_x(:middle)},0"
  for joint in 0..=path.anchor {
    points.add(" {guide_x(path.guides[joint])},{joint_y(joint)}")
  }

  points
}

fn describe(path: Route, joint: JointIndex) -> Text {
  if joint > path.anchor { return "Joint {joint + 1}, past the anchor" }
  "Joint {joint + 1}, {path.guides[joint].name} guide"
    + (if joint == path.anchor { ", anchored" } else { "" })
}

type Gesture = threading(last: JointIndex) | moving_knot

pub view Lacing(cord: Cord, path: Route) {
  // Each finger has its own gesture.
  var gestures = Map<Int, Gesture>()
  var cursor: JointIndex = 0

  fn press(event: PointerEvent) {
    if event.button != 0 { return }
    joint = joint_at(event)
    is_on_knot = joint == path.anchor and guide_at(event) == path.guides[path.anchor]
    @gestures[event.id] = if is_on_knot { :moving_knot } else { :threading(joint) }
    drag(event)
  }

  fn drag(event: PointerEvent) {
    doing = @gestures.get(event.id) else return
    joint = joint_at(event)
    match doing {
      :moving_knot => workshop.anchor(cord, joint)
      :threading(last) => {
        thread_along(cord, last, joint, guide_at(event))
        @gestures[event.id] = :threading(joint)
      }
    }

    @cursor = joint
  }

  fn release(event: PointerEvent) {
    _ = @gestures.swap_remove(event.id)
    workshop.finish_change()
  }

  fn press_key(event: KeyEvent) {
    if keyboard.is_for_browser(event) { return }
    if list_keys.move_for(event.key, :column) is some(move) {
      @cursor = list_keys.item_after(move, @cursor, joint_count, :stop, _ => true) else @cursor
    } else {
      guide = Int(path.guides[@cursor])
      match event.key {
        "ArrowLeft" => workshop.thread(cord, @cursor, Guide.all[max(guide - 1, 0)])
        "ArrowRight" => workshop.thread(cord, @cursor, Guide.all[min(guide + 1, 2)])
        "Enter" | " " => workshop.anchor(cord, @cursor)
        else => return
      }
    }

    workshop.finish_change()
    event.prevent_default()
    event.stop_propagation()
  }

  <svg
    id="lacing-{cord.name}"
    viewBox="0 0 {width} {height}"
    width={width}
    height={height}
    tabindex="0"
    role="slider"
    aria-label="Route of the {cord.name} cord"
    aria-describedby="lacing-keys"
    aria-orientation="vertical"
    aria-valuemin="1"
    aria-valuemax={joint_count}
    aria-valuenow={@cursor + 1}
    aria-valuetext={describe(path, @cursor)}
    on.pointerdown={press(event)}
    on.pointermove={drag(event)}
    on.pointerup={release(event)}
    on.pointercancel={release(event)}
    on.keydown={press_key(event)}
  >
    <rect class="reach" width={width} height={row_height * F64(path.anchor + 1)} rx="8"/>
    <rect
      class="cursor"
      x="1"
      y={row_height * F64(@cursor)}
      width={width - 2.0}
      height={row_height}
      rx="8"
    />
    for joint in 0..joint_count {
      for guide in Guide.all {
        <circle class="guide" cx={guide_x(guide)} cy={joint_y(joint)} r="5"/>
      }
    }
    <polyline class="outline" points={cord_points(path)}/>
    <polyline class="cord" points={cord_points(path)}/>
    <g
      class="knot"
      transform="translate({guide_x(path.guides[path.anchor])} {joint_y(path.anchor)})"
    >
      <circle r="10"/>
      <path d="M-4-2l4-4 4 4M-4 2l4 4 4-4"/>
    </g>
  </svg>
}

// A quick drag skips joints, so this threads all those that the pointer has passed since `from`.
fn thread_along(cord: Cord, from: JointIndex, to: JointIndex, guide: Guide) {
  for joint in min(from + 1, to)..=max(from - 1, to) { workshop.thread(cord, joint, guide) }
}
