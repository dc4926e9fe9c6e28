// Keys that work the arm for as long as they're held.
import ./play
import ./rules/plane { point }
import ./rules/rig { Cord }

// These are per second, in thousandths of a handle's travel and in the room's units.
const pull_rate = 450.0
const steer_rate = 260.0

pub table keys_of(cord: Cord) -> (Str, Str) {
  :red  => ("a", "q")
  :gold => ("s", "w")
  :blue => ("d", "e")
}

var held = Set<Text>()

// A pull is a whole number, and a fast screen's frame is worth only one or two, so the rest carries
// over.
var spare_pull = 0.0

fn is_arrow(key: Str) -> Bool { key.starts_with("arrow") }

pub fn is_for_browser(event: KeyEvent) -> Bool { event.ctrl or event.meta or event.alt }

pub fn press(event: KeyEvent) {
  // While one of these is down, a key that's let go may be reported by another name, or not at all.
  if event.key is "Alt" | "AltGraph" | "Control" | "Meta" { @held = Set<Text>() }

  if event.in_text_field or is_for_browser(event) { return }
  key = event.key.lower_ascii()
  if is_arrow(key) or Cord.all.any(cord => key == keys_of(cord).0 or key == keys_of(cord).1) {
    event.prevent_default()
    @held.add(key)

    // A tap may be over before the next frame, and should still do something.
    if not event.repeat { apply_held(1.0 / 60.0) }
  }
}

pub fn release(event: KeyEvent) { _ = @held.swap_remove(event.key.lower_ascii()) }

// For a control that has its own use for the arrows, which then shouldn't move the carriage too.
pub fn keep_arrows(event: KeyEvent) {
  if is_arrow(event.key.lower_ascii()) { event.stop_propagation() }
}

fn axis(forward: Str, backward: Str) -> F64 {
  (if @held.has(forward) { 1.0 } else { 0.0 }) - (if @held.has(backward) { 1.0 } else { 0.0 })
}

fn apply_held(seconds: F64) {
  heading = point(axis("arrowright", "arrowleft"), axis("arrowdown", "arrowup"))
  play.steer(play.inputs.controls.carriage + heading * (steer_rate * seconds))

  due = @spare_pull + pull_rate * seconds
  @spare_pull = due - due.round()
  for cord in Cord.all {
    (tighten, loosen) = keys_of(cord)
    change = (axis(tighten, loosen) * due.round()).to_int_clamped(-1000, 1000)
    if change != 0 {
      play.pull(cord, play.inputs.controls.pulls[Int(cord)] + change)
    }
  }
}

task follow_keys {
  run while not @held.is_empty()

  var last_frame = await Window.next_frame()
  loop {
    now = await Window.next_frame()
    apply_held(min(now - last_frame, 50.0) / 1000.0)
    last_frame = now
  }
}

// A key that's let go while another window has the focus is never reported.
task forget_keys {
  loop {
    await Window.wait_for(["blur"])
    @held = Set<Text>()
  }
}
