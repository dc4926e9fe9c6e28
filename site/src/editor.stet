// Editing the person's own puzzle: choosing a piece, carrying it and putting it down.
import widgets/toasts
import ./keyboard
import ./pictures/svg { coordinates }
import ./rules/arm { link_length }
import ./rules/contacts { bell_radius, carriage_radius }
import ./rules/creation { Edit }
import ./rules/plane { Point, point }
import ./rules/puzzle { Layout, Spot, spot }
import ./rules/room
import ./rules/route { joint_count }
import ./studio

// A pointer may slide this many screen pixels from where it pressed a piece, and only choose it.
const max_wander = 8.0

// The bell after the last is a new one.
pub type Piece = carriage | bell(Int)

// A pointer keeps a piece as far away as it was when it was pressed.
data Pointer { id: Int, offset: Point }

// A press begins by choosing, which moves nothing, and becomes a drag once it has wandered too far.
// A piece that's dragged, or nudged by the arrow keys, may be anywhere until it's put down.
type Gesture =
  | choosing(by: Pointer, pressed_on_screen: Point)
  | dragging(by: Pointer, to: Spot)
  | nudging(to: Spot)

data Hold { piece: Piece, gesture: Gesture, edit_count: Int }

fn Hold.pointer(self) -> Pointer? {
  match @gesture {
    :choosing(by, _) | :dragging(by, _) => by
    :nudging(_) => none
  }
}

// The edit that putting the piece down now would make to `before`.
fn Hold.change(self, before: Layout) -> Edit? {
  match @gesture {
    :choosing(_, _) => none
    :dragging(_, to) | :nudging(to) => edit_for(before, @piece, to)
  }
}

pub var is_open = false
var hold: Hold? = none
var last_chosen = Piece.bell(0)

live saved_layout = studio.own.puzzle.layout

pub live layout = if @hold?.change(@saved_layout) is some(change) {
  creation.edited(@saved_layout, change)
} else {
  @saved_layout
}

pub live chosen: Piece = match @last_chosen {
  :carriage => :carriage
  :bell(index) => :bell(min(index, @layout.bells.size - 1))
}

fn edit_for(before: Layout, piece: Piece, to: Spot) -> Edit {
  :bell(index) = piece else return :move_carriage(to)
  if before.bells.get(index) is some(from) { :move_bell(from, to) } else { :add_bell(to) }
}

fn spot_of(piece: Piece) -> Spot {
  if piece is :bell(index) { @layout.bells[index] } else { @layout.carriage }
}

pub fn describe(piece: Piece) -> Text {
  name = if piece is :bell(index) { "Bell {index + 1}" } else { "The carriage" }
  "{name} is at ({spot_of(piece).x}, {spot_of(piece).y})."
}

pub fn set_open(is_on: Bool) {
  @is_open = is_on
  @hold = none
}

// What was being held may not be there after another tab's edit.
task follow_edits {
  restart on studio.own.edit_count

  if @hold?.edit_count != studio.own.edit_count { @hold = none }
}

fn apply_or_explain(change: Edit, refusal: Str = "") {
  studio.apply(change) catch fault { toasts.show("{refusal}{fault.reason}") }
}

fn take_hold(piece: Piece, gesture: Gesture) {
  @hold = Hold { piece, gesture, edit_count: studio.own.edit_count }
  @last_chosen = piece
}

// The nearest place to `target` that a piece can be carried to.
fn spot_near(piece: Piece, target: Point) -> Spot {
  at = if piece == :carriage { room.within_reach(target) } else { target }
  spot(at.x.round().to_int_clamped(), at.y.round().to_int_clamped())
}

fn drag_to(piece: Piece, pointer: Pointer, at: Point) {
  take_hold(piece, :dragging(pointer, spot_near(piece, at + pointer.offset)))
}

fn put_down() {
  held = @hold.take() else return
  change = held.change(@saved_layout) else return
  refusal: Str = if change is :add_bell(_) { "" } else { "That's been put back. " }
  apply_or_explain(change, refusal: refusal)
}

pub fn add_bell() {
  apply_or_explain(:add_bell(creation.free_spot(@saved_layout)))
  @last_chosen = :bell(@saved_layout.bells.size - 1)
  Window.focus("bell-{@saved_layout.bells.size - 1}")
}

pub fn remove_bell() {
  @hold = none
  if @chosen is :bell(index) { apply_or_explain(:remove_bell(@saved_layout.bells[index])) }
}

// How far a point is outside a piece. The carriage can be held by any part of its arm.
fn distance_to(piece: Piece, at: Point) -> F64 {
  center = spot_of(piece).point()
  if piece is :bell(_) { return (at - center).length() - bell_radius }
  hanging =
    plane.capsule(center.x, center.y, center.x, center.y + link_length * F64(joint_count), 12)
  min(
    (at - center).length() - carriage_radius,
    (at - hanging.nearest(at)).length() - hanging.radius,
  )
}

fn pieces() -> List<Piece> {
  [Piece.carriage] + List.filled_by(@layout.bells.size, i => Piece.bell(i))
}

// A press takes the nearest piece within `reach`. On the bare wall, it brings a new bell.
pub fn press(id: Int, at: Point, on_screen: Point, reach: F64) {
  if @hold?.pointer() is not none { return }
  put_down()
  nearest = pieces().min_by(it => distance_to(it, at)) else panic("there's always a carriage")
  if distance_to(nearest, at) <= reach {
    take_hold(nearest, :choosing(Pointer { id, offset: spot_of(nearest).point() - at }, on_screen))
  } else if at.x < room.wall {
    drag_to(:bell(@layout.bells.size), Pointer { id, offset: point(0, 0) }, at)
  }
}

pub fn drag(id: Int, at: Point, on_screen: Point) {
  held = copy @hold else return
  pointer = held.pointer() else return
  if held.gesture is :choosing(_, start) and (on_screen - start).length() <= max_wander { return }
  if pointer.id == id { drag_to(held.piece, pointer, at) }
}

// An interrupted touch leaves the piece where it was.
pub fn release(id: Int, is_canceled: Bool) {
  if @hold?.pointer()?.id != id { return }
  if is_canceled { @hold = none } else { put_down() }
}

table heading_for(key: Str) -> Point? {
  "ArrowLeft"  => point(-1, 0)
  "ArrowRight" => point(1, 0)
  "ArrowUp"    => point(0, -1)
  "ArrowDown"  => point(0, 1)
  else         => none
}

// A piece stays in hand from one arrow to the next, so that it can cross the arm or the man.
pub fn press_key(event: KeyEvent) {
  if keyboard.is_for_browser(event) or @hold?.pointer() is not none { return }
  if heading_for(event.key) is some(heading) {
    stride = if event.shift { 10.0 } else { 1.0 }
    piece = copy @chosen
    take_hold(piece, :nudging(spot_near(piece, spot_of(piece).point() + heading * stride)))
  } else {
    match event.key {
      "Enter" | " " => put_down()
      "Escape" => @hold = none
      "Delete" | "Backspace" => if not event.repeat { remove_bell() }
      else => return
    }
  }

  event.prevent_default()
  event.stop_propagation()
}

pub fn lose_focus() {
  if @hold?.gesture is some(:nudging(_)) { put_down() }
}

// A ring around each piece, which takes the focus. The chosen one's is crossed out while it's
// somewhere that it can't be put down.
pub view Rings() {
  for piece in pieces() key piece {
    is_chosen = piece == @chosen
    <g
      id={if piece is :bell(index) { "bell-{index}" } else { "carriage" }}
      class="piece"
      class.chosen={is_chosen}
      tabindex="0"
      role="button"
      aria-label={describe(piece)}
      transform="translate({coordinates(spot_of(piece).point())})"
      on.focus={if @hold is none { @last_chosen = piece }}
    >
      <circle r={if piece is :bell(_) { bell_radius + 4.0 } else { carriage_radius + 4.0 }}/>
      if is_chosen and @layout.fault() is not none {
        <path class="refused" d="M-20-20l40 40M20-20l-40 40"/>
      }
    </g>
  }
}
