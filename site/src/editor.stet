// Editing the person's own puzzle: choosing a piece, carrying it and putting it down.
import widgets/toasts
import ./keyboard
import ./pictures/scratcher { pair }
import ./rules/arm { link_length }
import ./rules/contacts { bell_radius, carriage_radius }
import ./rules/creation { Edit }
import ./rules/plane { Point, point }
import ./rules/puzzle { Layout, Spot, spot }
import ./rules/room
import ./rules/route { joint_count }
import ./studio

// A pointer may slide this many screen pixels from where it pressed a piece, and only choose it.
const max_slip = 8.0

// The bell after the last is a new one.
pub type Piece = carriage | bell(Int)

// What's carrying the piece. A pointer keeps it as far away as it was when it was pressed. Until
// that press becomes a drag, `choosing_at` is where on the screen it was made.
type Carrier = pointer(id: Int, offset: Point, choosing_at: Point?) | keys

// A piece on its way, which may be anywhere until it's put down.
data Carry { piece: Piece, to: Spot, by: Carrier, edit_count: Int }

pub var is_open = false
var carry: Carry? = none
var last_chosen = Piece.bell(0)

live saved_layout = studio.own.puzzle.layout

pub live layout = if @carry is some(carry) {
  creation.edited(@saved_layout, edit_for(@saved_layout, carry))
} else {
  @saved_layout
}

pub live chosen: Piece = match @last_chosen {
  :carriage => :carriage
  :bell(index) => :bell(min(index, @layout.bells.size - 1))
}

fn edit_for(before: Layout, carried: Carry) -> Edit {
  :bell(index) = carried.piece else return :move_carriage(carried.to)
  if before.bells.get(index) is some(from) {
    :move_bell(from, carried.to)
  } else {
    :add_bell(carried.to)
  }
}

fn spot_of(piece: Piece) -> Spot {
  if piece is :bell(index) { @layout.bells[index] } else { @layout.carriage }
}

pub fn describe(piece: Piece) -> Text {
  name = if piece is :bell(index) { "Bell {index + 1}" } else { "The carriage" }
  "{name} is at ({spot_of(piece).x}, {spot_of(piece).y})."
}

pub fn set_open(is_on: Bool) {
  @is_open = is_on
  @carry = none
}

// What was being carried may not be there after another tab's edit.
task follow_edits {
  restart on studio.own.edit_count

  if @carry?.edit_count != studio.own.edit_count { @carry = none }
}

fn attempt_edit(change: Edit, refusal: Str = "") {
  studio.apply(change) catch fault { toasts.show("{refusal}{fault.reason}") }
}

fn carry_to(piece: Piece, target: Point, by: Carrier) {
  at = if piece == :carriage { room.within_reach(target) } else { target }
  @carry = Carry {
    piece,
    to: spot(at.x.round().to_int_clamped(), at.y.round().to_int_clamped()),
    by,
    edit_count: studio.own.edit_count,
  }

  @last_chosen = piece
}

fn put_down() {
  carried = @carry.take() else return
  if carried.by is :pointer(_, _, some(_)) { return }
  change = edit_for(@saved_layout, carried)
  attempt_edit(change, refusal: if change is :add_bell(_) { "" } else { "That's been put back. " })
}

pub fn add_bell() {
  attempt_edit(:add_bell(creation.free_spot(@saved_layout)))
  @last_chosen = :bell(@saved_layout.bells.size - 1)
  Window.focus("bell-{@saved_layout.bells.size - 1}")
}

pub fn remove_bell() {
  @carry = none
  if @chosen is :bell(index) { attempt_edit(:remove_bell(@saved_layout.bells[index])) }
}

// How far a point is outside a piece. The carriage can be held by any part of its arm.
fn distance_to(piece: Piece, at: Point) -> F64 {
  center = spot_of(piece).point()
  if piece is :bell(_) { return (at - center).length() - bell_radius }
  hanging =
    plane.capsule(center.x, center.y, center.x, center.y + link_length * F64(joint_count), 12)
  min(
    (at - center).length() - carriage_radius,
    (at - hanging.nearest(at)).length() - hanging.radius,
  )
}

fn pieces() -> List<Piece> {
  [Piece.carriage] + List.filled_by(@layout.bells.size, i => Piece.bell(i))
}

// A press takes the nearest piece within `reach`. On the bare wall, it brings a new bell.
pub fn press(id: Int, at: Point, on_screen: Point, reach: F64) {
  if @carry?.by is some(:pointer(_, _, _)) { return }
  put_down()
  nearest = pieces().min_by(it => distance_to(it, at)) else panic("there's always a carriage")
  if distance_to(nearest, at) <= reach {
    from = spot_of(nearest).point()
    carry_to(nearest, from, :pointer(id, from - at, on_screen))
  } else if at.x < room.wall {
    carry_to(:bell(@layout.bells.size), at, :pointer(id, point(0, 0), none))
  }
}

pub fn drag(id: Int, at: Point, on_screen: Point) {
  Carry { piece, by: :pointer(holder, offset, choosing_at), .. } = copy @carry else return
  if choosing_at is some(start) and (on_screen - start).length() <= max_slip { return }
  if holder == id { carry_to(piece, at + offset, :pointer(id, offset, none)) }
}

// An interrupted touch leaves the piece where it was.
pub fn release(id: Int, is_canceled: Bool) {
  if @carry?.by is some(:pointer(holder, _, _)) and holder == id {
    if is_canceled { @carry = none } else { put_down() }
  }
}

table heading_for(key: Str) -> Point? {
  "ArrowLeft"  => point(-1, 0)
  "ArrowRight" => point(1, 0)
  "ArrowUp"    => point(0, -1)
  "ArrowDown"  => point(0, 1)
  else         => none
}

// A piece stays in hand from one arrow to the next, so that it can cross the arm or the man.
pub fn press_key(event: KeyEvent) {
  if keyboard.is_for_browser(event) or @carry?.by is some(:pointer(_, _, _)) { return }
  if heading_for(event.key) is some(heading) {
    stride = if event.shift { 10.0 } else { 1.0 }
    carry_to(copy @chosen, spot_of(@chosen).point() + heading * stride, :keys)
  } else {
    match event.key {
      "Enter" | " " => put_down()
      "Escape" => @carry = none
      "Delete" | "Backspace" => if not event.repeat { remove_bell() }
      else => return
    }
  }

  event.prevent_default()
  event.stop_propagation()
}

pub fn lose_focus() {
  if @carry?.by == :keys { put_down() }
}

// A ring around each piece, which takes the focus. The chosen one's is crossed out while it's
// somewhere that it can't be put down.
pub view Rings() {
  for piece in pieces() key piece {
    is_chosen = piece == @chosen
    <g
      id={if piece is :bell(index) { "bell-{index}" } else { "carriage" }}
      class="piece"
      class.chosen={is_chosen}
      tabindex="0"
      role="button"
      aria-label={describe(piece)}
      transform="translate({pair(spot_of(piece).point())})"
      on.focus={if @carry is none { @last_chosen = piece }}
    >
      <circle r={if piece is :bell(_) { bell_radius + 4.0 } else { carriage_radius + 4.0 }}/>
      if is_chosen and @layout.fault() is not none {
        <path class="refused" d="M-20-20l40 40M20-20l-40 40"/>
      }
    </g>
  }
}
