// Finds the places where two solids touch, or are about to.
import ./arm { Arm }
import ./friction { Friction, Push, Touch }
import ./joint { step_seconds }
import ./plane { Capsule, Point }
import ./room
import ./route { JointIndex, joint_count }
import ./things { Thing }

// Solids that are this close might be knocked together within a step, even if they're still.
const margin = 3.0

pub const carriage_radius = 22.0
pub const bell_radius = 18.0

const man_friction = 0.3

pub type Body = link(JointIndex) | thing(Int) | man | stand | bounds | bell(Int)

// Two bodies that can both move, with the whole arm counted as one.
pub type Pair = arm_and(Int) | things(Int, Int)

pub fn Pair.has(self, thing: Int) -> Bool {
  match self {
    :arm_and(index) => index == thing
    :things(first, second) => first == thing or second == thing
  }
}

// `touch` is as `body` feels it. The key names the same contact from one step to the next.
pub data Contact { key: Int, body: Body, other: Body, gap: F64, touch: Touch }

// If `body` is a loose thing, it's one of these, and `friction` is no more than its surface has.
pub spec fn grips_within_surface(body: Body, friction: F64, loose: [Thing]) -> Bool {
  if body is :thing(index) {
    0 <= index < loose.size and friction <= loose[index].kind.friction
  } else {
    true
  }
}

pub spec fn is_fair(contact: Contact, loose: [Thing]) -> Bool {
  grips_within_surface(contact.body, contact.touch.push.friction, loose)
    and grips_within_surface(contact.other, contact.touch.push.friction, loose)
}

// `travel` is how far it may move in this step, and `reach` how far from its center it may then be.
data Solid {
  body: Body,
  shape: Capsule,
  friction: Friction,
  travel: F64,
  center: Point,
  reach: F64,
}

fn solid(body: Body, shape: Capsule, friction: Friction, speed: F64 = 0.0) -> Solid {
  travel = speed * step_seconds
  reach = (shape.to - shape.from).length() / 2.0 + shape.radius + travel
  Solid { body, shape, friction, travel, center: shape.from.mix(shape.to, 0.5), reach }
}

// The links come first, so a contact that involves the arm always has a link as its `body`.
fn solids_of(scratcher: Arm, loose: [Thing], bells: [Point]) -> List<Solid> {
  claim every part in result { grips_within_surface(part.body, part.friction, loose) }

  housing = plane.disc(scratcher.carriage().x, scratcher.carriage().y, carriage_radius)
  var solids: List<Solid> = [solid(:link(0), housing, 0.2)]
  for link in 0..joint_count {
    speed = scratcher.velocity_at(link, scratcher.points[link + 1]).length()
    solids.push(solid(:link(link), scratcher.link(link), 0.9, speed: speed))
  }

  for index, thing in loose {
    speed = thing.velocity.length() + thing.spin.abs() * thing.kind.girth * 2.0
    for part in thing.shape() {
      solids.push(solid(:thing(index), part, thing.kind.friction, speed: speed))
    }
  }

  for part in room.man { solids.push(solid(:man, part, man_friction)) }
  for part in room.stands { solids.push(solid(:stand, part, 0.9)) }
  for part in room.bounds { solids.push(solid(:bounds, part, 0.5)) }
  for index, bell in bells {
    solids.push(solid(:bell(index), plane.disc(bell.x, bell.y, bell_radius), man_friction))
  }

  solids
}

fn can_meet(body: Body, other: Body) -> Bool {
  match (body, other) {
    (:link(upper), :link(lower)) => lower - upper > 4
    (:link(_), :stand) => false
    (:link(_), _) => true
    (:thing(_), _) => body != other
    else => false
  }
}

pub fn find(scratcher: Arm, loose: [Thing], bells: [Point] = []) -> List<Contact> {
  claim every contact in result { is_fair(contact, loose) }
  claim every contact in result { contact.touch.push.rub == 0.0 }

  solids = solids_of(scratcher, loose, bells)
  var found = List<Contact>()
  for i, first in solids {
    for j in i + 1..solids.size {
      second = solids[j]
      range = first.reach + second.reach + margin
      if (first.center - second.center).length_squared() > range * range { continue }
      if can_meet(first.body, second.body) {
        add_contacts(edit found, first, second, i * solids.size + j)
      }
    }
  }

  found
}

// Two lines that don't cross are nearest at an end of one of them, so there are four places to try.
fn add_contacts(edit found: List<Contact>, first: Solid, second: Solid, pair: Int) {
  (a, b) = (first.shape, second.shape)
  add_if_near(edit found, first, second, pair * 4, a.to, b.nearest(a.to))
  add_if_near(edit found, first, second, pair * 4 + 1, a.nearest(b.to), b.to)
  if has_own_start(first) {
    add_if_near(edit found, first, second, pair * 4 + 2, a.from, b.nearest(a.from))
  }

  if has_own_start(second) {
    add_if_near(edit found, first, second, pair * 4 + 3, a.nearest(b.from), b.from)
  }
}

// A link starts where the one above it ends, and a disc's two ends are the same.
fn has_own_start(part: Solid) -> Bool {
  part.body is not :link(_) and part.shape.from != part.shape.to
}

fn add_if_near(
  edit found: List<Contact>,
  first: Solid,
  second: Solid,
  key: Int,
  near: Point,
  far: Point,
) {
  gap = (near - far).length() - first.shape.radius - second.shape.radius
  if gap > margin + first.travel + second.travel { return }
  normal = (near - far).normalize() else return

  // The arm's own sides are polished, so that it coils up instead of jamming.
  friction = if second.body is :link(_) { 0.05 } else { min(first.friction, second.friction) }
  touch = Touch {
    point: near - normal * first.shape.radius,
    normal,
    push: Push(friction, 0.0, 0.0),
  }

  found.push(Contact { key, body: first.body, other: second.body, gap, touch })
}

// Whether either side of a contact is the link that hangs from `joint`, or one below that.
pub spec fn Contact.is_below(self, joint: JointIndex) -> Bool {
  (@body is :link(link) and link >= joint) or (@other is :link(lower) and lower >= joint)
}

pub fn Contact.is_pressed(self) -> Bool {
  claim result == (@touch.push.pressure != 0.0)

  @touch.push.pressure > 0.0
}

pub fn Contact.involves(self, body: Body) -> Bool { @body == body or @other == body }

pub fn Contact.pair(self) -> Pair? {
  match (@body, @other) {
    (:link(_), :thing(index)) => :arm_and(index)
    (:thing(first), :thing(second)) => :things(first, second)
    else => none
  }
}

pub spec fn Contact.presses_on(self, body: Body) -> Bool {
  @is_pressed() and (@body == body or @other == body)
}

// A whipping arm can cross a wide gap in one step, but it may swerve and never arrive. So a link
// that's still beyond the margin is slowed by what's ahead of it, and doesn't yet press on that.
pub fn Contact.is_early(self) -> Bool { @body is :link(_) and @gap > margin }

// The two sides of a contact feel the same push, in opposite directions.
spec fn Contact.felt_by(self, body: Body) -> [Touch] {
  (if @is_pressed() and @body == body { [@touch] } else { [] })
    + (if @is_pressed() and @other == body { [@touch.reversed()] } else { [] })
}

// All that presses on one thing, as that thing feels it.
pub fn touches_on(thing: Int, all: [Contact]) -> List<Touch> {
  claim result.is_empty() == all.all(it => not it.presses_on(:thing(thing)))
  claim identical(result, all.flat_map(it => it.felt_by(:thing(thing))))

  var touches = List<Touch>()
  for contact in all {
    if not contact.is_pressed() { continue }
    if contact.body == :thing(thing) { touches.push(contact.touch) }
    if contact.other == :thing(thing) { touches.push(contact.touch.reversed()) }
  }

  touches
}
