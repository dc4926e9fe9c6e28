// A slow, plain way to measure the room. It takes the solids' shapes as given, but shares nothing
// else with the code that finds contacts.
import ./arm { Arm }
import ./contacts { Body }
import ./plane { Capsule, Point }
import ./room
import ./route { joint_count }
import ./things { Thing }

pub data Part { body: Body, shape: Capsule }

pub fn parts_of(scratcher: Arm, loose: [Thing], bells: [Point]) -> List<Part> {
  carriage = scratcher.carriage()
  var parts: List<Part> = [Part { body: :link(0), shape: plane.disc(carriage.x, carriage.y, 22) }]
  for link in 0..joint_count {
    parts.push(Part { body: :link(link), shape: scratcher.link(link) })
  }

  for index, thing in loose {
    for shape in thing.shape() { parts.push(Part { body: :thing(index), shape }) }
  }

  for shape in room.man { parts.push(Part { body: :man, shape }) }
  for shape in room.stands { parts.push(Part { body: :stand, shape }) }
  for shape in room.bounds { parts.push(Part { body: :bounds, shape }) }
  for index, bell in bells {
    parts.push(Part { body: :bell(index), shape: plane.disc(bell.x, bell.y, 18) })
  }

  parts
}

// Everything is solid, but for these. The room's own parts are built into each other.
fn may_overlap(a: Body, b: Body) -> Bool {
  match (a, b) {
    (:link(upper), :link(lower)) => (upper - lower).abs() <= 4
    (:link(_), :stand) | (:stand, :link(_)) => true
    (:man | :stand | :bounds, :man | :stand | :bounds) => true
    else => a == b
  }
}

// Positive on one side of a capsule's center line, and negative on the other.
fn side(shape: Capsule, at: Point) -> F64 { (shape.to - shape.from).cross(at - shape.from) }

fn distance_to_line(shape: Capsule, at: Point) -> F64 {
  line = shape.to - shape.from
  if line.dot(at - shape.from) <= 0.0 { return (at - shape.from).length() }
  if line.dot(at - shape.to) >= 0.0 { return (at - shape.to).length() }
  side(shape, at).abs() / line.length()
}

// The space between two surfaces, which is negative where they overlap.
pub fn clearance(a: Capsule, b: Capsule) -> F64 {
  do_cross = side(a, b.from) * side(a, b.to) < -1e-6 and side(b, a.from) * side(b, a.to) < -1e-6
  nearest_end = min(
    min(distance_to_line(a, b.from), distance_to_line(a, b.to)),
    min(distance_to_line(b, a.from), distance_to_line(b, a.to)),
  )

  (if do_cross { 0.0 } else { nearest_end }) - a.radius - b.radius
}

expect clearance(plane.capsule(0, 0, 10, 0, 1), plane.disc(4, 7, 2)) == 4.0
expect clearance(plane.capsule(0, 0, 10, 0, 1), plane.capsule(13, 4, 20, 9, 1)) == 3.0
expect clearance(plane.capsule(-50, 0, 50, 0, 1), plane.capsule(0, -50, 0, 50, 2)) == -3.0

pub data Gap { body: Body, other: Body, width: F64 }

// Every pair of parts that are solid to each other and less than `limit` apart.
pub fn gaps_under(limit: F64, scratcher: Arm, loose: [Thing], bells: [Point] = []) -> List<Gap> {
  parts = parts_of(scratcher, loose, bells)
  var gaps = List<Gap>()
  for i, a in parts {
    for b in parts[i + 1..] {
      if may_overlap(a.body, b.body) { continue }
      width = clearance(a.shape, b.shape)
      if width < limit { gaps.push(Gap { body: a.body, other: b.body, width }) }
    }
  }

  gaps
}
