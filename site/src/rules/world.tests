import ./cords
import ./friction { Push, Touch }
import ./plane { point }
import ./rig { standard }
import ./route { joint_count }
import ./ruler
import ./senses

fn run(edit world: World, setup: Rig, controls: Controls, seconds: F64) {
  for _ in 0..(seconds * 240.0).to_int_clamped() { world.step(setup, controls) }
}

fn height_of(world: World, kind: Kind) -> F64 { room.home_of(kind).y - world.thing(kind).center.y }

// Hangs the arm beside the lamp, pulls the gold cord, and raises the carriage.
fn after_hooking_lamp(pull: Pull) -> World {
  var world = World()
  run(edit world, standard, Controls { carriage: point(290, 305) }, 2.0)
  run(edit world, standard, Controls { carriage: point(290, 305), pulls: [0, pull, 0] }, 2.0)
  run(edit world, standard, Controls { carriage: point(290, 100), pulls: [0, pull, 0] }, 2.5)
  world
}

test "a room that's left alone stays as it is, and its stands carry exactly what's on them" {
  var world = World()
  run(edit world, standard, Controls {}, 4.0)
  for kind in Kind.all {
    expect (world.thing(kind).center - room.home_of(kind)).length() < 0.2
    lift = things.total_lift(contacts.touches_on(Int(kind), world.contacts))
    expect lift.is_near(kind.weight(), 1.0)
  }
}

// Once a thing is still, each push on it comes from a surface that's really against it.
fn expect_pressed_by_touch_alone(world: World, kind: Kind) {
  thing = contacts.Body.thing(Int(kind))
  touching = ruler.gaps_under(0.05, world.arm, world.things)
  pressing =
    world.contacts.filter(it => it.is_pressed() and (it.body == thing or it.other == thing))
  expect not pressing.is_empty()
  for contact in pressing {
    expect contact.gap < 0.05
    expect touching.any(it => it.body == contact.body and it.other == contact.other)
  }
}

test "a thing that falls goes all the way to the floor, and rests on it" {
  kind = each(Kind.all)
  height = each(580.0, 601.0, 602.0, 603.0)
  var world = World()
  world.things[Int(kind)] = Thing(kind, point(930, height))
  run(edit world, standard, Controls {}, 1.5)
  expect_pressed_by_touch_alone(world, kind)
}

test "a lamp that hangs in the arm is touching every link that holds it" {
  var world = after_hooking_lamp(900)
  run(edit world, standard, Controls { carriage: point(290, 100), pulls: [0, 900, 0] }, 2.0)
  expect height_of(world, :lamp) > 150.0
  expect_pressed_by_touch_alone(world, :lamp)
}

test "a firm grip lifts the lamp, and letting go drops it" {
  var world = after_hooking_lamp(900)
  expect height_of(world, :lamp) > 150.0
  run(edit world, standard, Controls { carriage: point(290, 100) }, 4.0)
  expect height_of(world, :lamp) < 20.0
}

test "a loose grip doesn't lift the lamp" {
  expect height_of(after_hooking_lamp(250), :lamp) < 20.0
}

// Curls up to get past the lamp, hangs the arm beside the soap, and pulls the gold cord.
fn after_closing_on_soap(carriage: Point, pull: Pull) -> World {
  var world = World()
  run(edit world, standard, Controls { carriage: point(370, 70), pulls: [0, 900, 0] }, 1.2)
  run(edit world, standard, Controls { carriage: point(130, 70), pulls: [0, 900, 0] }, 1.8)
  run(edit world, standard, Controls { carriage: point(carriage.x, 70) }, 1.8)
  run(edit world, standard, Controls { carriage }, 1.5)
  for _ in 0..480 {
    world.step(standard, Controls { carriage, pulls: [0, pull, 0] })
    if senses.is_gripped(world, :soap) { return world }
  }

  panic("the hand missed the soap")
}

// The same pinches would lift the soap if it gripped as well as the hat does.
test "a hard pinch drops the soap, and a scoop from below lifts it" {
  (carriage, is_scoop) = each((point(139, 230), false), (point(130, 280), true))
  pull = each(750, 900)
  var world = after_closing_on_soap(carriage, pull)
  run(edit world, standard, Controls { carriage, pulls: [0, pull, 0] }, 1.5)
  run(edit world, standard, Controls { carriage: point(carriage.x, 70), pulls: [0, pull, 0] }, 2.5)
  expect if is_scoop { height_of(world, :soap) > 150.0 } else { height_of(world, :soap) < 1.0 }
}

test "when the man blocks the upper joints, the lower ones bend further" {
  var free = World(), blocked = World()
  run(edit free, standard, Controls { carriage: point(370, 70), pulls: [150, 0, 0] }, 4.0)
  run(edit blocked, standard, Controls { carriage: point(450, 305) }, 2.0)
  run(edit blocked, standard, Controls { carriage: point(450, 305), pulls: [150, 0, 0] }, 4.0)

  expect free.contacts.all(it => it.body is not :link(_))
  expect blocked.contacts.any(it => it.body is :link(_) and it.other == :man and it.is_pressed())
  expect blocked.arm.joints[0].angle.abs() < free.arm.joints[0].angle.abs()
  expect blocked.arm.tensions[0] > free.arm.tensions[0]
  expect blocked.arm.joints[17].angle < free.arm.joints[17].angle - 0.02
}

// In a still arm, each joint's spring bears the cords' twist and that of every push below it. This
// returns how many joints are being pushed on.
fn expect_balanced(world: World) -> Int {
  var pushed_joints = 0
  for i, joint in world.arm.joints {
    var from_cords = 0.0, from_pushes = 0.0
    for cord, path in standard.routes {
      from_cords += F64(path.turn_at(i) * world.arm.tensions[cord])
    }

    for contact in world.contacts {
      twist = (contact.touch.point - world.arm.points[i]).cross(contact.touch.force())
      if contact.body is :link(link) and link >= i { from_pushes += twist }
      if contact.other is :link(link) and link >= i { from_pushes -= twist }
    }

    stiffness = 400_000.0 + 800_000.0 * (F64(19 - i) / 19.0).powi(2)
    stop_stiffness = 30_000_000.0 * (1.0 + 16_000.0 / 1800.0 * (F64(19 - i) / 19.0).powi(2))
    from_stop = -stop_stiffness * (joint.angle - joint.angle.clamp(-0.72, 0.72))
    expect ((from_cords + from_pushes + from_stop) / stiffness).is_near(joint.angle, 0.001)
    if from_pushes.abs() > 5000.0 { pushed_joints += 1 }
  }

  pushed_joints
}

test "an arm that's blocked by the man comes to rest where every joint's twists balance" {
  var world = World()
  run(edit world, standard, Controls { carriage: point(450, 305) }, 2.0)
  run(edit world, standard, Controls { carriage: point(450, 305), pulls: [150, 0, 0] }, 8.0)
  expect expect_balanced(world) >= 10
}

test "an arm that carries the lamp feels all of each push that it gives" {
  var world = after_hooking_lamp(900)
  run(edit world, standard, Controls { carriage: point(290, 100), pulls: [0, 900, 0] }, 20.0)
  expect height_of(world, :lamp) > 150.0
  expect expect_balanced(world) >= 10
}

test "an arm that's pinned while it's bent keeps its shape as it's rammed into the man" {
  var world = World()
  run(edit world, standard, Controls { pulls: [0, 0, 60] }, 1.0)
  angles = world.arm.joints.map(joint => joint.angle)
  expect angles[0] > 0.01

  pinned = Rig { ..standard, springs: [:pinned; joint_count] }
  run(edit world, pinned, Controls { carriage: point(900, 200), pulls: [1000, 0, 0] }, 2.0)
  expect world.contacts.any(it => it.body is :link(_) and it.other == :man and it.is_pressed())
  expect world.arm.joints.map(joint => joint.angle) == angles
}

// This looks only at the things' shapes and speeds, and not at the forces that the solver reports.
fn is_clear_of_everything(world: World, thing: Thing) -> Bool {
  var others =
    room.man + room.stands + room.bounds + List.filled_by(joint_count, link => world.arm.link(link))
  others.push(plane.disc(world.arm.carriage().x, world.arm.carriage().y, contacts.carriage_radius))
  for other in world.things {
    if other.kind != thing.kind { others.extend(other.shape()) }
  }

  thing.shape().all(part => others.all(other => ruler.clearance(part, other) > 3.0))
}

test "a thing that's clear of everything before and after a step was in free fall" {
  var world = after_hooking_lamp(900), falls = 0
  for _ in 0..480 {
    before = copy world
    world.step(standard, Controls { carriage: point(600, 100) })
    for kind in Kind.all {
      if is_clear_of_everything(before, before.thing(kind))
          and is_clear_of_everything(world, world.thing(kind)) {
        expect (world.thing(kind).velocity.y - before.thing(kind).velocity.y).is_near(5.0, 1e-6)
        falls += 1
      }
    }
  }

  expect falls > 50
}

test "a thing that's dropped on another is stopped by it" {
  lower = each(Kind.all)
  upper = each(Kind.all)
  var world = World()
  world.things[Int(upper)] = Thing(upper, point(932, 450))
  world.things[Int(lower)] = Thing(lower, point(930, 655))

  var have_met = false
  for _ in 0..240 {
    world.step(standard, Controls {})
    for gap in ruler.gaps_under(0.5, world.arm, world.things) {
      expect gap.width > -2.0
      if gap.body is :thing(_) and gap.other is :thing(_) { have_met = true }
    }
  }

  expect have_met == (upper != lower)
}

// The fastest is about twice what any search has got the arm to throw.
test "whatever is thrown, however hard and whichever way, stays between the walls" {
  set_time_limit(120s)

  (kind, speed) = (each(Kind.all), each(3000.0, 9000.0))
  normal = plane.rotated(point(0, -1), each(-1.2, -0.4, -0.1, 0.1, 0.4, 1.2))
  var world = World(), thrown = Thing(kind, point(505, 0))
  thrown.advance([
    Touch { point: thrown.center, normal, push: Push(0.0, kind.mass * speed * 240.0, 0.0) },
  ])

  world.things[Int(kind)] = thrown
  while world.thing(kind).center.y < 0.0 {
    world.step(standard, Controls {})
    expect 0.0 < world.thing(kind).center.x < room.wall
  }
}

// The places around the fingertip where it's sunk into two of a thing's parts at once.
fn notched_places(world: World, kind: Kind, angle: F64) -> List<Thing> {
  var places = List<Thing>()
  for x in -120..120 by 3 {
    for y in -120..120 by 3 {
      thing = things.turned(kind, world.arm.fingertip() + point(F64(x), F64(y)), angle)
      gaps = thing.shape().map(part => ruler.clearance(part, world.arm.link(19)))
      if gaps.count(gap => gap < 0.0) >= 2 and gaps.all(gap => gap > -6.0) { places.push(thing) }
    }
  }

  places.filter(it => ruler.gaps_under(-6.0, world.arm, [it]).is_empty())
}

test "nothing sticks to a slack arm, whichever of its notches the fingertip is pushed into" {
  set_time_limit(240s)

  kind = each(Kind.all)
  raised = Controls { carriage: point(370, 70) }
  var slack = World(), tries = 0
  run(edit slack, standard, raised, 4.0)
  for eighth in 0..8 {
    for thing in notched_places(slack, kind, F64(eighth) * 0.785) {
      var world = copy slack
      world.things[Int(kind)] = thing
      run(edit world, standard, raised, 1.0)
      expect not senses.is_aloft(world, kind)
      tries += 1
    }
  }

  // The soap is all one part.
  expect tries > 50 or kind == :soap
}

// A tidy room, but for one thing that's been moved and turned.
fn disturbed(kind: Kind, by: Point, degrees: F64) -> World {
  var world = World()
  world.things[Int(kind)] = things.turned(kind, room.home_of(kind) + by, degrees.to_radians())
  world
}

fn strays(world: World) -> List<Kind> { Kind.all.filter(kind => world.is_out_of_place(kind)) }

test "a thing is out of place beyond 10 units or 15 degrees, and a whole turn is no tilt" {
  kind = each(Kind.all)
  for by in [point(0, 0), point(10, 0), point(0, -10), point(-6, 8)] {
    for degrees in [0.0, 14.99, -14.99, 360.0, 345.01, -734.99] {
      expect strays(disturbed(kind, by, degrees)).is_empty()
    }
  }

  for by in [point(10.01, 0), point(0, -10.01), point(-7.1, 7.1), point(0, -5000)] {
    expect strays(disturbed(kind, by, 0.0)) == [kind]
  }

  for degrees in [15.01, -15.01, 90.0, 180.0, -180.0, 344.99, -735.01] {
    expect strays(disturbed(kind, point(0, 0), degrees)) == [kind]
  }
}

test "a thing that's nearly in its place can't be put back" {
  before = disturbed(:lamp, point(9, 0), 14.0)
  var world = copy before
  world.put_back(:lamp)
  expect world == before
}

test "a thing that's put back from the air or the floor is still, and stays in its place" {
  kind = each(Kind.all)
  var world = disturbed(kind, point(930, 300) - room.home_of(kind), 50.0)
  run(edit world, standard, Controls {}, each(0.3, 0.85, 3.0))
  world.put_back(kind)
  expect world.thing(kind) == World().thing(kind)
  run(edit world, standard, Controls {}, 2.0)
  expect (world.thing(kind).center - room.home_of(kind)).length() < 0.2
}

test "a lamp that's put back from the arm's grip is at once no longer carried" {
  var world = after_hooking_lamp(900)
  expect senses.is_aloft(world, :lamp)
  held = copy world
  world.put_back(:lamp)
  expect not senses.is_gripped(world, :lamp) and world.arm == held.arm
}

fn is_in_arm(world: World, kind: Kind) -> Bool {
  ruler.gaps_under(0.0, world.arm, world.things)
    .any(it => it.body is :link(_) and it.other == :thing(Int(kind)))
}

// If they were solid at once, the hand would shove the lamp, and from 220 snatch it off its stand.
test "a lamp that's put back into the hand that holds it stays there, and can be lifted again" {
  set_time_limit(120s)

  holding = Controls { carriage: point(290, each(305.0, 250.0, 220.0, 180.0)), pulls: [0, 900, 0] }
  var world = after_hooking_lamp(900)
  run(edit world, standard, holding, 2.0)
  world.put_back(:lamp)
  expect is_in_arm(world, :lamp)
  run(edit world, standard, holding, 3.0)
  expect (world.thing(:lamp).center - point(230, 518)).length() < 0.2
  expect world.thing(:lamp).tilt() < 0.1

  run(edit world, standard, Controls { carriage: point(370, 70) }, 2.0)
  expect not is_in_arm(world, :lamp) and strays(world).is_empty()
  run(edit world, standard, Controls { carriage: point(290, 305) }, 2.0)
  run(edit world, standard, Controls { carriage: point(290, 305), pulls: [0, 900, 0] }, 2.0)
  run(edit world, standard, Controls { carriage: point(290, 100), pulls: [0, 900, 0] }, 2.5)
  expect height_of(world, :lamp) > 150.0
}

test "a lamp that's put back where the teacup stands moves neither, and the cup can follow" {
  var world = disturbed(:lamp, point(700, 140), 0.0)
  world.things[Int(Kind.teacup)] = Thing(:teacup, point(235, 532))
  run(edit world, standard, Controls {}, 1.0)
  cup = world.thing(:teacup)
  world.put_back(:lamp)
  run(edit world, standard, Controls {}, 2.0)
  expect (world.thing(:lamp).center - point(230, 518)).length() < 0.2
  expect (world.thing(:teacup).center - cup.center).length() < 0.2

  world.put_back(:teacup)
  run(edit world, standard, Controls {}, 1.0)
  expect strays(world).is_empty() and world.passing.is_empty()
}
