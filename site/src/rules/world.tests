// How things fall and come to rest, and how the arm's twists balance. Its helpers also serve
// lifting.tests and put_back.tests.
import ./friction { Push, Touch }
import ./plane { point }
import ./rig { standard }
import ./route { joint_count }
import ./ruler

pub fn run(edit world: World, setup: Rig, controls: Controls, seconds: F64) {
  for _ in 0..(seconds * 240.0).to_int_clamped() { world.step(setup, controls) }
}

pub fn height_of(world: World, kind: Kind) -> F64 {
  room.home_of(kind).y - world.thing(kind).center.y
}

// Hangs the arm beside the lamp, pulls the gold cord, and raises the carriage.
pub fn hook_lamp(edit world: World, pull: Pull) {
  run(edit world, standard, Controls { carriage: point(290, 305) }, 2.0)
  run(edit world, standard, Controls { carriage: point(290, 305), pulls: [0, pull, 0] }, 2.0)
  run(edit world, standard, Controls { carriage: point(290, 100), pulls: [0, pull, 0] }, 2.5)
}

pub fn after_hooking_lamp(pull: Pull) -> World {
  var world = World()
  hook_lamp(edit world, pull)
  world
}

// These two use parts of a room that other files can't reach.
pub fn place(edit world: World, take thing: Thing) { world.things[Int(thing.kind)] = thing }
pub fn has_forgotten_passing(world: World) -> Bool { world.passing.is_empty() }

test "a room that's left alone stays as it is, and its stands carry exactly what's on them" {
  var world = World()
  run(edit world, standard, Controls {}, 4.0)
  for kind in Kind.all {
    expect (world.thing(kind).center - room.home_of(kind)).length() < 0.2
    lift = things.total_lift(contacts.touches_on(Int(kind), world.contacts))
    expect lift.is_near(kind.weight(), 1.0)
  }
}

// Once a thing is still, each push on it comes from a surface that's really against it.
fn expect_pressed_by_touch_alone(world: World, kind: Kind) {
  thing = contacts.Body.thing(Int(kind))
  touching = ruler.gaps_under(0.05, world.arm, world.things)
  pressing =
    world.contacts.filter(it => it.is_pressed() and (it.body == thing or it.other == thing))
  expect not pressing.is_empty()
  for contact in pressing {
    expect contact.gap < 0.05
    expect touching.any(it => it.body == contact.body and it.other == contact.other)
  }
}

test "a thing that falls goes all the way to the floor, and rests on it" {
  kind = each(Kind.all)
  height = each(580.0, 601.0, 602.0, 603.0)
  var world = World()
  place(edit world, Thing(kind, point(930, height)))
  run(edit world, standard, Controls {}, 1.5)
  expect_pressed_by_touch_alone(world, kind)
}

test "a lamp that hangs in the arm is touching every link that holds it" {
  var world = after_hooking_lamp(900)
  run(edit world, standard, Controls { carriage: point(290, 100), pulls: [0, 900, 0] }, 2.0)
  expect height_of(world, :lamp) > 150.0
  expect_pressed_by_touch_alone(world, :lamp)
}

test "when the man blocks the upper joints, the lower ones bend further" {
  var free = World(), blocked = World()
  run(edit free, standard, Controls { carriage: point(370, 70), pulls: [150, 0, 0] }, 4.0)
  run(edit blocked, standard, Controls { carriage: point(450, 305) }, 2.0)
  run(edit blocked, standard, Controls { carriage: point(450, 305), pulls: [150, 0, 0] }, 4.0)

  expect free.contacts.all(it => it.body is not :link(_))
  expect blocked.contacts.any(it => it.body is :link(_) and it.other == :man and it.is_pressed())
  expect blocked.arm.joints[0].angle.abs() < free.arm.joints[0].angle.abs()
  expect blocked.arm.tensions[0] > free.arm.tensions[0]
  expect blocked.arm.joints[17].angle < free.arm.joints[17].angle - 0.02
}

// In a still arm, each joint's spring bears the cords' twist and that of every push below it. This
// returns how many joints are being pushed on.
fn expect_balanced(world: World) -> Int {
  var pushed_joints = 0
  for i, joint in world.arm.joints {
    var from_cords = 0.0, from_pushes = 0.0
    for cord, path in standard.routes {
      from_cords += F64(path.turn_at(i) * world.arm.tensions[cord])
    }

    for contact in world.contacts {
      twist = (contact.touch.point - world.arm.points[i]).cross(contact.touch.force())
      if contact.body is :link(link) and link >= i { from_pushes += twist }
      if contact.other is :link(link) and link >= i { from_pushes -= twist }
    }

    stiffness = 400_000.0 + 800_000.0 * (F64(19 - i) / 19.0).powi(2)
    stop_stiffness = 30_000_000.0 * (1.0 + 16_000.0 / 1800.0 * (F64(19 - i) / 19.0).powi(2))
    from_stop = -stop_stiffness * (joint.angle - joint.angle.clamp(-0.72, 0.72))
    expect ((from_cords + from_pushes + from_stop) / stiffness).is_near(joint.angle, 0.001)
    if from_pushes.abs() > 5000.0 { pushed_joints += 1 }
  }

  pushed_joints
}

test "an arm that's blocked by the man comes to rest where every joint's twists balance" {
  var world = World()
  run(edit world, standard, Controls { carriage: point(450, 305) }, 2.0)
  run(edit world, standard, Controls { carriage: point(450, 305), pulls: [150, 0, 0] }, 8.0)
  expect expect_balanced(world) >= 10
}

test "an arm that carries the lamp feels all of each push that it gives" {
  var world = after_hooking_lamp(900)
  run(edit world, standard, Controls { carriage: point(290, 100), pulls: [0, 900, 0] }, 20.0)
  expect height_of(world, :lamp) > 150.0
  expect expect_balanced(world) >= 10
}

test "an arm that's pinned while it's bent keeps its shape as it's rammed into the man" {
  var world = World()
  run(edit world, standard, Controls { pulls: [0, 0, 60] }, 1.0)
  angles = world.arm.joints.map(joint => joint.angle)
  expect angles[0] > 0.01

  pinned = Rig { ..standard, springs: [:pinned; joint_count] }
  run(edit world, pinned, Controls { carriage: point(900, 200), pulls: [1000, 0, 0] }, 2.0)
  expect world.contacts.any(it => it.body is :link(_) and it.other == :man and it.is_pressed())
  expect world.arm.joints.map(joint => joint.angle) == angles
}

// This looks only at the things' shapes and speeds, and not at the forces that the solver reports.
fn is_clear_of_everything(world: World, thing: Thing) -> Bool {
  var others =
    room.man + room.stands + room.bounds + List.filled_by(joint_count, link => world.arm.link(link))
  others.push(plane.disc(world.arm.carriage().x, world.arm.carriage().y, contacts.carriage_radius))
  for other in world.things {
    if other.kind != thing.kind { others.extend(other.shape()) }
  }

  thing.shape().all(part => others.all(other => ruler.clearance(part, other) > 3.0))
}

test "a thing that's clear of everything before and after a step was in free fall" {
  var world = after_hooking_lamp(900), falls = 0
  for _ in 0..480 {
    before = copy world
    world.step(standard, Controls { carriage: point(600, 100) })
    for kind in Kind.all {
      if is_clear_of_everything(before, before.thing(kind))
          and is_clear_of_everything(world, world.thing(kind)) {
        expect (world.thing(kind).velocity.y - before.thing(kind).velocity.y).is_near(5.0, 1e-6)
        falls += 1
      }
    }
  }

  expect falls > 50
}

test "a thing that's dropped on another is stopped by it" {
  lower = each(Kind.all)
  upper = each(Kind.all)
  var world = World()
  place(edit world, Thing(upper, point(932, 450)))
  place(edit world, Thing(lower, point(930, 655)))

  var have_met = false
  for _ in 0..240 {
    world.step(standard, Controls {})
    for gap in ruler.gaps_under(0.5, world.arm, world.things) {
      expect gap.width > -2.0
      if gap.body is :thing(_) and gap.other is :thing(_) { have_met = true }
    }
  }

  expect have_met == (upper != lower)
}

// The fastest is about twice what any search has got the arm to throw.
test "whatever is thrown, however hard and whichever way, stays between the walls" {
  set_time_limit(120s)

  (kind, speed) = (each(Kind.all), each(3000.0, 9000.0))
  normal = plane.rotated(point(0, -1), each(-1.2, -0.4, -0.1, 0.1, 0.4, 1.2))
  var world = World(), thrown = Thing(kind, point(505, 0))
  thrown.advance([
    Touch { point: thrown.center, normal, push: Push(0.0, kind.mass * speed * 240.0, 0.0) },
  ])

  place(edit world, thrown)
  while world.thing(kind).center.y < 0.0 {
    world.step(standard, Controls {})
    expect 0.0 < world.thing(kind).center.x < room.wall
  }
}
