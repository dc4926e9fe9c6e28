// Which things are out of place, and what the room does when one is put back.
import ./plane { Point, point }
import ./rig { standard }
import ./room
import ./ruler
import ./senses
import ./things { Kind, Thing }
import ./world {
  Controls, World, after_hooking_lamp, has_forgotten_passing, height_of, hook_lamp, place, run,
}

// A tidy room, but for one thing that's been moved and turned.
fn disturbed(kind: Kind, by: Point, degrees: F64) -> World {
  var scene = World()
  place(edit scene, things.turned(kind, room.home_of(kind) + by, degrees.to_radians()))
  scene
}

fn strays(scene: World) -> List<Kind> { Kind.all.filter(kind => scene.is_out_of_place(kind)) }

test "a thing is out of place beyond 10 units or 15 degrees, and a whole turn is no tilt" {
  kind = each(Kind.all)
  for by in [point(0, 0), point(10, 0), point(0, -10), point(-6, 8)] {
    for degrees in [0.0, 14.99, -14.99, 360.0, 345.01, -734.99] {
      expect strays(disturbed(kind, by, degrees)).is_empty()
    }
  }

  for by in [point(10.01, 0), point(0, -10.01), point(-7.1, 7.1), point(0, -5000)] {
    expect strays(disturbed(kind, by, 0.0)) == [kind]
  }

  for degrees in [15.01, -15.01, 90.0, 180.0, -180.0, 344.99, -735.01] {
    expect strays(disturbed(kind, point(0, 0), degrees)) == [kind]
  }
}

test "a thing that's nearly in its place can't be put back" {
  before = disturbed(:lamp, point(9, 0), 14.0)
  var scene = copy before
  scene.put_back(:lamp)
  expect scene == before
}

test "a thing that's put back from the air or the floor is still, and stays in its place" {
  kind = each(Kind.all)
  var scene = disturbed(kind, point(930, 300) - room.home_of(kind), 50.0)
  run(edit scene, standard, Controls {}, each(0.3, 0.85, 3.0))
  scene.put_back(kind)
  expect scene.thing(kind) == World().thing(kind)
  run(edit scene, standard, Controls {}, 2.0)
  expect (scene.thing(kind).center - room.home_of(kind)).length() < 0.2
}

test "a lamp that's put back from the arm's grip is at once no longer carried" {
  var scene = after_hooking_lamp(900)
  expect senses.is_aloft(scene, :lamp)
  held = copy scene
  scene.put_back(:lamp)
  expect not senses.is_gripped(scene, :lamp) and scene.arm == held.arm
}

fn is_in_arm(scene: World, kind: Kind) -> Bool {
  ruler.gaps_under(0.0, scene.arm, scene.things)
    .any(it => it.body is :link(_) and it.other == :thing(Int(kind)))
}

// If they were solid at once, the hand would shove the lamp, and from 220 snatch it off its stand.
test "a lamp that's put back into the hand that holds it stays there, and can be lifted again" {
  set_time_limit(120s)

  holding = Controls { carriage: point(290, each(305.0, 250.0, 220.0, 180.0)), pulls: [0, 900, 0] }
  var scene = after_hooking_lamp(900)
  run(edit scene, standard, holding, 2.0)
  scene.put_back(:lamp)
  expect is_in_arm(scene, :lamp)
  run(edit scene, standard, holding, 3.0)
  expect (scene.thing(:lamp).center - point(230, 518)).length() < 0.2
  expect scene.thing(:lamp).tilt() < 0.1

  run(edit scene, standard, Controls { carriage: point(370, 70) }, 2.0)
  expect not is_in_arm(scene, :lamp) and strays(scene).is_empty()
  hook_lamp(edit scene, 900)
  expect height_of(scene, :lamp) > 150.0
}

test "a lamp that's put back where the teacup stands moves neither, and the cup can follow" {
  var scene = disturbed(:lamp, point(700, 140), 0.0)
  place(edit scene, Thing(:teacup, point(235, 532)))
  run(edit scene, standard, Controls {}, 1.0)
  cup = scene.thing(:teacup)
  scene.put_back(:lamp)
  run(edit scene, standard, Controls {}, 2.0)
  expect (scene.thing(:lamp).center - point(230, 518)).length() < 0.2
  expect (scene.thing(:teacup).center - cup.center).length() < 0.2

  scene.put_back(:teacup)
  run(edit scene, standard, Controls {}, 1.0)
  expect strays(scene).is_empty() and has_forgotten_passing(scene)
}
