// What the arm can lift, and what it can't.
import ./cords { Pull }
import ./plane { Point, point }
import ./rig { standard }
import ./ruler
import ./senses
import ./things { Kind, Thing }
import ./world { Controls, World, after_hooking_lamp, height_of, place, run }

test "a firm grip lifts the lamp, and letting go drops it" {
  var scene = after_hooking_lamp(900)
  expect height_of(scene, :lamp) > 150.0
  run(edit scene, standard, Controls { carriage: point(290, 100) }, 4.0)
  expect height_of(scene, :lamp) < 20.0
}

test "a loose grip doesn't lift the lamp" {
  expect height_of(after_hooking_lamp(250), :lamp) < 20.0
}

// Curls up to get past the lamp, hangs the arm beside the soap, and pulls the gold cord.
fn after_closing_on_soap(carriage: Point, pull: Pull) -> World {
  var scene = World()
  run(edit scene, standard, Controls { carriage: point(370, 70), pulls: [0, 900, 0] }, 1.2)
  run(edit scene, standard, Controls { carriage: point(130, 70), pulls: [0, 900, 0] }, 1.8)
  run(edit scene, standard, Controls { carriage: point(carriage.x, 70) }, 1.8)
  run(edit scene, standard, Controls { carriage }, 1.5)
  for _ in 0..480 {
    scene.step(standard, Controls { carriage, pulls: [0, pull, 0] })
    if senses.is_gripped(scene, :soap) { return scene }
  }

  panic("the hand missed the soap")
}

// The same pinches would lift the soap if it gripped as well as the hat does.
test "a hard pinch drops the soap, and a scoop from below lifts it" {
  (carriage, is_scoop) = each((point(139, 230), false), (point(130, 280), true))
  pull = each(750, 900)
  var scene = after_closing_on_soap(carriage, pull)
  run(edit scene, standard, Controls { carriage, pulls: [0, pull, 0] }, 1.5)
  run(edit scene, standard, Controls { carriage: point(carriage.x, 70), pulls: [0, pull, 0] }, 2.5)
  expect if is_scoop { height_of(scene, :soap) > 150.0 } else { height_of(scene, :soap) < 1.0 }
}

// The places around the fingertip where it's sunk into two of a thing's parts at once.
fn notched_places(scene: World, kind: Kind, angle: F64) -> List<Thing> {
  var places = List<Thing>()
  for x in -120..120 by 3 {
    for y in -120..120 by 3 {
      thing = things.turned(kind, scene.arm.fingertip() + point(F64(x), F64(y)), angle)
      gaps = thing.shape().map(part => ruler.clearance(part, scene.arm.link(19)))
      if gaps.count(gap => gap < 0.0) >= 2 and gaps.all(gap => gap > -6.0) { places.push(thing) }
    }
  }

  places.filter(it => ruler.gaps_under(-6.0, scene.arm, [it]).is_empty())
}

test "nothing sticks to a slack arm, whichever of its notches the fingertip is pushed into" {
  set_time_limit(240s)

  kind = each(Kind.all)
  raised = Controls { carriage: point(370, 70) }
  var slack = World(), tries = 0
  run(edit slack, standard, raised, 4.0)
  for eighth in 0..8 {
    for thing in notched_places(slack, kind, F64(eighth) * 0.785) {
      var scene = copy slack
      place(edit scene, thing)
      run(edit scene, standard, raised, 1.0)
      expect not senses.is_aloft(scene, kind)
      tries += 1
    }
  }

  // The soap is all one part.
  expect tries > 50 or kind == :soap
}
