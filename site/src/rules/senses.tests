import ./plane { point }
import ./world { Controls }
import ./rig

test "a bell rings while the arm presses it, and passes the pull on to the joints below" {
  carriage = point(370, 70)
  var scene = World(carriage: carriage, bells: [point(320, 380), point(420, 250)])
  var open = World(carriage: carriage)
  for _ in 0..960 {
    scene.step(rig.standard, Controls { carriage, pulls: [300, 0, 0] })
    open.step(rig.standard, Controls { carriage, pulls: [300, 0, 0] })
  }

  expect not is_ringing(scene, 0) and is_ringing(scene, 1)
  expect scene.arm.joints[19].angle.is_near(-0.39, 0.005)
  expect open.arm.joints[19].angle.is_near(-0.29, 0.005)

  // Merely letting go would leave the hand on his head, and the arm leaning on the bell.
  for _ in 0..240 {
    scene.step(rig.standard, Controls { carriage, pulls: [0, 0, 300] })
  }

  expect not is_ringing(scene, 1)
}

test "a lamp that the arm pushes against a bell is stopped by it, and doesn't ring it" {
  var scene = World(bells: [point(170, 500)]), leaning_steps = 0
  for _ in 0..960 {
    scene.step(rig.standard, Controls { pulls: [0, 0, 300] })
    expect not is_ringing(scene, 0)
    if scene.contacts.any(it => it.is_pressed() and it.other == :bell(0)) { leaning_steps += 1 }
  }

  expect leaning_steps > 240 and is_gripped(scene, :lamp)
}
