import ./rig { Spring }
import ./route { Guide, Route }

fn rig_with(red: Route) -> Rig {
  Rig { routes: [red, rig.standard.routes[1], rig.standard.routes[2]] }
}

// The arm after hanging in empty space for long enough to stop wobbling.
fn settled(setup: Rig, pulls: Pulls) -> Arm {
  var arm = Arm(point(0, 0))
  for _ in 0..1500 {
    arm.drive(setup, pulls)
    arm.move()
  }

  arm
}

fn total_bend(arm: Arm) -> F64 { arm.joints.sum(joint => joint.angle) }

test "an arm that isn't pulled hangs straight down" {
  expect settled(rig.standard, [0, 0, 0]).fingertip() == point(0, 380)
}

test "a cord on the right curls the arm to the right" {
  expect settled(rig.standard, [150, 0, 0]).fingertip().x > 150.0
}

test "a cord bends each joint the way its guide says, and no other joint at all" (red: Route) {
  arm = settled(rig_with(red), [400, 0, 0])
  for i, joint in arm.joints {
    match if i <= red.anchor { red.guides[i] } else { Guide.middle } {
      :left => expect joint.angle > 0.05
      :middle => expect joint.angle == 0.0
      :right => expect joint.angle < -0.05
    }
  }
}

// Springs that share one tension each bend by that tension over their stiffness, and the cord's
// stretch is one more spring in the same row.
test "the joints share a pull as springs in a row do" (springs: [Spring; joint_count]) {
  var slackness = List<F64>()
  for i, spring in springs {
    firmness = if spring == :soft { 0.4 } else if spring == :stiff { 3.0 } else { 1.0 }
    stiffness = (400_000.0 + 800_000.0 * (F64(19 - i) / 19.0).powi(2)) * firmness
    slackness.push(if spring == :pinned { 0.0 } else { 1.0 / stiffness })
  }

  tension = min(20.0 * 0.033 / (slackness.sum() + 1.0 / 1_200_000.0), 225_000.0)
  pulled = settled(Rig { ..rig_with(Route.along(:left, 0, 19)), springs }, [50, 0, 0])
  for i, joint in pulled.joints { expect joint.angle.is_near(tension * slackness[i], 0.002) }
}

test "pinned joints pass their share to the free ones" {
  var setup = rig_with(Route.along(:left, 0, 19))
  free = settled(setup, [300, 0, 0])
  for i in 0..10 { setup.springs[i] = :pinned }
  pinned = settled(setup, [300, 0, 0])

  for i in 0..10 { expect pinned.joints[i].angle == 0.0 }
  for i in 10..20 { expect pinned.joints[i].angle > 1.4 * free.joints[i].angle }
  expect total_bend(pinned) > 0.95 * total_bend(free)
}

test "equal cords on opposite sides cancel" {
  left = Route.along(:left, 0, 19)
  expect total_bend(settled(Rig { routes: [left, left.mirrored(), left] }, [700, 700, 0])) == 0.0
}

test "the arm trails behind its carriage, and then catches up" {
  var arm = Arm(point(0, 0))
  for step in 0..1500 {
    arm.steer(point(400, 0))
    arm.drive(rig.standard, [0, 0, 0])
    arm.move()
    if step == 150 { expect arm.fingertip().x < arm.carriage().x - 40.0 }
  }

  expect (arm.fingertip() - point(400, 380)).length() < 1.0
}

test "pulling a handle all the way and letting it go is too gentle to be reined in" {
  cord = each(0..3)
  var arm = Arm(point(0, 0)), pulls: Pulls = [0, 0, 0]
  for step in 0..1000 {
    pulls[cord] = (1000 - (step - 250).abs() * 4).clamp(0, 1000)
    arm.drive(rig.standard, pulls)
    before = copy arm.joints
    arm.rein_in()
    expect arm.joints == before
    arm.move()
  }
}

// The claims about this are for an arm that's exactly straight and parked, as only a new one is.
test "on a bent and moving arm, a pull drives the joints on its route and no others" (
  setup: Rig,
  pulls: Pulls,
) {
  var arm = Arm(point(0, 0))
  for _ in 0..60 {
    arm.steer(point(400, 100))
    arm.drive(setup, pulls)
    arm.move()
  }

  var slack = copy arm, pulled = copy arm
  slack.drive(setup, [0, pulls[1], pulls[2]])
  pulled.drive(setup, [1000, pulls[1], pulls[2]])
  red = setup.routes[0]

  // A short route may already be bent further than a full pull would take it, and a cord can't
  // push.
  is_taut = cords.taken_up(red, arm.bends()) < cords.drawn_in(red, 1000)
  for i, spring in setup.springs {
    gain = pulled.joints[i].spin - slack.joints[i].spin
    match if is_taut and i <= red.anchor and spring != :pinned {
      red.guides[i]
    } else {
      Guide.middle
    } {
      :left => expect gain > 0.0
      :middle => expect gain == 0.0
      :right => expect gain < 0.0
    }
  }
}
