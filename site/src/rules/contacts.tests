import ./plane { point }
import ./things { Kind }

const far_above = point(500, -1000)

test "an arm in the open touches nothing" { expect find(Arm(point(300, 100)), []).is_empty() }

test "a fingertip just above the floor has one contact, which points up" {
  // The arm is 380 long, and its last link's radius is 9.72.
  [contact] = find(Arm(point(300, 309.28)), []) else panic("there should be one contact")
  expect contact.body == :link(19) and contact.other == :bounds
  expect contact.gap.is_near(1.0, 1e-6)
  expect (contact.touch.normal - point(0, -1)).length() < 1e-6
}

test "soap on the floor rests on both its ends, with the soap's friction" {
  found = find(Arm(far_above), [Thing(:soap, point(300, 682))])
  expect found.map(contact => contact.touch.point.x.round()) == [314.0, 286.0]
  expect found.all(contact => contact.touch.push.friction == 0.05)
}

test "a stand holds a thing, and the arm passes in front of it" {
  expect find(Arm(far_above), [Thing(:teacup, room.home_of(:teacup))]).any(it => it.other == :stand)
  expect find(Arm(point(820, 250)), []).is_empty()
}

fn expect_friction(found: [Contact], friction: F64) {
  expect not found.is_empty() and found.all(it => it.touch.push.friction == friction)
}

test "the arm grips each thing as well as that thing's surface allows" {
  (kind, friction) = each((Kind.teacup, 0.8), (Kind.lamp, 0.7), (Kind.soap, 0.05), (Kind.hat, 0.9))
  expect_friction(find(Arm(point(300, 70)), [Thing(kind, point(335, 300))]), friction)
}

test "a bell is 36 across, and is solid to the arm and to things, with the man's friction" {
  bells = [point(700, 100), point(330, 260)]
  by_arm = find(Arm(point(300, 70)), [], bells: bells)
  expect_friction(by_arm, 0.3)
  expect by_arm.all(it => it.other == :bell(1))

  // The link above it has a radius of 10.92.
  expect by_arm.any(it => it.body == :link(9) and it.gap.is_near(30.0 - 18.0 - 10.92, 1e-6))
  expect_friction(find(Arm(far_above), [Thing(:hat, point(700, 64))], bells: bells), 0.3)
  expect_friction(find(Arm(far_above), [Thing(:soap, point(700, 64))], bells: bells), 0.05)
}

test "of two surfaces, the more slippery sets the friction" {
  hat = Thing(:hat, point(300, 300))
  expect_friction(find(Arm(far_above), [hat, Thing(:soap, point(300, 245))]), 0.05)
  expect_friction(find(Arm(far_above), [Thing(:soap, point(300, 245)), hat]), 0.05)
  expect_friction(find(Arm(far_above), [Thing(:hat, point(300, 682))]), 0.5)
  expect_friction(find(Arm(far_above), [Thing(:hat, room.home_of(:hat))]), 0.3)
  expect_friction(find(Arm(far_above), [Thing(:teacup, room.home_of(:teacup))]), 0.8)
  expect_friction(find(Arm(point(560, -12)), []), 0.3)
}
