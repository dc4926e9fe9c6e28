import ./friction { Push }

// Squeezes a thing from both sides for half a second, rubbing upward as hard as friction allows.
fn height_after_squeeze(kind: Kind, pressure: F64) -> F64 {
  var thing = Thing(kind, point(0, 0))
  for _ in 0..120 {
    thing.advance([
      Touch {
        point: thing.center - point(20, 0),
        normal: point(1, 0),
        push: Push(kind.friction, pressure, -1e9),
      },
      Touch {
        point: thing.center + point(20, 0),
        normal: point(-1, 0),
        push: Push(kind.friction, pressure, 1e9),
      },
    ])
  }

  -thing.center.y
}

test "a thing that nothing touches falls by half of g t squared" {
  expect height_after_squeeze(each(Kind.all), 0.0).is_near(-150.0, 2.0)
}

test "a squeeze lifts a teacup once twice its friction passes its weight" {
  // The cup weighs 1,200, and each side can rub at 0.8 of its pressure.
  expect height_after_squeeze(:teacup, 740.0) < 0.0
  expect height_after_squeeze(:teacup, 760.0) > 0.0
}

test "the squeeze that lifts a teacup drops the heavy lamp and the slippery soap" {
  expect height_after_squeeze(:teacup, 2000.0) > 0.0
  expect height_after_squeeze(:lamp, 2000.0) < 0.0
  expect height_after_squeeze(:soap, 2000.0) < 0.0
}

test "a push under its left side turns a thing clockwise" {
  var thing = Thing(:soap, point(0, 0))
  thing.advance([
    Touch { point: point(-14, 18), normal: point(0, -1), push: Push(0.0, 900.0, 0.0) },
  ])
  expect thing.angle > 0.0
}

pub fn turned(kind: Kind, center: Point, angle: F64) -> Thing { Thing { kind, center, angle } }
