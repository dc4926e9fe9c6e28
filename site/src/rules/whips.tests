// An arm that's cracked like a whip mustn't sink into what it hits, or push what it misses.
import ./bouts { bout_of, expect_sound_play, random_bouts }
import ./notation
import ./patterns { Pattern }
import ./rig { Rig }
import ./route { Route }

test "an arm that snaps free at speed doesn't sink into what it hits" {
  var setup = Rig { routes: [Route.along(:left, 0, 10); 3] }
  setup.springs[3] = :pinned
  expect_sound_play([bout_of(setup, 0, 255, [0, 0, 62], 240), bout_of(setup, 0, 0, [0, 0, 0], 480)])
}

test "a fingertip that's whipped across the lamp doesn't dig into it" {
  short = Route.along(:left, 0, 0)
  whip = Rig { routes: [Route.along(:right, 0, 6), short, Route.along(:right, 0, 1)] }
  expect_sound_play([
    bout_of(Rig { routes: [short; 3] }, 408, 0, [0, 0, 0], 240),
    bout_of(Rig { routes: [short; 3] }, 828, 0, [0, 0, 19], 240),
    bout_of(whip, 0, 0, [376, 0, 11], 240),
  ])
}

test "a fingertip that whips toward the lamp and swerves doesn't push it" {
  whip = notation.read("rrrllllrrrrrrrrrr-llllrllrrrrrr-rrrrlrrrrrrrrrrrllr-hshooohhpphpsssoppos")
    else panic("it's misspelled")
  expect_sound_play([
    bout_of(rig.standard, 520, 271, [124, 606, 638], 127),
    bout_of(whip, 930, 403, [817, 325, 139], 40),
  ])
}

// These two plays were found in a search of 6,000.
test "a fingertip that's cracked like a whip doesn't go into the floor or the man" {
  (seed, count) = each((5178, 8), (2399, 12))
  expect_sound_play(random_bouts(seed, count))
}

test "a hat that's whirled around in a coil isn't skewered by the fingertip" {
  var whirl = Pattern.rusty.rig()
  whirl.routes[0] = whirl.routes[0].mirrored()
  expect_sound_play([
    bout_of(Pattern.stiff_fingers.rig(), 175, 215, [1000, 0, 42], 268),
    bout_of(rig.standard, 473, 299, [0, 627, 290], 373),
    bout_of(whirl, 333, 88, [300, 888, 930], 401),
  ])
}
