// However a joint is forced, it mustn't go far past its stop.
import ./bouts { bout_of, expect_sound_play }
import ./rig { Rig, standard }
import ./route { Route, joint_count }

test "flipping three taut cords at once doesn't slam a joint past its stop" {
  path = Route.along(:left, 0, each(0, 9, 19))
  expect_sound_play([
    bout_of(Rig { routes: [path; 3] }, 370, 200, [1000; 3], 300),
    bout_of(Rig { routes: [path.mirrored(); 3] }, 370, 200, [1000; 3], 300),
  ])
}

test "a joint that's levered by the rest of a pinned arm doesn't give way at its stop" {
  var setup = Rig { ..standard, springs: [:pinned; joint_count] }
  setup.springs[2] = :plain
  expect_sound_play([bout_of(setup, 860, 286, [0; 3], 720)])
}

test "every joint's stop bears the carriage and all three cords together" {
  free = each(0..joint_count)
  var setup = Rig { routes: [Route.along(:left, 0, 19); 3], springs: [:pinned; joint_count] }
  setup.springs[free] = :soft
  expect_sound_play([
    bout_of(setup, 960, 305, [0; 3], 480),
    bout_of(setup, 960, 305, [1000; 3], 480),
  ])
}
