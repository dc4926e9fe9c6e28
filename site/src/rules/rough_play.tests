// Plays with the whole room as roughly as a person can.
import random
import ./bouts { Bout, bout_of, expect_sound_play, random_bouts }
import ./cords { Pull }
import ./demos { JobDemo }
import ./notation
import ./patterns { Pattern }
import ./puzzle
import ./rig { Pulls, Rig }
import ./room
import ./senses
import ./things { Kind }
import ./world { World }

test "in rough play, solids push when they meet and not before, and nothing sinks in" (seed: u32) {
  set_time_limit(240s)

  expect_sound_play(random_bouts(seed, 4))
}

fn pull_for(share: u8) -> Pull { Int(share) * 1000 / 255 }

test "however it's rethreaded and flung about, nothing sinks in, snaps or leaves the room" (
  flings: [(Rig, u8, u8, [u8; 3]); 3],
) {
  set_time_limit(240s)

  expect_sound_play(flings.map(((setup, x, y, shares)) => {
    pulls: Pulls = [pull_for(shares[0]), pull_for(shares[1]), pull_for(shares[2])]
    bout_of(setup, F64(x) * 4.0, F64(y) * 1.5, pulls, 240)
  }))
}

// Each bout is cut in three, so that things are put back while the arm is still swinging at them.
fn expect_sound_putting_back(seed: Int) {
  var dice = random.new(seed), bouts = List<Bout>()
  for bout in random_bouts(seed, 4) {
    for _ in 0..3 {
      put_back = Kind.all.filter(_ => dice.below(2) == 0)
      bouts.push(Bout { ..bout, steps: bout.steps / 3, put_back })
    }
  }

  expect_sound_play(bouts)
}

test "in rough play, a thing passes through only what it was put back into" (seed: u32) {
  set_time_limit(240s)

  expect_sound_putting_back(seed)
}

fn expect_sound_puzzle(seed: Int) {
  layout = puzzle.random_puzzle(seed)
  var bouts = random_bouts(seed, 3)
  for edit bout in bouts { bout.controls.carriage = layout.carriage.point() }
  expect_sound_play(bouts, start: layout.scene())
}

test "in rough play among bells, they push when they're met, and nothing sinks in" (seed: u32) {
  set_time_limit(240s)

  expect_sound_puzzle(seed)
}

test "a lamp that's crushed between a coil and the floor isn't sunk into" {
  expect_sound_play([
    bout_of(rig.standard, 109, 418, [0, 369, 899], 166),
    bout_of(Pattern.serpent.rig(), 795, 339, [0, 0, 0], 40),
  ])
}

test "a hat that's hurled high over the walls comes back down in the room" {
  var demo = JobDemo(:hat)
  while not demo.is_over() { demo.step() }

  var scene = copy demo.game.scene
  for bout in [
    bout_of(Pattern.rusty.rig(), 380, 102, [0, 0, 1000], 121),
    bout_of(Pattern.elbows.rig(), 360, 70, [500, 0, 0], 96),
    bout_of(Pattern.swan_neck.rig(), 410, 90, [0, 850, 1000], 2400),
  ] {
    for _ in 0..bout.steps { scene.step(bout.setup, bout.controls) }
  }

  hat = scene.thing(:hat).center
  expect 0.0 < hat.x < room.wall and 0.0 < hat.y < room.floor
}

test "a hat that the fingertip is driven into drops off when the cords are let go" {
  jab = notation.read("lllllllll-rrrrrrrrrrrrrrrrrrrr-mmmmmmmmmmmmmmmmmmrr-hhhhhhhhhphhhohhhhsh")
    else panic("it's misspelled")
  var coil = copy jab, scene = World()
  coil.routes[0] = jab.routes[0].mirrored()
  for bout in [
    bout_of(jab, 254, 47, [0, 1000, 560], 190),
    bout_of(Pattern.rusty.rig(), 952, 295, [0, 0, 959], 342),
    bout_of(coil, 97, 70, [1000, 1000, 0], 592),
    bout_of(coil, 800, 100, [0, 0, 0], 1500),
  ] {
    for _ in 0..bout.steps { scene.step(bout.setup, bout.controls) }
  }

  expect not senses.is_gripped(scene, :hat)
}
