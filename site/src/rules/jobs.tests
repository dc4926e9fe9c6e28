import ./contacts
import ./demos { JobDemo }
import ./game { Game }
import ./plane { Point, point }
import ./rig { Pulls }
import ./world { Controls }

fn hold(edit playing: Game, carriage: Point, pulls: Pulls, steps: Int) {
  for _ in 0..steps { playing.step(rig.standard, Controls { carriage, pulls }) }
}

fn gripping_lamp() -> Game {
  var playing = Game()
  hold(edit playing, point(290, 305), [0, 0, 0], 480)
  hold(edit playing, point(290, 305), [0, 900, 0], 480)
  playing
}

expect Job.all.size == job_count

test "a lamp that's lifted short of the line doesn't count" {
  var playing = gripping_lamp()
  hold(edit playing, point(290, 220), [0, 900, 0], 960)
  expect is_aloft(playing.scene, :lamp) and height_of(playing.scene, :lamp) > 50.0
  expect senses.carried_share(playing.scene, :lamp).is_near(1.0, 0.05)
  expect playing.share_of(:lamp) == 0.0
}

test "a lamp that's dropped early loses its progress, and one that's held keeps it" {
  var playing = gripping_lamp()
  hold(edit playing, point(290, 100), [0, 900, 0], 240)
  expect 0.1 < playing.share_of(:lamp) < 0.6

  var patient = copy playing
  hold(edit patient, point(290, 100), [0, 900, 0], 480)
  hold(edit patient, point(290, 305), [0, 0, 0], 480)
  hold(edit playing, point(290, 305), [0, 0, 0], 480)
  expect patient.is_done(:lamp) and playing.share_of(:lamp) == 0.0
}

test "fingers that only rest on the itch don't scratch it" {
  var playing = Game()
  hold(edit playing, point(385, 190), [100, 0, 0], 720)
  arrived = playing.share_of(:itch)
  hold(edit playing, point(385, 190), [100, 0, 0], 1200)
  expect senses.is_hand_on(playing.scene, room.itch)
  expect playing.share_of(:itch).is_near(arrived, 0.01)
}

test "scratching the wrong place doesn't count" {
  var playing = Game()
  for i in 0..8 {
    hold(edit playing, point(400, if i % 2 == 0 { 305.0 } else { 270.0 }), [60, 0, 0], 120)
  }

  expect playing.scene.contacts.any(it => it.body == :link(19) and it.other == :man)
    and playing.share_of(:itch) < 0.05
}

test "a thing that's brushed while it's on its stand isn't aloft" {
  var playing = Game()
  hold(edit playing, point(370, 200), [0, 400, 0], 720)
  expect senses.is_gripped(playing.scene, :lamp) and not is_aloft(playing.scene, :lamp)
  expect senses.carried_share(playing.scene, :lamp) < 0.5
}

test "only the fingers scratch, though another link rubs the itch" {
  var playing = Game()
  hold(edit playing, point(440, 150), [0, 0, 0], 240)
  hold(edit playing, point(490, 150), [0, 0, 0], 240)
  hold(edit playing, point(490, 305), [0, 0, 0], 480)
  before = playing.share_of(:itch)
  for y in [270.0, 305.0] { hold(edit playing, point(490, y), [0, 0, 0], 240) }
  expect senses.is_arm_on(playing.scene, room.itch) and playing.share_of(:itch) == before
}

// Plays a demonstration up to the move that has this caption.
fn demo_until(job: Job, caption: Str) -> JobDemo {
  var demo = JobDemo(job)
  while demo.move().caption != caption { demo.step() }
  demo
}

test "a hat that's pinched while it's still on his head isn't aloft" {
  var demo = demo_until(:hat, "Pinch with gold."), propped_steps = 0
  while not demo.is_over() {
    demo.step()
    scene = demo.game.scene
    hat = contacts.Body.thing(Int(Kind.hat))
    if scene.contacts.any(it => it.is_pressed() and it.body == hat and it.other == :man) {
      expect not is_aloft(scene, :hat)
      if senses.is_gripped(scene, :hat) { propped_steps += 1 }
    }
  }

  expect propped_steps > 20 and is_aloft(demo.game.scene, :hat)
}

test "tea that's held up, but outside the ring, isn't served" {
  var playing = demo_until(:tea, "Carry it over.").game
  hold(edit playing, point(870, 225), [0, 650, 0], 240)
  hold(edit playing, each(point(870, 225), point(780, 225), point(700, 120)), [0, 650, 0], 960)
  expect is_aloft(playing.scene, :teacup) and height_of(playing.scene, :teacup) > 50.0
  expect playing.share_of(:tea) == 0.0
}

test "an arm that only lies across his head isn't a hug" {
  var playing = demo_until(:hug, "Lower it.").game
  hold(edit playing, point(680, 305), [0, 0, 0], 960)
  expect senses.is_arm_on(playing.scene, room.crown) and playing.share_of(:hug) == 0.0
}
