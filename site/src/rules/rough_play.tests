// Plays with the whole room as roughly as a person can, and measures it after every step.
import random
import ./contacts { Body, Contact, Pair }
import ./demos { JobDemo }
import ./notation
import ./patterns { Pattern }
import ./plane { point }
import ./puzzle
import ./rig { Pulls, Rig, Spring }
import ./room
import ./route { joint_count }
import ./ruler { Gap }
import ./senses
import ./things { Kind }
import ./world { Controls, World }

// A threading and a hold on the controls, which are kept for some steps. Some things may be put
// back first.
data Bout { setup: Rig, controls: Controls, steps: Int, put_back: List<Kind> = [] }

// Generated numbers lean small, which leaves the arm in one corner. These are spread over the room.
fn random_bouts(seed: Int, count: Int) -> List<Bout> {
  var dice = random.new(seed), setup = rig.standard, bouts = List<Bout>()
  for _ in 0..count {
    if dice.below(3) == 0 {
      setup = if dice.below(2) == 0 {
        patterns.tangle(dice.below(1000))
      } else {
        Pattern.all[dice.below(Pattern.all.size)].rig()
      }

      if dice.below(2) == 0 {
        for joint in 0..joint_count { setup.springs[joint] = Spring.all[dice.below(4)] }
      }
    }

    var controls = Controls { carriage: point(F64(dice.below(1000)), F64(dice.below(450))) }
    for edit pull in controls.pulls { pull = dice.below(2) * dice.below(1001) }
    bouts.push(Bout { setup, controls, steps: 120 + dice.below(300) })
  }

  bouts
}

// A link starts where the one above it ends, so a contact there may be given to either.
fn stands_for(found: Body, measured: Body) -> Bool {
  found == measured or (measured is :link(link) and link > 0 and found == :link(link - 1))
}

fn expect_contacts_to_match(gaps: [Gap], found: [Contact], passing: [(Body, Body)]) {
  for gap in gaps {
    // A bell may hang right beside a wall, and neither of those moves.
    if gap.body == :bounds and gap.other is :bell(_) { continue }

    // Center lines that cross have no one depth, and only those that are passing ever cross.
    width = if passing.has(sides(gap)) { max(gap.width, -6.0) } else { gap.width }
    expect gap.width >= 3.0 or found.any(it => {
      stands_for(it.body, gap.body) and stands_for(it.other, gap.other) and it.gap < width + 1e-6
    })
  }

  for contact in found {
    expect contact.gap >= 3.0 or gaps.any(it => {
      it.body == contact.body and it.other == contact.other and it.width < contact.gap + 1e-6
    })
  }
}

// `gaps` are those from just before the step and just after it. Whether a thing was pushed is read
// from its speed, as well as from the forces that the solver reports.
fn expect_no_push_from_afar(before: World, after: World, gaps: [Gap]) {
  for contact in after.contacts {
    expect not (contact.is_pressed() and contact.body is :link(_))
      or gaps.any(it => it.body == contact.body and it.other == contact.other)
  }

  for index, thing in after.things {
    if gaps.all(it => it.body != :thing(index) and it.other != :thing(index)) {
      was = before.things[index]
      expect (thing.velocity - point(was.velocity.x * 0.996, was.velocity.y + 5.0)).length() < 1e-6
    }
  }
}

// The two sides of a gap, with any link standing for the whole arm.
fn sides(gap: Gap) -> (Body, Body) {
  (if gap.body is :link(_) { :link(0) } else { gap.body }, gap.other)
}

// Which things are inside the arm or each other.
fn overlapping(gaps: [Gap]) -> List<(Body, Body)> {
  gaps.filter(it => it.width < 0.0 and it.other is :thing(_)).map(sides)
}

fn sides_of(pair: Pair) -> (Body, Body) {
  match pair {
    :arm_and(index) => (:link(0), :thing(index))
    :things(first, second) => (:thing(first), :thing(second))
  }
}

// What a thing was put back into may overlap it until they come clear, and mustn't push it. The
// room has to report just those pairs as passing.
fn expect_sound_play(bouts: [Bout], start: World = World()) {
  var scene = copy start
  var earlier_gaps = ruler.gaps_under(3.1, scene.arm, scene.things, bells: scene.bells)
  var passing = List<(Body, Body)>()
  for bout in bouts {
    for kind in bout.put_back {
      if not scene.is_out_of_place(kind) { continue }
      scene.put_back(kind)
      earlier_gaps = ruler.gaps_under(3.1, scene.arm, scene.things, bells: scene.bells)
      thing = Body.thing(Int(kind))
      passing.extend(overlapping(earlier_gaps).filter(it => it.0 == thing or it.1 == thing))
    }

    for _ in 0..bout.steps {
      before = copy scene
      passing.retain(it => overlapping(earlier_gaps).has(it))
      reported = scene.passing_pairs().map(sides_of)
      expect reported.all(it => passing.has(it)) and passing.all(it => reported.has(it))
      scene.step(bout.setup, bout.controls)
      gaps = ruler.gaps_under(3.1, scene.arm, scene.things, bells: scene.bells)
      for gap in gaps { expect gap.width > -6.0 or passing.has(sides(gap)) }
      found = contacts.find(scene.arm, scene.things, bells: scene.bells)
      expect_contacts_to_match(gaps, found, passing)
      for i, joint in scene.arm.joints {
        expect joint.angle.abs() < 1.1
        expect bout.setup.springs[i] != :pinned or joint.angle == before.arm.joints[i].angle
      }

      solid_gaps = (earlier_gaps + gaps).filter(it => not passing.has(sides(it)))
      expect_no_push_from_afar(before, scene, solid_gaps)
      earlier_gaps = gaps
    }
  }
}

test "in rough play, solids push when they meet and not before, and nothing sinks in" (seed: u32) {
  set_time_limit(240s)

  expect_sound_play(random_bouts(seed, 4))
}

// Each bout is cut in three, so that things are put back while the arm is still swinging at them.
fn expect_sound_putting_back(seed: Int) {
  var dice = random.new(seed), bouts = List<Bout>()
  for bout in random_bouts(seed, 4) {
    for _ in 0..3 {
      put_back = Kind.all.filter(_ => dice.below(2) == 0)
      bouts.push(Bout { ..bout, steps: bout.steps / 3, put_back })
    }
  }

  expect_sound_play(bouts)
}

test "in rough play, a thing passes through only what it was put back into" (seed: u32) {
  set_time_limit(240s)

  expect_sound_putting_back(seed)
}

fn expect_sound_puzzle(seed: Int) {
  layout = puzzle.random_puzzle(seed)
  var bouts = random_bouts(seed, 3)
  for edit bout in bouts { bout.controls.carriage = layout.carriage.point() }
  expect_sound_play(bouts, start: layout.scene())
}

test "in rough play among bells, they push when they're met, and nothing sinks in" (seed: u32) {
  set_time_limit(240s)

  expect_sound_puzzle(seed)
}

fn bout_of(setup: Rig, x: F64, y: F64, pulls: Pulls, steps: Int) -> Bout {
  Bout { setup, controls: Controls { carriage: point(x, y), pulls }, steps }
}

test "a fingertip that whips toward the lamp and swerves doesn't push it" {
  whip = notation.read("rrrllllrrrrrrrrrr-llllrllrrrrrr-rrrrlrrrrrrrrrrrllr-hshooohhpphpsssoppos")
    else panic("it's misspelled")
  expect_sound_play([
    bout_of(rig.standard, 520, 271, [124, 606, 638], 127),
    bout_of(whip, 930, 403, [817, 325, 139], 40),
  ])
}

test "a lamp that's crushed between a coil and the floor isn't sunk into" {
  expect_sound_play([
    bout_of(rig.standard, 109, 418, [0, 369, 899], 166),
    bout_of(Pattern.serpent.rig(), 795, 339, [0, 0, 0], 40),
  ])
}

// These two plays were found in a search of 6,000.
test "a fingertip that's cracked like a whip doesn't go into the floor or the man" {
  (seed, count) = each((5178, 8), (2399, 12))
  expect_sound_play(random_bouts(seed, count))
}

test "a hat that's hurled high over the walls comes back down in the room" {
  var demo = JobDemo(:hat)
  while not demo.is_over() { demo.step() }

  var scene = copy demo.game.scene
  for bout in [
    bout_of(Pattern.rusty.rig(), 380, 102, [0, 0, 1000], 121),
    bout_of(Pattern.elbows.rig(), 360, 70, [500, 0, 0], 96),
    bout_of(Pattern.swan_neck.rig(), 410, 90, [0, 850, 1000], 2400),
  ] {
    for _ in 0..bout.steps { scene.step(bout.setup, bout.controls) }
  }

  hat = scene.thing(:hat).center
  expect 0.0 < hat.x < room.wall and 0.0 < hat.y < room.floor
}

test "a hat that the fingertip is driven into drops off when the cords are let go" {
  jab = notation.read("lllllllll-rrrrrrrrrrrrrrrrrrrr-mmmmmmmmmmmmmmmmmmrr-hhhhhhhhhphhhohhhhsh")
    else panic("it's misspelled")
  var coil = copy jab, scene = World()
  coil.routes[0] = jab.routes[0].mirrored()
  for bout in [
    bout_of(jab, 254, 47, [0, 1000, 560], 190),
    bout_of(Pattern.rusty.rig(), 952, 295, [0, 0, 959], 342),
    bout_of(coil, 97, 70, [1000, 1000, 0], 592),
    bout_of(coil, 800, 100, [0, 0, 0], 1500),
  ] {
    for _ in 0..bout.steps { scene.step(bout.setup, bout.controls) }
  }

  expect not senses.is_gripped(scene, :hat)
}

test "a hat that's whirled around in a coil isn't skewered by the fingertip" {
  var whirl = Pattern.rusty.rig()
  whirl.routes[0] = whirl.routes[0].mirrored()
  expect_sound_play([
    bout_of(Pattern.stiff_fingers.rig(), 175, 215, [1000, 0, 42], 268),
    bout_of(rig.standard, 473, 299, [0, 627, 290], 373),
    bout_of(whirl, 333, 88, [300, 888, 930], 401),
  ])
}
