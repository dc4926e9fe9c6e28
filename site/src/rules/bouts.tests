// The harness for rough play, which plays bouts and measures the whole room after every step. Its
// cases are in whips.tests if a fast arm hits something, in stops.tests if a joint is forced
// against its stop, and otherwise in rough_play.tests.
import random
import ./contacts { Body, Contact, Pair }
import ./patterns { Pattern }
import ./plane { point }
import ./rig { Pulls, Rig, Spring }
import ./room
import ./route { joint_count }
import ./ruler { Gap }
import ./things { Kind }
import ./world { Controls, World }

// A threading and a hold on the controls, which are kept for some steps. Some things may be put
// back first.
pub data Bout { setup: Rig, controls: Controls, steps: Int, put_back: List<Kind> = [] }

pub fn bout_of(setup: Rig, x: F64, y: F64, pulls: Pulls, steps: Int) -> Bout {
  Bout { setup, controls: Controls { carriage: point(x, y), pulls }, steps }
}

// Generated numbers lean small, which leaves the arm in one corner. These are spread over the room.
pub fn random_bouts(seed: Int, count: Int) -> List<Bout> {
  var dice = random.new(seed), setup = rig.standard, bouts = List<Bout>()
  for _ in 0..count {
    if dice.below(3) == 0 {
      setup = if dice.below(2) == 0 {
        patterns.tangle(dice.below(1000))
      } else {
        Pattern.all[dice.below(Pattern.all.size)].rig()
      }

      if dice.below(2) == 0 {
        for joint in 0..joint_count { setup.springs[joint] = Spring.all[dice.below(4)] }
      }
    }

    var controls = Controls { carriage: point(F64(dice.below(1000)), F64(dice.below(450))) }
    for edit pull in controls.pulls { pull = dice.below(2) * dice.below(1001) }
    bouts.push(Bout { setup, controls, steps: 120 + dice.below(300) })
  }

  bouts
}

// A link starts where the one above it ends, so a contact there may be given to either.
fn stands_for(found: Body, measured: Body) -> Bool {
  found == measured or (measured is :link(link) and link > 0 and found == :link(link - 1))
}

fn expect_contacts_to_match(gaps: [Gap], found: [Contact], passing: [(Body, Body)]) {
  for gap in gaps {
    // A bell may hang right beside a wall, and neither of those moves.
    if gap.body == :bounds and gap.other is :bell(_) { continue }

    // Center lines that cross have no one depth, and only those that are passing ever cross.
    width = if passing.has(sides(gap)) { max(gap.width, -6.0) } else { gap.width }
    expect gap.width >= 3.0 or found.any(it => {
      stands_for(it.body, gap.body) and stands_for(it.other, gap.other) and it.gap < width + 1e-6
    })
  }

  for contact in found {
    expect contact.gap >= 3.0 or gaps.any(it => {
      it.body == contact.body and it.other == contact.other and it.width < contact.gap + 1e-6
    })
  }
}

// `gaps` are those from just before the step and just after it. Whether a thing was pushed is read
// from its speed, as well as from the forces that the solver reports.
fn expect_no_push_from_afar(before: World, after: World, gaps: [Gap]) {
  for contact in after.contacts {
    expect not (contact.is_pressed() and contact.body is :link(_))
      or gaps.any(it => it.body == contact.body and it.other == contact.other)
  }

  for index, thing in after.things {
    if gaps.all(it => it.body != :thing(index) and it.other != :thing(index)) {
      was = before.things[index]
      expect (thing.velocity - point(was.velocity.x * 0.996, was.velocity.y + 5.0)).length() < 1e-6
    }
  }
}

// The two sides of a gap, with any link standing for the whole arm.
fn sides(gap: Gap) -> (Body, Body) {
  (if gap.body is :link(_) { :link(0) } else { gap.body }, gap.other)
}

// Which things are inside the arm or each other.
fn overlapping(gaps: [Gap]) -> List<(Body, Body)> {
  gaps.filter(it => it.width < 0.0 and it.other is :thing(_)).map(sides)
}

fn sides_of(pair: Pair) -> (Body, Body) {
  match pair {
    :arm_and(index) => (:link(0), :thing(index))
    :things(first, second) => (:thing(first), :thing(second))
  }
}

// This goes by what the room itself reports, and not by the ruler.
fn expect_within_limits(scene: World) {
  for contact in scene.contacts { expect contact.gap > -6.0 }
  for joint in scene.arm.joints { expect joint.angle.abs() < 1.1 }
  for thing in scene.things {
    expect 0.0 < thing.center.x < room.wall and thing.center.y < room.floor
  }
}

// What a thing was put back into may overlap it until they come clear, and mustn't push it. The
// room has to report just those pairs as passing.
pub fn expect_sound_play(bouts: [Bout], start: World = World()) {
  var scene = copy start
  var earlier_gaps = ruler.gaps_under(3.1, scene.arm, scene.things, bells: scene.bells)
  var passing = List<(Body, Body)>()
  for bout in bouts {
    for kind in bout.put_back {
      if not scene.is_out_of_place(kind) { continue }
      scene.put_back(kind)
      earlier_gaps = ruler.gaps_under(3.1, scene.arm, scene.things, bells: scene.bells)
      thing = Body.thing(Int(kind))
      passing.extend(overlapping(earlier_gaps).filter(it => it.0 == thing or it.1 == thing))
    }

    for _ in 0..bout.steps {
      before = copy scene
      passing.retain(it => overlapping(earlier_gaps).has(it))
      reported = scene.passing_pairs().map(sides_of)
      expect reported.all(it => passing.has(it)) and passing.all(it => reported.has(it))
      scene.step(bout.setup, bout.controls)
      expect_within_limits(scene)
      gaps = ruler.gaps_under(3.1, scene.arm, scene.things, bells: scene.bells)
      for gap in gaps { expect gap.width > -6.0 or passing.has(sides(gap)) }
      found = contacts.find(scene.arm, scene.things, bells: scene.bells)
      expect_contacts_to_match(gaps, found, passing)
      for i, joint in scene.arm.joints {
        expect bout.setup.springs[i] != :pinned or joint.angle == before.arm.joints[i].angle
      }

      solid_gaps = (earlier_gaps + gaps).filter(it => not passing.has(sides(it)))
      expect_no_push_from_afar(before, scene, solid_gaps)
      earlier_gaps = gaps
    }
  }
}
