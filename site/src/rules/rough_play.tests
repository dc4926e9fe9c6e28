// Plays with the whole room as roughly as a person can, and measures it after every step.
import random
import ./contacts { Body, Contact }
import ./patterns { Pattern }
import ./plane { point }
import ./rig { Rig, Spring }
import ./route { joint_count }
import ./ruler { Gap }
import ./world { Controls, World }

// A threading and a hold on the controls, which are kept for some steps.
data Bout { setup: Rig, controls: Controls, steps: Int }

// Generated numbers lean small, which leaves the arm in one corner. These are spread over the room.
fn random_bouts(seed: Int, count: Int) -> List<Bout> {
  var dice = random.new(seed), setup = rig.standard, bouts = List<Bout>()
  for _ in 0..count {
    if dice.below(3) == 0 {
      setup = if dice.below(2) == 0 {
        patterns.tangle(dice.below(1000))
      } else {
        Pattern.all[dice.below(Pattern.all.size)].rig()
      }

      if dice.below(2) == 0 {
        for joint in 0..joint_count { setup.springs[joint] = Spring.all[dice.below(4)] }
      }
    }

    var controls = Controls { carriage: point(F64(dice.below(1000)), F64(dice.below(450))) }
    for edit pull in controls.pulls { pull = dice.below(2) * dice.below(1001) }
    bouts.push(Bout { setup, controls, steps: 120 + dice.below(300) })
  }

  bouts
}

// A link starts where the one above it ends, so a contact there may be given to either.
fn stands_for(found: Body, measured: Body) -> Bool {
  found == measured or (measured is :link(link) and link > 0 and found == :link(link - 1))
}

fn expect_contacts_to_match(gaps: [Gap], found: [Contact]) {
  for gap in gaps {
    expect gap.width >= 3.0 or found.any(it => {
      stands_for(it.body, gap.body)
        and stands_for(it.other, gap.other)
        and it.gap < gap.width + 1e-6
    })
  }

  for contact in found {
    expect contact.gap >= 3.0 or gaps.any(it => {
      it.body == contact.body and it.other == contact.other and it.width < contact.gap + 1e-6
    })
  }
}

fn expect_sound_play(bouts: [Bout]) {
  var scene = World()
  for bout in bouts {
    for _ in 0..bout.steps {
      scene.step(bout.setup, bout.controls)
      gaps = ruler.gaps_under(3.1, scene.arm, scene.things)
      for gap in gaps { expect gap.width > -6.0 }
      expect_contacts_to_match(gaps, contacts.find(scene.arm, scene.things))
    }
  }
}

test "in rough play, the contacts are those that a ruler finds, and nothing sinks in" (seed: u32) {
  set_time_limit(120s)

  expect_sound_play(random_bouts(seed, 4))
}
