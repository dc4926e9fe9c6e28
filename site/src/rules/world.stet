// The arm and the things in the room, and how they move together through one step.
import ./arm { Arm }
import ./contacts { Contact, Pair }
import ./cords { Pull }
import ./plane { Point, Zone }
import ./rig { Pulls, Rig, cord_count }
import ./room
import ./route { JointIndex, joint_count }
import ./solver
import ./things { Kind, Thing }

// A handle follows the hand at this many thousandths of its travel in a step.
const pull_speed = 4

// A thing is in its place within this many units, and this many degrees of upright.
const max_stray = 10.0
const max_tilt = 15.0

// What a person is doing: how far they want each handle pulled, and where they want the carriage.
pub data Controls { pulls: Pulls = [0; cord_count], carriage: Point = room.carriage_home }

pub type World {
  pub readonly arm: Arm,
  pub readonly things: List<Thing>,
  // The centers of a puzzle's doorbells.
  pub readonly bells: List<Point> = [],
  pub readonly pulls: Pulls = [0; cord_count],
  pub readonly contacts: List<Contact> = [],
  // The solver's last answer, which has the early contacts too.
  solved: List<Contact> = [],
  // A thing may be put back where the arm or another thing is. Forcing them apart would fling one
  // of them, so these pairs pass through each other until they come clear.
  passing: List<Pair> = [],
}
  // There's one thing of each kind, in the kinds' order.
  claim @things.size == Kind.all.size
  claim every index, thing in @things { Int(thing.kind) == index }
  // Nothing grips a thing better than the thing's own surface allows.
  claim every contact in @contacts { contacts.is_fair(contact, @things) }
  // However fast a link is going, it touches nothing that was over 3 units away as the step began.
  claim every contact in @contacts { not (contact.body is :link(_) and contact.gap > 3.0) }
  // Nothing is held by being stuck into: surfaces that have sunk in by over 2 units can't grip.
  claim every contact in @contacts { not (contact.gap < -2.0) or contact.touch.push.rub == 0.0 }

pub fn World.new(carriage: Point = room.carriage_home, bells: [Point] = []) -> World {
  World { arm: Arm(carriage), things: Kind.all.map(kind => Thing(kind, room.home_of(kind))), bells }
}

pub fn World.thing(self, kind: Kind) -> Thing {
  claim result.kind == kind

  @things[Int(kind)]
}

pub fn World.is_out_of_place(self, kind: Kind) -> Bool {
  spec across = @thing(kind).center.x - room.home_of(kind).x
  spec down = @thing(kind).center.y - room.home_of(kind).y
  claim if across.abs() <= 1e4 and down.abs() <= 1e4 {
    excess = across * across + down * down - 10.0 * 10.0
    is_tilted = @thing(kind).tilt() > 15.0
    if result { excess >= -0.001 or is_tilted } else { excess <= 0.001 and not is_tilted }
  }

  thing = @thing(kind)
  place = Zone { center: room.home_of(kind), radius: max_stray }
  not place.has(thing.center) or thing.tilt() > max_tilt
}

// Whether this is the room `before`, with one thing put back and nothing else reset.
pub spec fn World.has_put_back(self, before: World, kind: Kind) -> Bool {
  thing = @things[Int(kind)]
  is_home = thing.center == room.home_of(kind)
    and thing.angle == 0.0
    and thing.velocity.x == 0.0
    and thing.velocity.y == 0.0
    and thing.spin == 0.0

  (if before.is_out_of_place(kind) { is_home } else { identical(self, before) })
    and identical(@arm, before.arm)
    and @pulls == before.pulls
    and identical(@bells, before.bells)
    and every index, other in @things {
      index == Int(kind) or identical(other, before.things[index])
    }
}

pub fn World.put_back(edit self, kind: Kind) {
  claim @has_put_back(old self, kind)

  // What pressed on it where it was is forgotten, and every other contact is kept.
  claim if old @is_out_of_place(kind) {
    identical(@contacts, (old @contacts).filter(it => not it.involves(:thing(Int(kind)))))
  }

  if not @is_out_of_place(kind) { return }
  body = contacts.Body.thing(Int(kind))
  @things[Int(kind)] = Thing(kind, room.home_of(kind))
  @contacts = @contacts.filter(it => not it.involves(body))
  @solved = @solved.filter(it => not it.involves(body))
  for contact in contacts.find(@arm, @things) {
    if contact.involves(body) and contact.gap < 0.0 and contact.pair() is some(pair) {
      if not @passing.has(pair) { @passing.push(pair) }
    }
  }
}

fn overlaps(pair: Pair, found: [Contact]) -> Bool {
  found.any(it => it.pair() == pair and it.gap < 0.0)
}

// The pairs that are passing through each other now. One that has just come clear is left out,
// though the room only forgets it in its next step.
pub fn World.passing_pairs(self) -> List<Pair> {
  if @passing.is_empty() { return [] }
  found = contacts.find(@arm, @things)
  @passing.filter(pair => overlaps(pair, found))
}

// Whatever touches the soap, it never rubs with more than a twentieth of its pressure.
pub proof fn nothing_grips_the_soap(scene: World) {
  spec soap = contacts.Body.thing(Int(Kind.soap))
  claim every contact in scene.contacts {
    if contact.body == soap or contact.other == soap {
      contact.touch.push.rub.abs() <= 0.05 * contact.touch.push.pressure
    }
  }
}

pub fn World.is_link_pressed(self, link: JointIndex) -> Bool {
  @contacts.any(it => it.is_pressed() and (it.body == :link(link) or it.other == :link(link)))
}

pub fn World.step(edit self, rig: Rig, controls: Controls) {
  // Nothing bends a pinned joint: not a cord, the air, the man or a thing.
  claim every i in 0..joint_count {
    if rig.springs[i] == :pinned and (old @arm.joints[i].angle).is_finite() {
      @arm.joints[i].angle == old @arm.joints[i].angle
    }
  }

  // A straight joint stays straight unless a pulled cord passes beside it above that cord's anchor,
  // the carriage moves, or the arm meets something below it.
  spec is_parked =
    old @arm.is_parked() and old @arm.carriage() == room.within_reach(controls.carriage)
  claim every i in 0..joint_count {
    is_pulled = any cord in 0..cord_count {
      @pulls[cord] > 0 and i <= rig.routes[cord].anchor and rig.routes[cord].guides[i] != :middle
    }

    if is_parked and (old @arm).is_at_rest(i) and not is_pulled {
      @solved.any(it => it.is_below(i)) or @arm.is_at_rest(i)
    }
  }

  // Only putting a thing back lets it pass through anything.
  claim every pair in @passing { (old @passing).has(pair) }

  // The bells stay where they were hung.
  claim identical(@bells, old @bells)

  // A thing is lifted by the contacts that the room reports, and by nothing else.
  claim every index, thing in @things {
    thing.rises_only_if_held(old @things[index], contacts.touches_on(index, @contacts))
  }

  // Each cord is as tight as its own handle and the joints on its own route make it, and whether
  // that handle is slipping is judged from the same pull and the same bends.
  claim @arm.tensions == rig.tensions(@pulls, old @arm.bends())
  claim @arm.slips == rig.slips(@pulls, old @arm.bends())
  claim every cord in 0..cord_count {
    @pulls[cord] == eased(old @pulls[cord], controls.pulls[cord])
  }

  for cord in 0..cord_count { @pulls[cord] = eased(@pulls[cord], controls.pulls[cord]) }
  @arm.steer(room.within_reach(controls.carriage))
  @arm.drive(rig, @pulls)
  @arm.rein_in()

  var found = contacts.find(@arm, @things, bells: @bells)
  @passing.retain(pair => overlaps(pair, found))
  for pair in @passing { found.retain(it => it.pair() != pair) }
  solver.solve(edit @arm, @things, edit found, @solved)
  @contacts = found.filter(contact => not contact.is_early())
  @solved = found

  @arm.move()
  for index in 0..@things.size {
    @things[index].advance(contacts.touches_on(index, @contacts))
  }
}

fn eased(pull: Pull, wanted: Pull) -> Pull {
  claim if pull == wanted {
    result == pull
  } else {
    (wanted - result).abs() < (wanted - pull).abs()
  }

  wanted.clamp(pull - pull_speed, pull + pull_speed)
}
