// Works out how hard each contact pushes during one step.
//
// It goes over the contacts several times, and adjusts each one's push to stop the two surfaces
// closing or sliding, given all the others (projected Gauss-Seidel). It can only propose a `Push`,
// so however wrong it is, it can't glue things together or exceed their friction.
import ./arm { Arm }
import ./contacts { Body, Contact }
import ./friction { Push }
import ./joint { step_seconds }
import ./plane { Point, point }
import ./route { joint_count }
import ./things { Thing, gravity }

// The answer comes slowly when something is being crushed, so a deep overlap gets more rounds.
const usual_rounds = 12
const crushing_rounds = 72
const deep_overlap = 2.0

// Surfaces are slightly soft. They part at this many times their overlap each second, less
// `softness` for each unit of pressure.
const parting_rate = 30.0
const softness = 0.0008

// How a thing would move under the pushes that have been tried so far.
data Trial { center: Point, velocity: Point, spin: F64, give: F64, spin_give: F64 }

// How much a contact's speed changes for each unit of pressure, and of rub.
data Give { pressing: F64, rubbing: F64 }

// Whether two lists have the same contacts, in the same places and with the same friction.
spec fn differ_only_in_force(these: [Contact], those: [Contact]) -> Bool {
  these.size == those.size and every i, contact in these { is_same_meeting(contact, those[i]) }
}

spec fn is_same_meeting(a: Contact, b: Contact) -> Bool {
  a.body == b.body
    and a.other == b.other
    and identical(a.gap, b.gap)
    and identical(a.touch.point, b.touch.point)
    and identical(a.touch.normal, b.touch.normal)
    and a.touch.push.friction == b.touch.push.friction
}

// Sets the push of each contact in `found`, and applies it to the arm. The things are left alone.
pub fn solve(edit scratcher: Arm, loose: [Thing], edit found: List<Contact>, earlier: [Contact]) {
  claim differ_only_in_force(found, old found)
  claim scratcher.keeps_locks_of(old scratcher)
  claim every i, contact in found {
    if contact.gap < -deep_overlap and old found[i].touch.push.rub == 0.0 {
      contact.touch.push.rub == 0.0
    }
  }

  // The joints below the last contact go on curling as if nothing were in the way.
  claim every i in 0..joint_count {
    found.any(it => it.is_below(i)) or identical(scratcher.joints[i], old scratcher.joints[i])
  }

  var trials = loose.map(falling)
  gives = found.map(contact => Give {
    pressing: give_along(scratcher, trials, contact, contact.touch.normal),
    rubbing: give_along(scratcher, trials, contact, contact.touch.normal.perpendicular()),
  })

  // The last step's answer is nearly right, so the search starts from there.
  for edit contact in found {
    if earlier.first_where(it => it.key == contact.key) is some(before) {
      set_push(
        edit scratcher,
        edit trials,
        edit contact,
        before.touch.push.pressure,
        before.touch.push.rub,
      )
    }
  }

  rounds = if found.any(it => it.gap < -deep_overlap) { crushing_rounds } else { usual_rounds }
  for _ in 0..rounds {
    for i, give in gives { adjust(edit scratcher, edit trials, edit found[i], give) }
  }
}

fn falling(thing: Thing) -> Trial {
  Trial {
    center: thing.center,
    velocity: thing.velocity + point(0, gravity * step_seconds),
    spin: thing.spin,
    give: 1.0 / thing.kind.mass,
    spin_give: 1.0 / (thing.kind.mass * thing.kind.girth * thing.kind.girth),
  }
}

// Surfaces that are apart may close the gap, and no more. A fingertip that whips along a curve can
// dig in further at each step, so a deep overlap is undone faster than a shallow one.
fn least_parting(gap: F64) -> F64 {
  claim if 0.0 < gap <= 1e6 { (gap + result * step_seconds).abs() <= 1e-6 }
  claim if -1e6 <= gap <= 0.0 { result >= 0.0 }

  if gap > 0.0 { return -gap / step_seconds }
  -gap * parting_rate * (-gap).clamp(1.0, 4.0)
}

fn adjust(edit scratcher: Arm, edit trials: List<Trial>, edit contact: Contact, give: Give) {
  normal = contact.touch.normal
  (pressure, rub) = (contact.touch.push.pressure, contact.touch.push.rub)

  parting = relative_velocity(scratcher, trials, contact).dot(normal)
  shortfall = least_parting(contact.gap) - parting - softness * pressure
  if pressure == 0.0 and shortfall <= 0.0 { return }
  set_push(
    edit scratcher,
    edit trials,
    edit contact,
    pressure + shortfall / (give.pressing + softness),
    rub,
  )

  sliding = relative_velocity(scratcher, trials, contact).dot(normal.perpendicular())
  (new_pressure, new_rub) = (contact.touch.push.pressure, contact.touch.push.rub)
  set_push(
    edit scratcher,
    edit trials,
    edit contact,
    new_pressure,
    new_rub - sliding / give.rubbing,
  )
}

fn set_push(
  edit scratcher: Arm,
  edit trials: List<Trial>,
  edit contact: Contact,
  pressure: F64,
  rub: F64,
) {
  // A thing never feels an early push, so its other contacts mustn't brace it against one.
  claim if old contact.is_early() { identical(trials, old trials) }

  // A deep overlap presses very hard, so its friction would keep it from ever coming apart.
  grip = if contact.gap < -deep_overlap { 0.0 } else { rub }
  before = contact.touch.force()
  contact.touch.push = Push(contact.touch.push.friction, pressure, grip)
  impulse = (contact.touch.force() - before) * step_seconds
  shove(edit scratcher, edit trials, contact.body, contact.touch.point, impulse)
  if contact.other is :thing(_) and contact.is_early() { return }
  shove(edit scratcher, edit trials, contact.other, contact.touch.point, -impulse)
}

fn shove(edit scratcher: Arm, edit trials: List<Trial>, body: Body, at: Point, impulse: Point) {
  match body {
    :link(link) => scratcher.shove(link, at, impulse)
    :thing(index) => {
      edit trial = trials[index]
      trial.velocity += impulse * trial.give
      trial.spin += (at - trial.center).cross(impulse) * trial.spin_give
    }
    else => {}
  }
}

fn relative_velocity(scratcher: Arm, trials: [Trial], contact: Contact) -> Point {
  at = contact.touch.point
  velocity_of(scratcher, trials, contact.body, at)
    - velocity_of(scratcher, trials, contact.other, at)
}

fn velocity_of(scratcher: Arm, trials: [Trial], body: Body, at: Point) -> Point {
  match body {
    :link(link) => scratcher.velocity_at(link, at)
    :thing(index) => {
      trial = trials[index]
      trial.velocity + (at - trial.center).perpendicular() * trial.spin
    }
    else => point(0, 0)
  }
}

fn give_along(scratcher: Arm, trials: [Trial], contact: Contact, direction: Point) -> F64 {
  at = contact.touch.point
  give = match (contact.body, contact.other) {
    // Where the arm meets itself, only the joints in between can open the gap.
    (:link(upper), :link(lower)) => scratcher.give_at(upper + 1, lower, at, direction)
    (body, other) => give_of(scratcher, trials, body, at, direction)
      + give_of(scratcher, trials, other, at, direction)
  }

  give * step_seconds
}

fn give_of(scratcher: Arm, trials: [Trial], body: Body, at: Point, direction: Point) -> F64 {
  match body {
    :link(link) => scratcher.give_at(0, link, at, direction)
    :thing(index) => {
      trial = trials[index]
      leverage = (at - trial.center).cross(direction)
      trial.give + leverage * leverage * trial.spin_give
    }
    else => 0.0
  }
}
