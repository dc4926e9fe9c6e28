// What's happening in the room, worked out from its contacts.
import ./arm { first_finger }
import ./contacts { Contact }
import ./joint { step_seconds }
import ./plane { Zone }
import ./room
import ./route
import ./things { Kind }
import ./world { World }

// The share of a thing's weight that the arm carries, where 1 is all of it.
pub fn carried_share(scene: World, kind: Kind) -> F64 {
  from_arm = scene.contacts.filter(it => it.body is :link(_))
  things.total_lift(contacts.touches_on(Int(kind), from_arm)) / kind.weight()
}

pub fn is_gripped(scene: World, kind: Kind) -> Bool {
  scene.contacts.any(
    it => it.is_pressed() and it.body is :link(_) and it.other == :thing(Int(kind))
  )
}

// Whether the arm, and nothing else, is pressing on a thing.
pub fn is_aloft(scene: World, kind: Kind) -> Bool {
  spec pressing = scene.contacts.filter(it => it.presses_on(:thing(Int(kind))))
  claim result == (not pressing.is_empty() and pressing.all(it => it.body is :link(_)))

  thing = contacts.Body.thing(Int(kind))
  is_gripped(scene, kind) and scene.contacts.all(it => {
    not it.is_pressed() or it.body is :link(_) or (it.body != thing and it.other != thing)
  })
}

// How far a thing is above its usual place.
pub fn height_of(scene: World, kind: Kind) -> F64 {
  room.home_of(kind).y - scene.thing(kind).center.y
}

// Whether a contact is a link, from `first_link` down, pressing on the man inside a zone.
fn presses_in(contact: Contact, zone: Zone, first_link: Int) -> Bool {
  :link(link) = contact.body else return false
  link >= first_link
    and contact.other == :man
    and contact.is_pressed()
    and zone.has(contact.touch.point)
}

// Whether a link, from `first_link` down, presses on the man inside a zone.
pub spec fn is_man_pressed(scene: World, zone: Zone, first_link: Int) -> Bool {
  any contact in scene.contacts {
    contact.presses_on(:man)
      and zone.has(contact.touch.point)
      and contact.body is :link(link)
      and link >= first_link
  }
}

pub fn is_arm_on(scene: World, zone: Zone) -> Bool {
  claim result == is_man_pressed(scene, zone, 0)

  scene.contacts.any(it => presses_in(it, zone, 0))
}

// The hand is the last three links.
pub fn is_hand_on(scene: World, zone: Zone) -> Bool {
  claim result == is_man_pressed(scene, zone, route.joint_count - 3)

  scene.contacts.any(it => presses_in(it, zone, first_finger))
}

// Only the arm rings a bell. A thing that leans on one doesn't, even if the arm is pushing it.
pub fn is_ringing(scene: World, bell: Int) -> Bool {
  claim result == any contact in scene.contacts {
    contact.presses_on(:bell(bell)) and contact.body is :link(_)
  }

  scene.contacts.any(it => it.is_pressed() and it.body is :link(_) and it.other == :bell(bell))
}

// How far the fingers slid over the man in the last step, inside a zone.
pub fn scratching(scene: World, zone: Zone) -> F64 {
  claim result == 0.0 or is_hand_on(scene, zone)

  var fastest = 0.0
  for contact in scene.contacts {
    if contact.body is :link(link) and presses_in(contact, zone, first_finger) {
      velocity = scene.arm.velocity_at(link, contact.touch.point)
      fastest = max(fastest, velocity.cross(contact.touch.normal).abs())
    }
  }

  fastest * step_seconds
}
