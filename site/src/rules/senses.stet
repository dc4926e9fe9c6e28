// What's happening in the room, worked out from its contacts.
import ./arm { first_finger }
import ./contacts
import ./joint { step_seconds }
import ./plane { Point }
import ./room
import ./route { joint_count }
import ./things { Kind }
import ./world { World }

// The share of a thing's weight that the arm carries, where 1 is all of it.
pub fn carried_share(scene: World, kind: Kind) -> F64 {
  from_arm = scene.contacts.filter(it => it.body is :link(_))
  things.total_lift(contacts.touches_on(Int(kind), from_arm)) / kind.weight()
}

pub fn is_gripped(scene: World, kind: Kind) -> Bool {
  scene.contacts.any(
    it => it.is_pressed() and it.body is :link(_) and it.other == :thing(Int(kind))
  )
}

// Whether the arm, and nothing else, is pressing on a thing.
pub fn is_aloft(scene: World, kind: Kind) -> Bool {
  thing = contacts.Body.thing(Int(kind))
  is_gripped(scene, kind) and scene.contacts.all(it => {
    not it.is_pressed() or it.body is :link(_) or (it.body != thing and it.other != thing)
  })
}

// How far a thing is above its usual place.
pub fn height_of(scene: World, kind: Kind) -> F64 {
  room.home_of(kind).y - scene.thing(kind).center.y
}

// How many links lie against the man, or very nearly.
pub fn links_on_man(scene: World) -> Int {
  var is_near = [false; joint_count]
  for contact in scene.contacts {
    if contact.body is :link(link) and contact.other == :man { is_near[link] = true }
  }

  is_near.count(it => it)
}

// How far the fingers slid over the man in the last step, within `radius` of a spot.
pub fn scratching(scene: World, spot: Point, radius: F64) -> F64 {
  var fastest = 0.0
  for contact in scene.contacts {
    :link(link) = contact.body else continue
    touch = contact.touch
    if link < first_finger or contact.other != :man or not contact.is_pressed() { continue }
    if (touch.point - spot).length() > radius { continue }
    fastest = max(fastest, scene.arm.velocity_at(link, touch.point).cross(touch.normal).abs())
  }

  fastest * step_seconds
}
