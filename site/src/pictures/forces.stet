// Marks that show where the arm or a bell is pressed, and how much of a thing's weight the arm is
// carrying.
import ../rules/contacts { Contact }
import ../rules/friction { Touch }
import ../rules/senses
import ../rules/things { Kind }
import ../rules/world { World }
import ./svg { polyline }

pub view Forces(scene: World) {
  <g class="forces">
    for contact in scene.contacts key contact.key {
      if contact.is_pressed() and (contact.body is :link(_) or contact.other is :bell(_)) {
        <Wedge touch={contact.touch.reversed()}/>
      }
    }
    for kind in Kind.all {
      if senses.is_gripped(scene, kind) { <Load scene={scene} kind={kind}/> }
    }
  </g>
}

// The wedge covers the directions in which friction lets the arm push, and the line is the push
// that it's giving. A line on the wedge's edge is about to slip.
view Wedge(touch: Touch) {
  live length = 14.0 + 9.0 * (1.0 + touch.push.pressure / 600.0).ln()
  live across = touch.normal.perpendicular() * touch.push.friction
  live left = touch.point + (touch.normal + @across).normalize_or_zero() * @length
  live right = touch.point + (touch.normal - @across).normalize_or_zero() * @length
  live tip = touch.point + touch.force().normalize_or_zero() * @length

  <polygon
    class="wedge"
    points={polyline([touch.point, @left, touch.point + touch.normal * @length, @right])}
  />
  <polyline class="push" points={polyline([touch.point, @tip])}/>
  <circle class="spot" cx={touch.point.x} cy={touch.point.y} r="4"/>
}

view Load(scene: World, kind: Kind) {
  live center = scene.thing(kind).center

  // It's rounded to fives, or it would flicker too fast to read.
  live percent = (senses.carried_share(scene, kind) * 20.0).round().to_int_clamped(0, 199) * 5

  <g
    class="load"
    transform="translate({@center.x.clamp(130.0, 880.0)} {min(@center.y + 92.0, 718.0)})"
  >
    <rect x="-108" y="-18" width="216" height="34" rx="17"/>
    <text y="6">"Carrying {@percent}% of it"</text>
  </g>
}
