// The arm, its cords and the gantry that it hangs from.
import ../rules/arm { Arm, first_finger, link_radius }
import ../rules/contacts { carriage_radius }
import ../rules/plane { Point, point }
import ../rules/rig { Cord, Rig }
import ../rules/room
import ../rules/route { JointIndex, Route, joint_count }
import ./svg { coordinates, polyline }

pub const rail_y = 22.0
const tong_cells = 4

// The direction of the left guide from a joint, halfway between its two links' own.
fn leftward(scratcher: Arm, joint: JointIndex) -> Point {
  along = scratcher.points[joint + 1] - scratcher.points[max(joint - 1, 0)]
  along.normalize_or_zero().perpendicular()
}

// Each cord has its own lane in a guide, so that cords which share one can all be seen.
fn guide_point(scratcher: Arm, path: Route, cord: Cord, joint: JointIndex) -> Point {
  lane = F64(Int(cord) - 1) * 2.8
  offset = F64(path.guides[joint].turn) * (link_radius(joint) - 2.5) - lane
  scratcher.points[joint] + leftward(scratcher, joint) * offset
}

pub view Scratcher(scratcher: Arm, setup: Rig, is_bolted: Bool) {
  live spine = polyline(scratcher.points[..first_finger + 1])

  <g class="scratcher">
    <polyline class="shadow" points={polyline(scratcher.points)} transform="translate(9 10)"/>
    <Gantry carriage={scratcher.carriage()}/>
    <polyline class="spine" points={@spine}/>
    <polyline class="coil" points={@spine}/>
    for joint in 1..first_finger { <Rib scratcher={scratcher} joint={joint}/> }
    for cord in Cord.all {
      <ThreadedCord scratcher={scratcher} path={setup.route(cord)} cord={cord}/>
    }
    <Hand scratcher={scratcher}/>
    <Carriage at={scratcher.carriage()} is_bolted={is_bolted}/>
  </g>
}

view Rib(scratcher: Arm, joint: JointIndex) {
  live across = leftward(scratcher, joint)
  live radius = link_radius(joint) + 1.0

  <rect
    class="rib"
    x={-@radius}
    y="-4"
    width={@radius * 2.0}
    height="8"
    rx="3.5"
    transform="translate({coordinates(scratcher.points[joint])}) rotate({@across.y.atan2(@across.x).to_degrees().to_fixed(1)})"
  />
}

view ThreadedCord(scratcher: Arm, path: Route, cord: Cord) {
  live guides = List.filled_by(path.anchor + 1, joint => guide_point(scratcher, path, cord, joint))
  live knot = guide_point(scratcher, path, cord, path.anchor)

  <g class="threaded cord-{cord.name}">
    <polyline points={polyline(@guides)}/>
    <circle cx={@knot.x} cy={@knot.y} r="3.5"/>
  </g>
}

// A gloved finger runs along the last two links, and fans out by `spread` at its tip.
fn finger(scratcher: Arm, spread: F64) -> Text {
  (knuckle, middle) = (joint_count - 2, joint_count - 1)
  across = leftward(scratcher, middle) * spread
  ahead = (scratcher.fingertip() - scratcher.points[middle]) * (0.3 - spread.abs() * 0.03)
  polyline([
    scratcher.points[knuckle] + leftward(scratcher, knuckle) * (spread * 0.6),
    scratcher.points[middle] + across * 0.9,
    scratcher.fingertip() + across * 1.1 + ahead,
  ])
}

view Hand(scratcher: Arm) {
  live wrist = scratcher.points[first_finger]
  live knuckle = scratcher.points[first_finger + 1]
  live across = leftward(scratcher, first_finger)
  live palm = polyline([@wrist.mix(@knuckle, 0.5), @knuckle])
  live thumb =
    polyline([@wrist.mix(@knuckle, 0.5), @knuckle - leftward(scratcher, first_finger + 1) * 16.0])
  live cuff = polyline([@wrist + @across * 11.0, @wrist - @across * 11.0])

  <g class="hand">
    <polyline class="palm outline" points={@palm}/>
    <Finger points={@thumb}/>
    for spread in [-8, 8, 0] { <Finger points={finger(scratcher, F64(spread))}/> }
    <polyline class="palm" points={@palm}/>
    <Finger points={@cuff}/>
  </g>
}

view Finger(points: Str) {
  <polyline class="finger outline" points={points}/>
  <polyline class="finger" points={points}/>
}

// One of the two zigzags that cross to make the lazy tongs. They get narrower as they stretch.
fn zigzag(carriage: Point, side: F64) -> Text {
  cell = (carriage.y - rail_y) / F64(tong_cells)
  half_width = max(30.0 - cell * 0.22, 8.0)
  var corners: List<Point> = [point(carriage.x, rail_y)]
  for i in 0..tong_cells {
    swing = if i % 2 == 0 { side } else { -side }
    corners.push(point(carriage.x + swing * half_width, rail_y + cell * (F64(i) + 0.5)))
  }

  polyline(corners + [carriage])
}

view Gantry(carriage: Point) {
  <path class="rail" d="M0 {rail_y}H{room.wall}"/>
  for side in [-1, 1] {
    <polyline class="tongs outline" points={zigzag(carriage, F64(side))}/>
    <polyline class="tongs" points={zigzag(carriage, F64(side))}/>
  }
  <g transform="translate({coordinates(point(carriage.x, rail_y))})">
    <circle class="wheel" cx="-20" cy="-9" r="9"/>
    <circle class="wheel" cx="20" cy="-9" r="9"/>
    <rect class="rib" x="-32" y="-7" width="64" height="16" rx="6"/>
  </g>
}

view Carriage(at: Point, is_bolted: Bool) {
  <g class="carriage" transform="translate({coordinates(at)})">
    <circle class="rib" r={carriage_radius}/>
    if is_bolted {
      <path class="padlock" d="M-9-2h18v13H-9zM-5-2v-5a5 5 0 0 1 10 0v5M0 3v3"/>
    } else {
      <path
        class="arrows"
        d="M-13 0h26M0-13v26M-9-4l-4 4 4 4M9-4l4 4-4 4M-4-9l4-4 4 4M-4 9l4 4 4-4"
      />
    }
  </g>
}
