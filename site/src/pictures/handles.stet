// The three handles, and the cords that run to them over the ceiling.
import ../rules/cords { Pull, Tension, full_pull }
import ../rules/plane { Point }
import ../rules/rig { Cord }
import ../rules/room
import ./scratcher { rail_y }

const rest_y = 170.0
const travel = 450.0
const lane_width = 58.0
const first_lane = room.wall + 8.0
const pulley_radius = 10.0

// The handle whose lane is at `x`, or none for a point in the room.
pub fn cord_at(x: F64) -> Cord? {
  if x < room.wall { return none }
  Cord.all[((x - first_lane) / lane_width).floor().to_int_clamped(0, 2)]
}

// How far a handle at `y` is pulled. It's out of range beyond either end of the handle's travel.
pub fn pull_at(y: F64) -> Int {
  ((y - rest_y) / travel * F64(full_pull)).round().to_int_clamped()
}

pub fn handle_y(pull: Pull) -> F64 { rest_y + travel * F64(pull) / F64(full_pull) }

pub view HandleBoard() {
  <rect class="board" x={room.wall} width={room.width - room.wall} height={room.height}/>
  <path class="edge" d="M{room.wall} 0V{room.height}"/>
  <text class="plaque" x={(room.wall + room.width) / 2.0} y="708">"Pull gently"</text>
}

pub view Handle(cord: Cord, pull: Pull, tension: Tension, is_slipping: Bool, carriage: Point) {
  live x = first_lane + lane_width * (F64(Int(cord)) + 0.5)
  live top = rail_y + 36.0 - 10.0 * F64(Int(cord))
  live start = carriage.x + 5.0 - 5.0 * F64(Int(cord))
  live pulley_x = @x - pulley_radius

  // A cord droops across the ceiling until it's taut.
  live sag = (@pulley_x - @start) * 0.07 / (1.0 + F64(tension) / 30_000.0)
  live line = "M{@start} {carriage.y - 20.0}V{@top}Q{(@start + @pulley_x) / 2.0} {@top + @sag} {@pulley_x} {@top}"
    + "q{pulley_radius} 0 {pulley_radius} {pulley_radius}V{handle_y(pull) - 22.0}"

  <g class="cord-{cord.name}">
    <path class="slot" d="M{@x} {rest_y}v{travel}"/>
    <path class="notches" d="M{@x} {rest_y - 1.0}v{travel + 2.0}"/>
    <circle class="pulley" cx={@pulley_x} cy={@top + pulley_radius} r={pulley_radius - 2.0}/>
    <path class="line outline" d={@line}/>
    <path class="line" d={@line}/>
    <rect class="lane" x={@x - lane_width / 2.0} width={lane_width} height={room.height}/>
    <g class="handle" transform="translate({@x} {handle_y(pull).to_fixed(1)})">
      <path class="knob" d="M-6-30h12q0 14 9 24q7 8 7 17a22 21 0 0 1-44 0q0-9 7-17q9-10 9-24z"/>
      if is_slipping {
        <g class="slip">
          <path class="skids" d="M-14-24l-7-5 7-5-7-5 7-5M14-24l7-5-7-5 7-5-7-5"/>
          <path class="exclamation" d="M0-3v14M0 21v0.1"/>
        </g>
      } else {
        <path class="chevron" d="M-8 8l8 8 8-8"/>
      }
    </g>
  </g>
}
