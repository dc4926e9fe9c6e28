// The mark in the room that shows where a job has to be done.
import ../rules/jobs { Job, itch_spot, sip_spot }
import ../rules/plane { Point }
import ../rules/room

pub view Goal(job: Job, share: F64) {
  <g class="goal">
    if jobs.lifted_in(job) is some(kind) {
      home = room.home_of(kind)
      y = home.y - jobs.lift_height
      <path class="mark" d="M{home.x - 75.0} {y}h150"/>
      <path
        class="filled"
        d="M{home.x - 75.0} {y}h150"
        pathLength="1"
        stroke-dasharray="{share.to_fixed(2)} 2"
      />
      <path
        class="arrow"
        d="M{home.x - 68.0} {y - 10.0}l8-9 8 9M{home.x + 52.0} {y - 10.0}l8-9 8 9"
      />
    } else if job == :tea {
      <Ring center={sip_spot} radius={jobs.sip_radius} share={share}/>
    } else if job == :itch {
      <Ring center={itch_spot} radius={jobs.itch_radius} share={share}/>
      <g transform="translate({itch_spot.x} {itch_spot.y})">
        <path class="itch" d="M-24-16l7 1-1 7 8 2M-28 10l6-5 3 6 7-5M-6-28l5 5-5 5 6 6"/>
      </g>
    } else {
      <path class="mark" d="M488 436Q420 520 432 590Q446 652 510 656"/>
    }
  </g>
}

view Ring(center: Point, radius: F64, share: F64) {
  <circle class="mark" cx={center.x} cy={center.y} r={radius}/>
  <circle
    class="filled"
    cx={center.x}
    cy={center.y}
    r={radius}
    pathLength="1"
    stroke-dasharray="{share.to_fixed(2)} 2"
  />
}
