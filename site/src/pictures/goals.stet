// The mark in the room that shows where a job has to be done.
import ../rules/jobs { Job }
import ../rules/plane { Zone }
import ../rules/room

pub view Goal(job: Job, share: F64) {
  <g class="goal">
    if jobs.lifted_in(job) is some(kind) {
      home = room.home_of(kind)
      y = home.y - jobs.lift_height
      <path class="mark" d="M{home.x - 75.0} {y}h150"/>
      <path
        class="filled"
        d="M{home.x - 75.0} {y}h150"
        pathLength="1"
        stroke-dasharray="{share.to_fixed(2)} 2"
      />
      <path d="M{home.x - 68.0} {y - 10.0}l8-9 8 9M{home.x + 52.0} {y - 10.0}l8-9 8 9"/>
    } else if job == :tea {
      <Ring zone={room.within_sipping} share={share}/>
    } else if job == :itch {
      <Ring zone={room.itch} share={share}/>
      <g transform="translate({room.itch.center.x} {room.itch.center.y})">
        <path class="itch" d="M-12-10l-5-7-6 2-5-8M-14 3l-8-3-3 6-9-3M-3-18l-1-8-7-1-1-8"/>
      </g>
    } else {
      <Ring zone={room.crown} share={share}/>
      <Ring zone={room.shoulder} share={share}/>
    }
  </g>
}

view Ring(zone: Zone, share: F64) {
  <circle class="mark" cx={zone.center.x} cy={zone.center.y} r={zone.radius}/>
  <circle
    class="filled"
    cx={zone.center.x}
    cy={zone.center.y}
    r={zone.radius}
    pathLength="1"
    stroke-dasharray="{share.to_fixed(2)} 2"
  />
}
