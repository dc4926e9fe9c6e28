// The things that Mr. Plumley would like done, and how near each is to being finished.
import ./pose
import ./room
import ./senses { height_of, is_aloft }
import ./things { Kind }
import ./world { World }

pub table Job | title: Str | hint: Str {
  itch        | "The itch" | "Pull red a little, until the fingers reach his itch. Then drag the arm up and down."
  lamp        | "The lamp" | "Hang the arm low, just right of the lamp. Pull gold hard, and lift the lamp above the line."
  hug         | "The hug"  | "Drag the arm low across his head, and pull red a little, until the hand rests on his shoulder. Never mind the hat."
  tea         | "The tea"  | "Curl up to get past him. Hang the arm right of the cup, pull gold, and bring the cup to the ring."
  soap        | "The soap" | "Soap has almost no friction, so a pinch won't hold it. Get underneath, and lift it above the line."
  hat         | "The hat"  | "Lift his hat above the line. You'll have to come from above, so arch the arm with red, and pinch with gold."
}

pub const job_count = 6

// A lifted thing's center has to be this far above its usual place.
pub const lift_height = 130.0

const scratch_length = 260.0

pub table lifted_in(job: Job) -> Kind? {
  :lamp => :lamp
  :soap => :soap
  :hat  => :hat
  else  => none
}

// Whether the arm is holding the pose that a job asks for.
fn is_posed(job: Job, scene: World) -> Bool {
  if lifted_in(job) is some(kind) {
    return is_aloft(scene, kind) and height_of(scene, kind) > lift_height
  }

  match job {
    :hug => senses.is_arm_on(scene, room.crown) and senses.is_hand_on(scene, room.shoulder)
    :tea => is_aloft(scene, :teacup) and room.within_sipping.has(scene.thing(:teacup).center)
    else => false
  }
}

// A thing that's thrown, or that rests on something else, isn't aloft, and so earns nothing.
spec fn is_held_above_line(scene: World, kind: Kind) -> Bool {
  is_aloft(scene, kind) and room.home_of(kind).y - scene.thing(kind).center.y > lift_height
}

// What each job's hint asks for, at the marks that are drawn in the room.
pub spec fn is_being_done(job: Job, scene: World) -> Bool {
  match job {
    :itch => senses.is_hand_on(scene, room.itch)
    :lamp => is_held_above_line(scene, :lamp)
    :hug => senses.is_arm_on(scene, room.crown) and senses.is_hand_on(scene, room.shoulder)
    :tea => is_aloft(scene, :teacup) and room.within_sipping.has(scene.thing(:teacup).center)
    :soap => is_held_above_line(scene, :soap)
    :hat => is_held_above_line(scene, :hat)
  }
}

// How far along a job is after one more step, from 0 to 1. Scratching adds up, but a pose that's
// dropped soon loses what it had earned.
pub fn advanced(job: Job, share: F64, scene: World) -> F64 {
  // A finished job stays finished.
  claim if share >= 1.0 { result == 1.0 }

  // A job gains only while it's being done. A pose then always gains, and takes 360 steps in all.
  claim if 0.0 <= share < 1.0 and not is_being_done(job, scene) { 0.0 <= result <= share }
  claim if 0.0 <= share < 1.0 and job != :itch and is_being_done(job, scene) {
    (result - min(share + 1.0 / 360.0, 1.0)).abs() <= 1e-9
  }

  if share >= 1.0 { return 1.0 }
  gain = if job == :itch {
    senses.scratching(scene, room.itch) / scratch_length
  } else {
    pose.gain(is_posed(job, scene))
  }

  (share + gain).clamp(0.0, 1.0)
}
