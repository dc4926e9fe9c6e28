// A puzzle, and the rules of where its carriage and its bells may go.
import json { Json }
import ./contacts { bell_radius }
import ./plane { Capsule, Point, point }
import ./room
import ./things { Kind }
import ./world { World }
import ./arm
import ./route

pub const max_bells = 6
const least_gap = 5.0

// Places are whole units, so that a link can carry them exactly.
pub data Spot { x: Int, y: Int }
pub Spot is Json

pub fn spot(x: Int, y: Int) -> Spot { Spot { x, y } }
pub fn Spot.point(self) -> Point { point(F64(@x), F64(@y)) }

// What someone would like to be a puzzle, which may be against the rules.
pub data Layout { carriage: Spot, bells: List<Spot> }
pub Layout is Json

// The tidy room that a layout starts in.
pub fn Layout.scene(self) -> World {
  World(carriage: @carriage.point(), bells: @bells.map(bell => bell.point()))
}

pub table Fault  | reason: Str {
  no_bells       | "A puzzle needs at least one bell."
  too_many_bells | "A puzzle can't have more than six bells."
  out_of_range   | "The carriage can't go that far."
  outside_room   | "A bell has to be wholly inside the room."
  bell_by_bell   | "A bell has to be 5 units clear of the other bells."
  bell_by_arm    | "The hanging arm has to be 5 units clear of every bell."
  bell_by_man    | "A bell has to be 5 units clear of Mr. Plumley."
  bell_by_thing  | "A bell has to be 5 units clear of the loose things."
  bell_by_stand  | "A bell has to be 5 units clear of the stands' tops."
  arm_by_man     | "The hanging arm has to be 5 units clear of Mr. Plumley."
  arm_by_thing   | "The hanging arm has to be 5 units clear of the loose things."
}

fn bell_shape(bell: Spot) -> Capsule { plane.disc(F64(bell.x), F64(bell.y), bell_radius) }

const things_at_home: List<Capsule> =
  Kind.all.flat_map(kind => things.Thing(kind, room.home_of(kind)).shape())

// Two lines are nearest at an end of one of them, unless they cross. A link is so short that it
// then has an end inside the other.
fn gap(a: Capsule, b: Capsule) -> F64 {
  nearest = min(
    min((a.from - b.nearest(a.from)).length(), (a.to - b.nearest(a.to)).length()),
    min((b.from - a.nearest(b.from)).length(), (b.to - a.nearest(b.to)).length()),
  )

  nearest - a.radius - b.radius
}

fn are_clear(these: [Capsule], those: [Capsule]) -> Bool {
  claim result == every a in these {
    every b in those { gap(a, b) >= 5.0 }
  }

  these.all(a => those.all(b => gap(a, b) >= least_gap))
}

// Two bells are 5 clear when their centers are 41 apart, which whole numbers settle exactly.
fn is_apart(a: Spot, b: Spot) -> Bool {
  is_in_room(a)
    and is_in_room(b)
    and (a.x - b.x) * (a.x - b.x) + (a.y - b.y) * (a.y - b.y) >= 41 * 41
}

fn are_apart(bells: [Spot]) -> Bool {
  claim result == every i in 0..bells.size {
    every j in 0..i { is_apart(bells[i], bells[j]) }
  }

  for i, bell in bells {
    if not bells[..i].all(other => is_apart(bell, other)) { return false }
  }

  true
}

fn is_in_range(carriage: Spot) -> Bool {
  claim result == (60 <= carriage.x <= 960 and 70 <= carriage.y <= 305)

  at = carriage.point()
  nearest = room.within_reach(at)
  nearest.x == at.x and nearest.y == at.y
}

fn is_in_room(bell: Spot) -> Bool {
  claim result == (18 <= bell.x <= 992 and 18 <= bell.y <= 682)

  at = bell.point()
  bell_radius <= at.x <= room.wall - bell_radius and bell_radius <= at.y <= room.floor - bell_radius
}

fn hanging_arm(carriage: Spot) -> List<Capsule> {
  at = carriage.point()
  hanging = arm.Arm(at)
  [plane.disc(at.x, at.y, contacts.carriage_radius)]
    + List.filled_by(route.joint_count, link => hanging.link(link))
}

// The first rule that a layout breaks.
pub fn Layout.fault(self) -> Fault? {
  claim (result is none) == @keeps_the_rules()

  if @bells.is_empty() { return :no_bells }
  if @bells.size > max_bells { return :too_many_bells }
  if not is_in_range(@carriage) { return :out_of_range }
  if not @bells.all(is_in_room) { return :outside_room }

  (hanging, bells) = (hanging_arm(@carriage), @bells.map(bell_shape))
  if not are_clear(hanging, room.man) { return :arm_by_man }
  if not are_clear(hanging, things_at_home) { return :arm_by_thing }
  if not are_clear(bells, room.man) { return :bell_by_man }
  if not are_clear(bells, things_at_home) { return :bell_by_thing }
  if not are_clear(bells, room.stands) { return :bell_by_stand }
  if not are_clear(bells, hanging) { return :bell_by_arm }
  if not are_apart(@bells) { return :bell_by_bell }
  none
}

spec fn Layout.keeps_the_rules(self) -> Bool {
  hanging = hanging_arm(@carriage)
  bells = @bells.map(bell_shape)
  1 <= @bells.size <= 6
    and 60 <= @carriage.x <= 960
    and 70 <= @carriage.y <= 305
    and (every bell in @bells { 18 <= bell.x <= 992 and 18 <= bell.y <= 682 })
    and are_apart(@bells)
    and are_clear(bells, hanging)
    and are_clear(bells, room.man)
    and are_clear(bells, things_at_home)
    and are_clear(bells, room.stands)
    and are_clear(hanging, room.man)
    and are_clear(hanging, things_at_home)
}

// However a puzzle is come by, it keeps the rules. One that's read from storage is tested too.
pub type Puzzle { pub readonly layout: Layout }
  claim @layout.fault() is none

pub Puzzle is Json

pub fn Puzzle.new(layout: Layout) -> Puzzle {
  claim succeeds == (layout.fault() is none)
  claim if succeeds { result.layout == layout }

  if layout.fault() is some(fault) { fail fault }
  Puzzle { layout }
}

// However a puzzle was made or opened, no bell of it starts sunk into another.
pub proof fn bells_never_overlap(puzzle: Puzzle, first: Int, second: Int) {
  require 0 <= first < second < puzzle.layout.bells.size

  spec across = puzzle.layout.bells[second].x - puzzle.layout.bells[first].x
  spec down = puzzle.layout.bells[second].y - puzzle.layout.bells[first].y
  claim across * across + down * down > 36 * 36
}
