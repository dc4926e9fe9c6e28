import random
import ./ruler

fn fault_with(bells: List<Spot>, carriage: Spot = spot(370, 70)) -> Fault? {
  Layout { carriage, bells }.fault()
}

test "the hanging arm keeps clear of the bells, the man and the things, but not of the stands" {
  (carriage, fault) = each<(Spot, Fault?)>(
    (spot(370, 70), none),
    (spot(420, 70), :bell_by_arm),
    (spot(560, 200), :arm_by_man),
    (spot(230, 70), :arm_by_thing),
    (spot(868, 305), none),  // It hangs in front of the teacup's stand.
    (spot(960, 305), none),
    (spot(961, 305), :out_of_range),
    (spot(370, 69), :out_of_range),
  )

  expect fault_with([spot(420, 250)], carriage: carriage) == fault
}

test "a bell keeps clear of everything, and inside the room" {
  (bell, fault) = each<(Spot, Fault?)>(
    (spot(401, 250), :bell_by_arm),
    (spot(406, 250), none),
    (spot(370, 26), :bell_by_arm),  // This is the carriage's own housing.
    (spot(370, 25), none),
    (spot(560, 430), :bell_by_man),
    (spot(230, 520), :bell_by_thing),
    (spot(230, 594), :bell_by_stand),
    (spot(230, 595), none),
    (spot(1000, 250), :outside_room),
    (spot(992, 682), none),
    (spot(992, 683), :outside_room),
    (spot(18, 18), none),
    (spot(18, 17), :outside_room),
    (spot(Int.max_value(), Int.min_value()), :outside_room),
  )

  expect fault_with([bell]) == fault
}

expect fault_with([spot(406, 250), spot(406, 295)]) is none
expect fault_with([spot(406, 250), spot(406, 291)]) is none
expect fault_with([spot(406, 250), spot(406, 288)]) == :bell_by_bell
expect fault_with([spot(406, 250), spot(700, 100), spot(406, 250)]) == :bell_by_bell

expect fault_with([]) == :no_bells
expect fault_with(List.filled_by(6, i => spot(500 + 50 * i, 100))) is none
expect fault_with(List.filled_by(7, i => spot(500 + 50 * i, 100))) == :too_many_bells

test "a saved puzzle that's against the rules can't be read" {
  text = json.encode(Puzzle(Layout { carriage: spot(370, 70), bells: [spot(420, 430)] }))
  expect json.try_decode<Puzzle>(text) is not none
  expect json.try_decode<Puzzle>(text.replace("420", "560")) is none
}

// Generated numbers lean small. These are spread over the room, with the carriage in its range.
fn random_layout(edit dice: random.Rng) -> Layout {
  var layout = Layout { carriage: spot(60 + dice.below(901), 70 + dice.below(236)), bells: [] }
  for _ in 0..=dice.below(6) { layout.bells.push(spot(dice.below(1010), dice.below(700))) }
  layout
}

// Bells are hung at random within the arm's reach, wherever the rules allow, until there are six.
pub fn random_puzzle(seed: Int) -> Layout {
  var dice = random.new(seed), layout = Layout { carriage: spot(0, 0), bells: [] }
  while layout.bells.size < 6 {
    var next = copy layout
    if next.bells.is_empty() {
      next.carriage = spot(60 + dice.below(901), 70 + dice.below(236))
    }

    next.bells.push(
      spot(next.carriage.x - 200 + dice.below(401), next.carriage.y + dice.below(380))
    )
    if next.fault() is none { layout = next }
  }

  layout
}

// The rules again, as the ruler measures the room that a layout starts in.
fn is_roomy(layout: Layout) -> Bool {
  scene = layout.scene()
  ruler.gaps_under(5.0, scene.arm, scene.things, bells: scene.bells).all(it => {
    if it.other is :bell(_) {
      it.body == :bounds and it.width >= 0.0
    } else {
      it.body is not :link(_) or it.other == :bounds
    }
  }) and scene.bells.all(bell => bell.y >= 18.0)
}

test "a layout is a puzzle exactly when the ruler finds everything clear in its room" (seed: u32) {
  var dice = random.new(seed)
  for _ in 0..30 {
    layout = random_layout(edit dice)
    expect (layout.fault() is none) == is_roomy(layout)
  }
}
