import test_tabs { BrowserTab, becomes_true, css, open_blank_tab, wait }
import ./helpers {
  arm_points, bells_of, drag_in, is_solved, nothing_earned, open_puzzle, open_room, place_of,
  ringing, solve_with, tallies,
}
import ./rules/plane { point }

with test_tabs

// The twentieth joint's bend, from the two links that meet there.
fn last_bend(tab: BrowserTab) -> F64 {
  joints = arm_points(tab)
  (upper, lower) = (joints[19] - joints[18], joints[20] - joints[19])
  upper.cross(lower).atan2(upper.dot(lower)).abs()
}

test "your own puzzle begins with one bell, which red rings and blue doesn't" {
  set_time_limit(120s)

  tab = open_room()
  open_puzzle(tab, "Your own")
  expect place_of(tab, ".carriage") == point(370, 70) and bells_of(tab) == [point(420, 250)]
  expect tab.has_text(css(".instructions"), "The carriage can't be steered")
  drag_in(tab, "#room", point(370, 70), point(300, 200))
  tab.key_down("right")
  wait(500ms)
  tab.key_up("right")
  expect place_of(tab, ".carriage") == point(370, 70)

  tab.type("Pull the blue cord", "30")
  expect not becomes_true(10s, () => ringing(tab) == [true])
  tab.click("Tidy up")
  solve_with(tab, "red", 30)
  expect ringing(tab) == [true] and last_bend(tab).is_near(0.39, 0.015)
  expect tallies(tab) == nothing_earned
}

fn saved_with_bell(x: Int, y: Int, edit_count: Int) -> Text {
  layout = `{"carriage":{"x":370,"y":70},"bells":[{"x":` + "{x},\"y\":{y}\}]\}"
  `{"puzzle":{"layout":` + "{layout}\},\"edit_count\":{edit_count}\}"
}

test "a saved puzzle opens, unless it has a bell inside the man" {
  (x, opened) = each((700, point(700, 430)), (560, point(420, 250)))
  tab = open_blank_tab()
  tab.store(:local, "puzzle", saved_with_bell(x, 430, 1))
  tab.visit("/")
  open_puzzle(tab, "Your own")
  expect bells_of(tab) == [opened]
}

test "edits in another tab restart the puzzle, even if they leave it as it was" {
  tab = open_room()
  open_puzzle(tab, "Your own")
  tab.type("Pull the red cord", "30")
  wait(1s)
  expect ringing(tab) == [true]
  tab.store(:local, "puzzle", saved_with_bell(420, 250, 2))
  expect ringing(tab) == [false] and tab.value("Pull the red cord") == "0"
}

test "a tab that has missed an edit can't mark the new puzzle as solved" {
  tab = open_room()
  open_puzzle(tab, "Your own")
  tab.store(:local, "puzzle", saved_with_bell(700, 100, 1), is_heard: false)
  tab.type("Pull the red cord", "30")
  wait(3s)
  expect not (tab.stored(:local, "puzzle") else "").contains("true")
  expect bells_of(tab) == [point(700, 100)] and not is_solved(tab)
}
