import test_tabs { BrowserTab, css, wait }
import ./helpers { arm_points, handle_heights, open_room, place_of }
import ./rules/plane { point }

with test_tabs

test "a slider pulls its own cord, and shows how taut that is" {
  tab = open_room()
  expect tab.texts(css(".tension")) == ["slack", "slack", "slack"]
  tab.key_down("up")
  wait(1s)
  tab.key_up("up")
  tab.type("Pull the gold cord", "40")
  wait(3s)
  expect handle_heights(tab) == [170.0, 350.0, 170.0]

  // 2.64 radians of cord are shared by ten springs whose slackness adds up to 2.2e-5, and by the
  // cord's own 8.3e-7. That's a tension of 115,600, which is 7.7% of the most.
  expect tab.texts(css(".tension")) == ["slack", "8% taut", "slack"]
}

test "Let go releases every cord, and the arm springs straight" {
  tab = open_room()
  expect tab.is_disabled("Let go")
  tab.type("Pull the red cord", "10")
  tab.type("Pull the blue cord", "10")
  wait(1s)
  expect arm_points(tab)[20] != point(370, 580)
  tab.click("Let go")
  wait(4s)
  expect arm_points(tab)[20] == point(370, 580)
  expect tab.value("Pull the red cord") == "0" and tab.is_disabled("Let go")
}

test "Tidy up puts back what was knocked over" {
  tab = open_room()
  tab.key_down("right")
  wait(3s)
  tab.key_up("right")
  expect place_of(tab, "[data-kind=hat]").y > 450.0
  tab.click("Tidy up")
  wait(1s)
  expect place_of(tab, "[data-kind=hat]") == point(561, 360)
  expect place_of(tab, ".carriage") == point(370, 200)
}

fn readings(tab: BrowserTab) -> List<Text> { tab.texts(css(".tension")) }

// Whether each handle in the room is drawn as slipping.
fn slip_marks(tab: BrowserTab) -> List<Bool> {
  ["red", "gold", "blue"].map(cord => tab.count(css(".cord-{cord} .handle .slip")) > 0)
}

fn pull_and_wait(tab: BrowserTab, pulls: [(Str, Int)]) {
  for (cord, percent) in pulls { tab.type("Pull the {cord} cord", "{percent}") }
  wait(4s)
}

test "handles that pull against each other are shown slipping, until they're let go" {
  set_time_limit(120s)

  tab = open_room()
  pull_and_wait(tab, [("gold", 50)])
  expect readings(tab) == ["slack", "10% taut", "slack"]
  expect slip_marks(tab) == [false, false, false]

  pull_and_wait(tab, [("red", 100), ("gold", 100), ("blue", 100)])
  expect readings(tab) == List.filled(3, "100% taut, slipping")
  expect slip_marks(tab) == [true, true, true]

  tab.click("Let go")
  wait(4s)
  expect readings(tab) == ["slack", "slack", "slack"]
  expect slip_marks(tab) == [false, false, false]
}

test "a lightly pulled handle slips sooner, and one that's let go is only slack" {
  set_time_limit(120s)

  tab = open_room()
  pull_and_wait(tab, [("gold", 100), ("red", 2)])
  expect readings(tab)[0] == "6% taut, slipping" and readings(tab)[2] == "slack"
  expect readings(tab)[1].ends_with("% taut")
  expect slip_marks(tab) == [true, false, false]

  pull_and_wait(tab, [("red", 0)])
  expect readings(tab)[0] == "slack" and readings(tab)[1].ends_with("% taut")
  expect slip_marks(tab) == [false, false, false]
}

const mostly_pinned = "/?rig=rrrrrrrrrrrrrrrrrrrr-m-m-ppppppppppppppppppph"

test "a handle slips on a mostly pinned arm, and a phone's sliders stay where they were" {
  set_time_limit(120s)

  tab = open_room(address: mostly_pinned)
  tab.resize(390, 800)
  sliders = tab.bounding_boxes(css(".slider input"))
  for (percent, reading) in [(10, "30% taut, slipping"), (40, "100% taut, slipping")] {
    pull_and_wait(tab, [("red", percent)])
    expect readings(tab) == [reading, "slack", "slack"]
    expect tab.bounding_boxes(css(".slider input")) == sliders
  }
}
