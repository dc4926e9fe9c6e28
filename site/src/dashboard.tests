import random
import test_tabs { BrowserTab, css, wait }
import ./helpers { arm_points, handle_heights, open_room, place_of, readings, thing_at }
import ./rules/demos { JobDemo }
import ./rules/notation
import ./rules/patterns
import ./rules/plane { point }
import ./rules/rig { Cord, Rig }
import ./rules/world { Controls, World }

with test_tabs

test "a slider pulls its own cord, and shows how taut that is" {
  tab = open_room()
  expect tab.texts(css(".tension")) == ["slack", "slack", "slack"]
  tab.key_down("up")
  wait(1s)
  tab.key_up("up")
  tab.type("Pull the gold cord", "40")
  wait(3s)
  expect handle_heights(tab) == [170.0, 350.0, 170.0]

  // 2.64 radians of cord are shared by ten springs whose slackness adds up to 2.2e-5, and by the
  // cord's own 8.3e-7. That's a tension of 115,600, which is 7.7% of the most.
  expect tab.texts(css(".tension")) == ["slack", "8% taut", "slack"]
}

test "Let go releases every cord, and the arm springs straight" {
  tab = open_room()
  expect tab.is_disabled("Let go")
  tab.type("Pull the red cord", "10")
  tab.type("Pull the blue cord", "10")
  wait(1s)
  expect arm_points(tab)[20] != point(370, 580)
  tab.click("Let go")
  wait(4s)
  expect arm_points(tab)[20] == point(370, 580)
  expect tab.value("Pull the red cord") == "0" and tab.is_disabled("Let go")
}

test "Tidy up puts back what was knocked over" {
  tab = open_room()
  tab.key_down("right")
  wait(3s)
  tab.key_up("right")
  expect thing_at(tab, "hat").y > 450.0
  tab.click("Tidy up")
  wait(1s)
  expect thing_at(tab, "hat") == point(561, 360)
  expect place_of(tab, ".carriage") == point(370, 200)
}

// Whether each handle in the room is drawn as slipping.
fn slip_marks(tab: BrowserTab) -> List<Bool> {
  ["red", "gold", "blue"].map(cord => tab.count(css(".cord-{cord} .handle .slip")) > 0)
}

fn pull_and_wait(tab: BrowserTab, pulls: [(Str, Int)]) {
  for (cord, percent) in pulls { tab.type("Pull the {cord} cord", "{percent}") }
  wait(4s)
}

test "handles that pull against each other are shown slipping, until they're let go" {
  set_time_limit(120s)

  tab = open_room()
  pull_and_wait(tab, [("gold", 50)])
  expect readings(tab) == ["slack", "10% taut", "slack"]
  expect slip_marks(tab) == [false, false, false]

  pull_and_wait(tab, [("red", 100), ("gold", 100), ("blue", 100)])
  expect readings(tab) == List.filled(3, "100% taut, slipping")
  expect slip_marks(tab) == [true, true, true]

  tab.click("Let go")
  wait(4s)
  expect readings(tab) == ["slack", "slack", "slack"]
  expect slip_marks(tab) == [false, false, false]
}

test "a lightly pulled handle slips sooner, and one that's let go is only slack" {
  set_time_limit(120s)

  tab = open_room()
  pull_and_wait(tab, [("gold", 100), ("red", 2)])
  expect readings(tab)[0] == "6% taut, slipping" and readings(tab)[2] == "slack"
  expect readings(tab)[1].ends_with("% taut")
  expect slip_marks(tab) == [true, false, false]

  pull_and_wait(tab, [("red", 0)])
  expect readings(tab)[0] == "slack" and readings(tab)[1].ends_with("% taut")
  expect slip_marks(tab) == [false, false, false]
}

const mostly_pinned = "/?rig=rrrrrrrrrrrrrrrrrrrr-m-m-ppppppppppppppppppph"

test "a handle slips on a mostly pinned arm, and a phone's sliders stay where they were" {
  set_time_limit(120s)

  tab = open_room(address: mostly_pinned)
  tab.resize(390, 800)
  sliders = tab.bounding_boxes(css(".slider input"))
  for (percent, reading) in [(10, "30% taut, slipping"), (40, "100% taut, slipping")] {
    pull_and_wait(tab, [("red", percent)])
    expect readings(tab) == [reading, "slack", "slack"]
    expect tab.bounding_boxes(css(".slider input")) == sliders
  }
}

test "the longest reading fits its place and moves no slider, whatever the screen's width" {
  set_time_limit(120s)

  tab = open_room()
  widths = [320, 390, 768, 769, 929, 1000, 1090, 1130, 1220, 1280, 1920]
  var sliders = List<List<test_tabs.BoundingBox>>()
  for width in widths {
    tab.resize(width, 800)
    sliders.push(tab.bounding_boxes(css(".slider input")))
  }

  pull_and_wait(tab, [("red", 100), ("gold", 100), ("blue", 100)])
  expect readings(tab) == List.filled(3, "100% taut, slipping")
  for i, width in widths {
    tab.resize(width, 800)
    expect tab.bounding_boxes(css(".slider input")) == sliders[i]
    expect not tab.overflows_horizontally(css(".slider.cord-gold"))
  }
}

// Which cords are slacker than their stretch would make them, worked out afresh from the joints'
// angles. A full pull draws in 0.66 radians for each joint, and a radian of stretch is a tension of
// 1,200,000. The tensions come from the angles of a step ago, whose rounding is worth up to 240.
fn losing_pull(scene: World, setup: Rig) -> List<Bool> {
  List.filled_by(3, cord => {
    var stretch = 0.0
    for i, joint in scene.arm.joints {
      turn = F64(setup.routes[cord].turn_at(i))
      angle = joint.angle - joint.spin / 240.0
      stretch += turn.abs() * 0.66 * F64(scene.pulls[cord]) / 1000.0 - turn * angle
    }

    scene.pulls[cord] > 0 and stretch * 1_200_000.0 > F64(scene.arm.tensions[cord]) + 250.0
  })
}

fn expect_to_show(tab: BrowserTab, losing: List<Bool>) {
  expect readings(tab).map(it => it.ends_with("% taut, slipping")) == losing
  expect slip_marks(tab) == losing
}

// The page's room can't be measured finely enough from its drawing, so a twin is played beside it.
test "on any threading, a handle is shown slipping exactly when some of its pull is being lost" {
  set_time_limit(120s)

  seed = each(0..6)
  var dice = random.new(seed), setup = patterns.tangle(seed), twin = World()
  for edit spring in setup.springs {
    spring = if dice.below(6) < seed { :pinned } else { rig.Spring.all[dice.below(3)] }
  }

  tab = open_room(address: "/?rig={notation.write(setup)}")
  for _ in 0..3 {
    var controls = Controls {}
    for cord in Cord.all {
      percent = [0, 1 + dice.below(10), 1 + dice.below(100)][dice.below(3)]
      tab.type("Pull the {cord.name} cord", "{percent}")
      controls.pulls[Int(cord)] = percent * 10
    }

    wait(3s)
    for _ in 0..720 { twin.step(setup, controls) }
    expect_to_show(tab, losing_pull(twin, setup))
  }
}

// The person's own red handle slips all along. The hug's slips for an eighth of a second, as it's
// first pulled.
test "a demonstration shows its own handles slipping, and not the person's" {
  set_time_limit(120s)

  tab = open_room(address: mostly_pinned)
  tab.type("Pull the red cord", "40")
  wait(1s)
  tab.click("The hug")
  tab.click("Show me")
  var twin = JobDemo(:hug)
  for (frames, is_red_slipping) in [(68, false), (4, true), (4, false)] {
    wait(50ms * frames)
    for _ in 0..12 * frames { twin.step() }
    expect losing_pull(twin.game.scene, twin.rig) == [is_red_slipping, false, false]
    expect_to_show(tab, [is_red_slipping, false, false])
  }

  tab.click("Stop")
  expect_to_show(tab, [true, false, false])
}

test "the smallest pull shows as 1, and Home or Left on its slider slackens the cord" {
  set_time_limit(120s)

  red = "Pull the red cord"
  tab = open_room()
  pull_and_wait(tab, [("gold", 100)])
  tab.press("a")
  expect tab.value(red) == "1"
  tab.press_in(red, "home")
  wait(2s)
  expect tab.value(red) == "0" and readings(tab)[0] == "slack"

  tab.click("Tidy up")
  handle = place_of(tab, ".cord-red .handle")
  two_pixels = 2.0 * 1200.0 / tab.bounding_box(css("#room")).width
  helpers.drag_in(tab, "#room", handle, handle + point(0, two_pixels))
  expect tab.value(red) == "1"
  tab.press_in(red, "left")
  wait(2s)
  expect readings(tab)[0] == "slack" and tab.is_disabled("Let go")
}
