import test_tabs { BrowserTab, css, wait }
import ./helpers { arm_points, drag_in, laced, open_room }
import ./rules/plane { Point, point }

with test_tabs

// Where a guide is in its column. Joints count from 1 here, as they do on the page.
fn left(joint: Int) -> Point { point(12, F64(joint) * 26.0 - 13.0) }
fn right(joint: Int) -> Point { point(60, F64(joint) * 26.0 - 13.0) }

// Which way each joint's gauge points.
fn gauges(tab: BrowserTab) -> Text {
  List
    .filled_by(20, i => {
      scale = tab.attribute(css(".board li:nth-child({i + 1}) .gauge rect"), "transform")
        else panic("no gauge")
      if scale.contains("0.00 ") { "-" } else if scale.contains("-") { "l" } else { "r" }
    })
    .join("")
}

fn raise_clear(tab: BrowserTab) {
  drag_in(tab, "#room", point(370, 200), point(370, 70))
  wait(1s)
}

test "the board opens with the standard threading" {
  tab = open_room()
  expect laced(tab, "red") == "r".repeat(20)
  expect laced(tab, "gold") == "m".repeat(10) + "l".repeat(10)
  expect laced(tab, "blue") == "l".repeat(10)
  expect tab.is_disabled("Undo")
}

test "a quick drag threads every guide that it passes, and is undone in one step" {
  tab = open_room()
  drag_in(tab, "#lacing-blue", right(8), right(13))
  expect laced(tab, "blue") == "lllllllrrrrrr"
  drag_in(tab, "#lacing-blue", right(4), right(2))
  expect laced(tab, "blue") == "lrrrlllrrrrrr"
  tab.click("Undo")
  expect laced(tab, "blue") == "lllllllrrrrrr"
  tab.click("Undo")
  expect laced(tab, "blue") == "llllllllll" and tab.is_disabled("Undo")
}

test "dragging the knot up and back loses no guides" {
  tab = open_room()
  drag_in(tab, "#lacing-gold", left(20), right(4))
  expect laced(tab, "gold") == "mmmm"
  drag_in(tab, "#lacing-gold", point(36, 91), right(12))
  expect laced(tab, "gold") == "mmmmmmmmmmll"
}

test "a touch that's interrupted keeps what it threaded, and threads no more" {
  tab = open_room()
  tab.finger_down(css("#lacing-blue"), 60.0, 13.0)
  tab.finger_move(css("#lacing-blue"), 60.0, 39.0)
  tab.cancel_touch()
  tab.point_at(css("#lacing-blue"), 60.0, 150.0)
  expect laced(tab, "blue") == "rrllllllll" and tab.is_enabled("Undo")
}

test "the arm bends as the board says, and not past the anchor" {
  tab = open_room()
  raise_clear(tab)
  drag_in(tab, "#lacing-blue", right(4), right(7))
  tab.type("Pull the blue cord", "30")
  wait(4s)
  expect gauges(tab) == "lllrrrrlll----------"
  tab.click("Flip the blue cord")
  wait(4s)
  expect gauges(tab) == "rrrllllrrr----------"
}

test "a spring goes through its four kinds, and a pinned joint stays straight" {
  tab = open_room()
  raise_clear(tab)
  for kind in ["plain", "soft", "stiff"] { tab.click("Spring 2: {kind}") }
  tab.type("Pull the blue cord", "40")
  wait(4s)
  expect gauges(tab) == "l-llllllll----------"
  tab.click("Spring 2: pinned")
  wait(4s)
  expect gauges(tab) == "llllllllll----------" and tab.is_visible("Spring 2: plain")
}

test "a joint's row lights up while its link is touching something" {
  tab = open_room()
  expect tab.count(css(".touching")) == 0
  tab.type("Pull the red cord", "10")
  wait(3s)
  expect tab.texts(css(".touching .index")) == ["20"]
}

test "a cord can be rerouted by keys alone, which then don't move the carriage" {
  tab = open_room()
  for key in ["down", "right", "down", "right", "right", "right", "down", "enter"] {
    tab.press_in("Route of the blue cord", key)
  }

  expect laced(tab, "blue") == "lmrl"
  expect tab.attribute("Route of the blue cord", "aria-valuetext")
    == "Joint 4, left guide, anchored"
  tab.key_down("down")
  wait(1s)
  expect arm_points(tab)[0] == point(370, 200)
}

test "a second finger on a cord doesn't rethread the guides between the two" {
  tab = open_room()
  tab.finger_down(css("#lacing-red"), left(1).x, left(1).y, finger: 1)
  tab.finger_down(css("#lacing-red"), left(16).x, left(16).y, finger: 2)
  tab.finger_move(css("#lacing-red"), left(2).x, left(2).y, finger: 1)
  expect laced(tab, "red") == "llrrrrrrrrrrrrrlrrrr"
}

// The first finger threads joints 2 to 5. The second threads 11 to 13, or drags the knot up to 18.
test "however two fingers take turns, each does what it would have done alone" {
  set_time_limit(120s)

  (start, end, wanted) =
    each((left(11), left(13), "rllllrrrrrlllrrrrrrr"), (right(20), right(18), "rllllrrrrrrrrrrrrr"))

  paths = [[left(2), left(5)], [start, end]]
  var steps_taken = [0, 0]
  tab = open_room()
  for turn in each("010101", "100011", "011100", "101001").bytes {
    hand = Int(turn - '0')
    at = paths[hand][min(steps_taken[hand], 1)]
    match steps_taken[hand] {
      0 => tab.finger_down(css("#lacing-red"), at.x, at.y, finger: hand + 1)
      1 => tab.finger_move(css("#lacing-red"), at.x, at.y, finger: hand + 1)
      else => tab.finger_up(finger: hand + 1)
    }

    steps_taken[hand] += 1
  }

  expect laced(tab, "red") == wanted
}

test "the browser's keys for Back and Forward don't rethread a cord" {
  tab = open_room()
  tab.press_in("Route of the gold cord", "alt+right")
  expect laced(tab, "gold") == "m".repeat(10) + "l".repeat(10)
}
