import test_tabs { BrowserTab, css, wait }
import ./helpers { arm_points, drag_in, handle_heights, open_room, place_of, points_of, thing_at }

with test_tabs

test "dragging a handle pulls its cord, and it stays where it's left" {
  tab = open_room()
  drag_in(tab, "#room", point(370, 200), point(370, 70))  // This lifts the hand clear of the lamp.
  wait(1s)
  drag_in(tab, "#room", point(1105, 180), point(1000, 405))
  wait(3s)
  expect handle_heights(tab) == [170.0, 395.0, 170.0]

  // The gold cord runs down the middle of the first ten joints, and then down the left.
  joints = arm_points(tab)
  expect joints[10] == point(370, 260)
  expect joints[15].x < 330.0
}

test "a handle can't be dragged past either end" {
  tab = open_room()
  drag_in(tab, "#room", point(1163, 170), point(1163, 735))
  wait(2s)
  expect handle_heights(tab) == [170.0, 170.0, 620.0]
  drag_in(tab, "#room", point(1163, 620), point(1163, 5))
  wait(2s)
  expect handle_heights(tab) == [170.0, 170.0, 170.0]
}

test "dragging anywhere in the room moves the carriage by as much, as far as it can go" {
  tab = open_room()
  drag_in(tab, "#room", point(700, 300), point(680, 240))
  wait(3s)
  expect place_of(tab, ".carriage") == point(350, 140)
  drag_in(tab, "#room", point(700, 300), point(700, 10))
  wait(3s)
  expect place_of(tab, ".carriage") == point(350, 70)
}

test "one finger steers while another pulls, and an interrupted touch lets go of both" {
  tab = open_room()
  tab.finger_down(css("#room"), 370.0, 200.0, finger: 1)
  tab.finger_down(css("#room"), 1105.0, 170.0, finger: 2)
  tab.finger_move(css("#room"), 370.0, 100.0, finger: 1)
  tab.finger_move(css("#room"), 1105.0, 260.0, finger: 2)
  expect tab.count(css("#room.held")) == 1
  tab.cancel_touch()
  wait(2s)
  expect tab.count(css("#room.held")) == 0
  expect place_of(tab, ".carriage") == point(370, 100)
  expect handle_heights(tab) == [170.0, 260.0, 170.0]
}

test "each cord is drawn through its own guides, down to its anchor" {
  tab = open_room()
  expect points_of(tab, ".threaded.cord-red polyline").map(it => it.x > 374.0)
    == List.filled(20, true)
  expect points_of(tab, ".threaded.cord-gold polyline").map(it => it.x < 366.0)
    == List.filled(10, false) + List.filled(10, true)
  expect points_of(tab, ".threaded.cord-blue polyline").map(it => it.x < 366.0)
    == List.filled(10, true)
}

test "the arm can be made to lift the lamp" {
  tab = open_room()
  drag_in(tab, "#room", point(370, 200), point(290, 305))
  wait(2s)
  drag_in(tab, "#room", point(1105, 170), point(1105, 580))
  wait(2s)
  drag_in(tab, "#room", point(290, 305), point(290, 100))
  wait(2s)
  expect thing_at(tab, "lamp").y < 370.0
}

test "he asks for the chosen job, remarks on an accident, and then goes quiet" {
  tab = open_room()
  expect tab.texts(css(".bubble text")) == ["I have a small itch.", "No hurry at all."]
  tab.click("The hat")
  expect tab.texts(css(".speech")) == ["“One really shouldn't wear a hat indoors.”"]

  drag_in(tab, "#room", point(370, 200), point(780, 230))
  expect test_tabs.becomes_true(5s, () => tab.has_text(css(".speech"), "It needed an outing."))
  expect tab.attribute(css(".man"), "data-mood") == "startled"
  expect test_tabs.becomes_true(10s, () => tab.count(css("g.bubble")) == 0)
}

test "Forces shows the pushes on a hanging lamp, which carry all of its weight" {
  set_time_limit(120s)

  tab = open_room()
  tab.click("Forces")
  expect tab.count(css(".wedge")) == 0
  helpers.lift_lamp(tab)
  wait(3s)
  expect tab.texts(css(".load text")) == ["Carrying 100% of it"]
  expect tab.count(css(".wedge")) >= 2

  // The lamp leans left in the hook, and the last push is the fingers', which points into it.
  expect -80.0 < helpers.degrees_of(tab, "lamp") < -15.0
  [start, end] = points_of(tab, ".push:last-of-type") else panic("a push has two ends")
  expect (end - start).dot(thing_at(tab, "lamp") - start) > 0.0
  tab.click("Forces")
  expect tab.count(css(".wedge")) == 0
}

test "a cord is redrawn on the arm when it's rethreaded" {
  tab = open_room()
  tab.click("Flip the blue cord")
  expect points_of(tab, ".threaded.cord-blue polyline").map(it => it.x > 374.0)
    == List.filled(10, true)
}

// How far a line leans from another, as the friction that it would take to push along it.
fn lean(line: Point, from: Point) -> F64 { from.cross(line) / from.dot(line) }

// The drawing is rounded to a tenth of a unit, which is where the tolerances come from.
fn expect_wedges_for(tab: BrowserTab, friction: F64) {
  count = tab.count(css(".wedge"))
  expect count > 0 and tab.count(css(".push")) == count
  for nth in 1..=count {
    [apex, left, middle, right] =
      points_of(tab, ".wedge:nth-of-type({nth})") else panic("a wedge has four corners")
    [start, end] = points_of(tab, ".push:nth-of-type({nth})") else panic("a push has two ends")
    expect lean(left - apex, middle - apex).is_near(friction, 0.02)
    expect lean(right - apex, middle - apex).is_near(-friction, 0.02)
    expect start == apex and (end - apex).dot(middle - apex) > 0.0
    expect lean(end - apex, middle - apex).abs() < friction + 0.02
  }
}

test "each wedge is as wide as its own friction, so the soap's are very thin" {
  set_time_limit(120s)

  (job, friction, time) =
    each(("The itch", 0.3, 1700ms), ("The lamp", 0.7, 8s), ("The soap", 0.05, 12s))
  tab = open_room()
  tab.click("Forces")
  tab.click(job)
  tab.click("Show me")
  wait(time)
  expect_wedges_for(tab, friction)
}

// The center and the radius of each ring that marks a goal.
fn rings(tab: BrowserTab) -> List<Text> {
  List.filled_by(tab.count(css(".goal circle.mark")), i => {
    ring = css(".goal circle:nth-of-type({2 * i + 1})")
    ["cx", "cy", "r"].map(name => tab.attribute(ring, name) else "none").join(" ")
  })
}

test "each job's mark is drawn where the job is judged" {
  tab = open_room()
  expect rings(tab) == ["464 512 45"]
  tab.click("The hug")
  expect rings(tab) == ["550 378 40", "478 480 45"]
  tab.click("The tea")
  expect rings(tab) == ["675 440 50"]
  for (job, line) in [
    ("The lamp", "M155 388h150"), ("The soap", "M5 392h150"), ("The hat", "M486 230h150"),
  ] {
    tab.click(job)
    expect rings(tab).is_empty() and tab.attribute(css(".goal .mark"), "d") == line
  }
}
