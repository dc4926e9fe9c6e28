import test_tabs { css, wait }
import ./helpers { lift_lamp, move_arm, open_room, place_of, readings, thing_at }
import ./rules/plane { point }

with test_tabs

// A person's drag may stop anywhere from the lampshade's edge to well clear of its stand.
test "README.md's example lifts the lamp" {
  set_time_limit(120s)

  x = each(270.0, 300.0, 330.0)
  tab = open_room()
  tab.click("The lamp")
  move_arm(tab, 370, 500, 500ms)
  move_arm(tab, x, 500, 500ms)
  tab.type("Pull the gold cord", "100")
  wait(2s)
  move_arm(tab, x, 10, 4s)
  expect thing_at(tab, "lamp").y < 388.0 and tab.attribute(css("progress"), "value") == "100"
  expect tab.is_visible("1 of 6 done")
}

test "following the first hint scratches the itch, and Next job moves on in a tidy room" {
  set_time_limit(120s)

  tab = open_room()
  expect tab.is_visible("0 of 6 done") and tab.count(css(".itch")) == 1
  expect tab.attribute(css("progress"), "value") == "0"
  tab.type("Pull the red cord", "10")
  for i in 0..14 {
    move_arm(tab, 385, if i % 2 == 0 { 160.0 } else { 220.0 }, 600ms)
  }

  expect tab.is_visible("1 of 6 done") and tab.count(css(".itch")) == 0
  expect tab.attribute(css("progress"), "value") == "100"

  tab.click("Next job")
  expect tab.texts(css("[role=tab][aria-selected=true]")) == ["The lamp"]
  expect place_of(tab, ".carriage") == point(370, 200)

  // The line is 130 above the middle of the lamp.
  expect tab.attribute(css(".goal .mark"), "d") == "M155 388h150"
}

test "the hat is lifted by hand, and Next job tidies up and goes round to the first job" {
  set_time_limit(120s)

  tab = open_room()
  tab.click("The hat")
  tab.click("Use Swan neck")
  move_arm(tab, 370, 70, 2s)
  tab.type("Pull the red cord", "50")
  tab.type("Pull the gold cord", "35")
  wait(2s)
  move_arm(tab, 410, 70, 2s)
  move_arm(tab, 410, 282, 2s)
  tab.type("Pull the gold cord", "85")
  wait(2s)
  move_arm(tab, 410, 90, 5s)
  expect tab.is_visible("1 of 6 done")

  tab.click("Next job")
  expect tab.texts(css("[role=tab][aria-selected=true]")) == ["The itch"]
  expect thing_at(tab, "hat") == point(561, 360) and place_of(tab, ".carriage") == point(370, 200)
  expect readings(tab) == ["slack", "slack", "slack"] and tab.is_visible("Use Standard")
}

test "a job counts while another is chosen, counts once, and is remembered" {
  set_time_limit(120s)

  tab = open_room()
  lift_lamp(tab)
  tab.click("Tidy up")
  lift_lamp(tab)
  tab.reload()
  expect tab.is_visible("1 of 6 done")
  expect tab.texts(css("[role=tab]:has(.tick)")) == ["The lamp"]
}

test "the last job ends the list" {
  tab = open_room()
  tab.store(:local, "finished", `{"names":["itch","hug","tea","soap","hat","no such job"]}`)
  tab.click("The lamp")
  expect tab.is_visible("5 of 6 done")
  lift_lamp(tab)
  expect tab.is_visible("6 of 6 done") and not tab.is_visible("Next job")
  expect tab.has_text(css(".instructions"), "That's his whole list.")
}

test "a hint names the pattern that it assumes, and offers it as a change that Undo reverses" {
  tab = open_room()
  helpers.choose_pattern(tab, "Serpent")
  tab.click("The lamp")
  expect tab.has_text(css(".instructions"), "This assumes the Standard pattern.")
  tab.click("Use Standard")
  expect helpers.routes_of(tab) == Pattern.standard.notes and not tab.is_visible("Use Standard")
  expect not tab.has_text(css(".instructions"), "pattern")
  tab.click("Undo")
  expect helpers.routes_of(tab) == Pattern.serpent.notes and tab.is_visible("Use Standard")

  tab.click("Redo")
  tab.click("The hat")
  tab.click("Use Swan neck")
  expect helpers.routes_of(tab) == Pattern.swan_neck.notes and not tab.is_visible("Use Swan neck")
}

test "a different spring brings the offer, but not a guide that's left below a knot" {
  tab = open_room()
  tab.press_in("Route of the blue cord", "end")
  tab.press("right")
  expect tab.is_visible("Use Standard")
  for _ in 0..10 { tab.press("up") }
  tab.press("enter")
  expect not tab.is_visible("Use Standard")
  tab.click("Spring 3: plain")
  expect tab.is_visible("Use Standard")
}

test "the offer doesn't move the board as it comes" {
  tab = open_room()
  tab.resize(each(320, 390), 800)
  tab.click("The hug")
  height = tab.bounding_box(css(".list-card")).height
  tab.click("Flip the red cord")
  expect tab.is_visible("Use Standard") and tab.bounding_box(css(".list-card")).height == height
}
