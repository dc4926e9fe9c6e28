import test_tabs { BrowserTab, becomes_true, css, wait }
import ./helpers {
  all_saved, degrees_of, drag_in, expect_in_sight, grip_lamp, is_solved, layout_at, move_arm,
  open_room, place_of, put_back, ringing, tallies, thing_at, topple_lamp,
}
import ./rules/plane { point }

with test_tabs

fn is_on_floor(tab: BrowserTab, name: Str) -> Bool { thing_at(tab, name).y > 620.0 }

fn expect_upright_at(tab: BrowserTab, name: Str, x: F64, y: F64) {
  expect (thing_at(tab, name) - point(x, y)).length() < 0.5
  expect degrees_of(tab, name).abs() < 0.5
}

// The things that can be put back, as the menu has them.
fn offered(tab: BrowserTab) -> List<Text> {
  tab.press_in("Put back", "enter")
  all: List<Text> = ["teacup", "lamp", "soap", "hat"]
  names = all.filter(name => tab.is_enabled("Put back the {name}"))
  tab.press("escape")
  expect tab.is_disabled("Put back") == names.is_empty()
  names
}

fn knock_hat_off(tab: BrowserTab) {
  move_arm(tab, 900, 70, 6s)
  expect is_on_floor(tab, "hat")
}

test "only a thing that's out of place can be put back, and the keyboard does it" {
  set_time_limit(120s)

  tab = open_room()
  wait(10s)
  expect offered(tab).is_empty()
  knock_hat_off(tab)
  expect offered(tab) == ["hat"]

  tab.focus("Tidy up")
  for key in ["shift+tab", "down", "up", "s", "enter"] { tab.press(key) }
  expect tab.is_focused("Put back")
  wait(10s)
  expect_upright_at(tab, "hat", 561, 360)
  expect place_of(tab, ".carriage") == point(900, 70) and tab.value("Pull the gold cord") == "0"
  expect offered(tab).is_empty()
}

test "putting back the hat leaves the lamp in the arm's grip" {
  set_time_limit(120s)

  tab = open_room()
  knock_hat_off(tab)
  move_arm(tab, 290, 70, 5s)
  grip_lamp(tab, time_to_reach: 3s)
  move_arm(tab, 290, 250, 5s)  // The lamp swings for some seconds.
  expect offered(tab) == ["lamp", "hat"]
  held_at = thing_at(tab, "lamp")
  put_back(tab, "hat")
  wait(5s)
  expect_upright_at(tab, "hat", 561, 360)
  expect tab.value("Pull the gold cord") == "90"
  expect held_at.y < 480.0 and (thing_at(tab, "lamp") - held_at).length() <= 5.0
}

test "a lamp is put back from the arm's grip, and its job stays done" {
  set_time_limit(120s)

  tab = open_room()
  tab.click("The lamp")
  grip_lamp(tab)

  // The carriage sags a unit under the lamp, so these drags don't start from where it's drawn.
  drag_in(tab, "#room", point(290, 305), point(290, 100))
  wait(3s)
  drag_in(tab, "#room", point(290, 100), point(400, 100))
  wait(3s)
  expect thing_at(tab, "lamp").y < 388.0 and tallies(tab)[0] == "1 of 6 done"
  saved = all_saved(tab)
  put_back(tab, "lamp")
  wait(5s)
  expect_upright_at(tab, "lamp", 230, 518)
  expect place_of(tab, ".carriage") == point(400, 100) and tab.value("Pull the gold cord") == "90"
  expect tab.has_text(css(".instructions"), "Done, and he's very grateful.")
  expect tab.count(css("[aria-selected=true] .tick")) == 1 and tallies(tab)[0] == "1 of 6 done"
  expect all_saved(tab) == saved and tab.is_disabled("Undo")
}

fn progress(tab: BrowserTab) -> Int {
  tab.attribute(css("progress"), "value")?.to_int() else panic("there's no progress bar")
}

test "a puzzle keeps its progress while its things are put back, one at a time" {
  set_time_limit(120s)

  tab = open_room(address: "/?puzzle=1-370x150-420x330")
  topple_lamp(tab)
  tab.type("Pull the red cord", "30")
  wait(1s)
  var reached = progress(tab)
  expect ringing(tab) == [true] and 35 <= reached <= 45
  expect offered(tab) == ["lamp", "soap"]

  put_back(tab, "lamp")
  for _ in 0..40 {
    expect progress(tab) >= reached
    reached = progress(tab)
    wait(50ms)
  }

  expect is_solved(tab) and is_on_floor(tab, "soap")
  expect_upright_at(tab, "lamp", 230, 518)
  put_back(tab, "soap")
  wait(2s)
  expect_upright_at(tab, "soap", 80, 522)
  expect is_solved(tab) and offered(tab).is_empty()
}

test "only the room that's showing has things put back, and never during Show me or editing" {
  set_time_limit(120s)

  tab = open_room()
  knock_hat_off(tab)
  tab.click("The lamp")
  tab.click("Show me")
  expect offered(tab).is_empty()
  expect becomes_true(8s, () => thing_at(tab, "lamp").y < 450.0)
  expect offered(tab).is_empty()
  tab.click("Stop")
  expect offered(tab) == ["hat"]

  helpers.edit_own_puzzle(tab)
  drag_in(tab, "#room", helpers.bells_of(tab)[0], point(420, 330))
  drag_in(tab, "#room", place_of(tab, ".carriage"), point(370, 150))
  expect helpers.bells_of(tab) == [point(420, 330)]
  expect place_of(tab, ".carriage") == point(370, 150)
  tab.click("Done")
  topple_lamp(tab)
  expect offered(tab) == ["lamp", "soap"]
  put_back(tab, "lamp")
  expect_upright_at(tab, "lamp", 230, 518)
  expect offered(tab) == ["soap"]
  tab.click("Edit")
  expect offered(tab).is_empty()

  tab.click("Jobs")
  expect is_on_floor(tab, "hat") and offered(tab) == ["hat"]
}

test "nothing can be put back during a puzzle's Show me" {
  set_time_limit(120s)

  tab = open_room()
  helpers.open_puzzle(tab, "Ding")
  tab.type("Pull the red cord", "50")
  wait(4s)
  expect offered(tab) == ["hat"]
  tab.click("Show me")
  expect offered(tab).is_empty()
  tab.click("Stop")
  expect offered(tab) == ["hat"]
}

test "writhing and a changed threading go on as they were, and Redo is kept" {
  set_time_limit(120s)

  tab = open_room()
  knock_hat_off(tab)
  tab.click("Flip the gold cord")
  tab.click("Flip the blue cord")
  tab.click("Undo")
  tab.click("Writhe while I thread")
  wait(1s)
  (routes, arm) = (helpers.routes_of(tab), helpers.arm_points(tab))
  put_back(tab, "hat")
  expect_upright_at(tab, "hat", 561, 360)
  expect helpers.routes_of(tab) == routes and helpers.arm_points(tab) == arm
  expect tab.is_enabled("Redo")

  // This is where play.tests finds the handle, after as long a writhe with nothing put back.
  wait(1050ms)
  expect helpers.handle_heights(tab)[1].is_near(485.0, 2.0)
  expect tab.is_checked("Writhe while I thread")
}

fn upset_three_things(tab: BrowserTab) {
  knock_hat_off(tab)
  move_arm(tab, 290, 70, 5s)
  move_arm(tab, 370, 150, 3s)
  topple_lamp(tab)
  expect offered(tab) == ["lamp", "soap", "hat"]
}

test "nothing shifts as things go out of place, and all that fitted still fits" {
  set_time_limit(120s)

  tab = open_room()
  screens = [(390, 800), (820, 1100), (740, 360), (320, 640), (384, 800), (568, 320), (1280, 800)]
  parts = "#room, .slider input, .buttons button, section.board"
  tidy = screens.map(it => layout_at(tab, it, parts))
  upset_three_things(tab)
  expect screens.map(it => layout_at(tab, it, parts)) == tidy

  tab.resize(820, 1100)
  expect_in_sight(tab, "#room, .board li, .buttons button", 1 + 20 + 3, 820, 1100)
  tab.resize(740, 360)
  expect_in_sight(tab, "#room, .slider input, .buttons button, .rooms", 1 + 3 + 3 + 1, 740, 360)
}

test "a finger puts a thing back on a phone, either way up" {
  set_time_limit(120s)

  (width, height) = each((390, 800), (740, 360))
  tab = test_tabs.open_blank_tab()
  tab.add_touch_screen()
  tab.visit("/?puzzle=1-370x150-420x330")
  tab.set_frame_rate(20)
  tab.resize(width, height)
  topple_lamp(tab)
  tab.tap("Put back")
  expect_in_sight(tab, "[role=menuitem]", 4, width, height)
  tab.tap("Put back the soap")
  expect_upright_at(tab, "soap", 80, 522)
  expect offered(tab) == ["lamp"]
}
