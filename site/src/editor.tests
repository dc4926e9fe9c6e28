import test_tabs { BrowserTab, css, wait }
import ./helpers {
  all_saved, arm_points, bells_of, drag_in, edit_own_puzzle, first_bell, handle_heights,
  open_editor, open_room, place_of, press_at, ringing, slider_values, solve_with,
}

import ./rules/plane { point }

with test_tabs

fn expect_reason(tab: BrowserTab, words: Str) {
  expect tab.count(css(".toast")) == 1 and tab.has_text(css(".toast"), words)
  tab.click("Dismiss")
  wait(500ms)
}

test "a move that ends against the rules is put back with the reason, and saves nothing" {
  set_time_limit(120s)

  tab = open_editor()
  for (from, to, reason) in [
    (point(370, 70), point(420, 70), "arm has to be 5 units clear of every bell"),
    (point(370, 70), point(560, 200), "arm has to be 5 units clear of Mr. Plumley"),
    (first_bell, point(401, 250), "arm has to be 5 units clear of every bell"),
    (first_bell, point(560, 430), "bell has to be 5 units clear of Mr. Plumley"),
    (first_bell, point(230, 520), "bell has to be 5 units clear of the loose things"),
    (first_bell, point(1000, 250), "bell has to be wholly inside the room"),
  ] {
    tab.point_at(css("#room"), from.x, from.y)
    tab.pointer_down()
    tab.point_at(css("#room"), to.x, to.y)
    expect place_of(tab, ".piece.chosen") == to and tab.count(css(".refused")) == 1
    tab.pointer_up()
    expect_reason(tab, reason)
    expect place_of(tab, ".carriage") == point(370, 70) and bells_of(tab) == [first_bell]
  }

  expect all_saved(tab).is_empty()
}

test "bells are moved, added and removed, between one and six, and it's all remembered" {
  set_time_limit(120s)

  tab = open_editor()
  tab.click("Remove bell")
  expect_reason(tab, "at least one bell")
  drag_in(tab, "#room", point(425, 255), point(411, 255))
  press_at(tab, 406, 288)
  expect_reason(tab, "5 units clear of the other bells")
  press_at(tab, 406, 295)
  expect bells_of(tab) == [point(406, 250), point(406, 295)]

  for _ in 0..5 { tab.click("Add a bell") }
  expect_reason(tab, "more than six bells")
  press_at(tab, 800, 100)
  expect_reason(tab, "more than six bells")
  six = bells_of(tab)
  expect six.size == 6

  press_at(tab, 406, 295)
  tab.click("Remove bell")
  tab.reload()
  helpers.open_puzzle(tab, "Your own")
  expect bells_of(tab) == [six[0]] + six[2..]
}

test "the carriage is dragged by any part of the arm, as far as its usual range" {
  tab = open_editor()
  drag_in(tab, "#room", point(370, 400), point(1150, 100))
  expect place_of(tab, ".carriage") == point(960, 70) and tab.is_disabled("Remove bell")
  tab.click("Done")
  wait(1s)
  expect arm_points(tab)[20] == point(960, 450)
}

test "on a phone, a finger that's near a bell carries it, and an interrupted touch puts it back" {
  tab = open_editor()
  tab.resize(390, 800)
  tab.finger_down(css("#room"), 460.0, 250.0)
  tab.finger_move(css("#room"), 740.0, 150.0)
  tab.finger_down(css("#room"), 100.0, 100.0, finger: 2)
  tab.finger_up(finger: 2)
  tab.finger_up()
  expect bells_of(tab) == [point(700, 150)]

  tab.finger_down(css("#room"), 700.0, 150.0)
  tab.finger_move(css("#room"), 800.0, 200.0)
  expect bells_of(tab) == [point(800, 200)]
  tab.cancel_touch()
  expect bells_of(tab) == [point(700, 150)]
}

test "the keyboard carries a bell across the arm, puts it back, moves the carriage and removes" {
  tab = open_editor()
  tab.focus(css("#bell-0"))
  for _ in 0..10 { tab.press("shift+left") }
  tab.press("down")
  tab.press("enter")
  expect tab.texts(css(".place")) == ["Bell 1 is at (320, 251)."]
  tab.press("up")
  tab.press("escape")
  expect bells_of(tab) == [point(320, 251)]

  // Leaving a piece puts it down.
  for _ in 0..3 { tab.press("shift+right") }
  tab.press("shift+tab")
  expect_reason(tab, "That's been put back.")
  tab.press_in(css("#carriage"), "shift+down")
  tab.press("tab")
  expect place_of(tab, ".carriage") == point(370, 80) and bells_of(tab) == [point(320, 251)]

  tab.press_in("Add a bell", "enter")
  expect tab.is_focused(css("#bell-1"))
  tab.press_in(css("#bell-0"), "delete")
  tab.reload()
  edit_own_puzzle(tab)
  expect place_of(tab, ".carriage") == point(370, 80) and bells_of(tab) == [point(420, 190)]
}

test "a drag that follows the keyboard's move puts that down, and then goes on" {
  tab = open_editor()
  tab.press_in(css("#bell-0"), "shift+right")
  drag_in(tab, "#room", point(370, 70), point(350, 90))
  expect place_of(tab, ".carriage") == point(350, 90) and bells_of(tab) == [point(430, 250)]
}

test "keys do nothing while a bell is pressed, and a press adds a bell only on the bare wall" {
  tab = open_editor()
  tab.point_at(css("#room"), first_bell.x, first_bell.y)
  tab.pointer_down()
  for key in ["right", "delete"] { tab.press(key) }
  tab.pointer_up()
  expect bells_of(tab) == [first_bell] and tab.count(css(".toast")) == 0
  expect all_saved(tab).is_empty()

  // A new bell follows even a slide of under 8 pixels.
  drag_in(tab, "#room", point(700, 150), point(705, 150))
  expect bells_of(tab) == [first_bell, point(705, 150)]

  press_at(tab, 1100, 300)
  expect bells_of(tab).size == 2 and tab.count(css(".toast")) == 0
  expect slider_values(tab) == ["0", "0", "0"]
}

test "a finger that has only chosen a bell keeps it from a second finger, but not from an edit" {
  (tab, other) = (open_editor(), open_editor())
  tab.finger_down(css("#room"), first_bell.x, first_bell.y)
  tab.finger_down(css("#room"), 700.0, 150.0, finger: 2)
  tab.finger_move(css("#room"), 800.0, 150.0, finger: 2)
  tab.finger_up(finger: 2)
  tab.focus(css("#carriage"))
  expect place_of(tab, ".piece.chosen") == first_bell and bells_of(tab) == [first_bell]

  is_edited = each(false, true)
  if is_edited { other.click("Add a bell") }
  tab.finger_move(css("#room"), 700.0, 250.0)
  tab.finger_up()
  expect bells_of(tab)[0] == if is_edited { first_bell } else { point(700, 250) }
}

test "a bell that the keys carry back is no edit, and Done puts down one that's still carried" {
  set_time_limit(120s)

  tab = open_room()
  helpers.open_puzzle(tab, "Your own")
  solve_with(tab, "red", 30)
  tab.click("Edit")
  press_at(tab, first_bell.x, first_bell.y)
  for key in ["right", "left", "enter"] { tab.press(key) }
  tab.click("Done")
  expect bells_of(tab) == [first_bell] and tab.is_enabled("Copy its link")

  tab.click("Edit")
  press_at(tab, first_bell.x, first_bell.y)
  tab.press("right")
  tab.click("Done")
  expect bells_of(tab) == [point(421, 250)] and tab.is_disabled("Copy its link")
}

test "while it's edited, the arm hangs straight and nothing rings, and then it starts afresh" {
  tab = open_room()
  helpers.open_puzzle(tab, "Your own")
  tab.type("Pull the red cord", "30")
  wait(1s)
  expect ringing(tab) == [true]
  tab.click("Edit")
  tab.key_down("a")
  wait(1s)
  tab.key_up("a")
  expect arm_points(tab)[20] == point(370, 450) and ringing(tab) == [false]
  expect tab.is_disabled("Pull the red cord") and tab.is_disabled("Writhe while I thread")

  tab.click(each("Done", "Ding", "Jobs"))
  wait(1s)
  expect handle_heights(tab) == [170.0, 170.0, 170.0] and tab.count(css(".piece")) == 0
  expect tab.attribute(css("progress"), "value") == "0" and tab.is_enabled("Pull the red cord")
}

test "two tabs that edit at once lose nothing that was put down, and never break the rules" {
  (tab, other) = (open_editor(), open_editor())
  tab.press_in("Add a bell", "enter")
  tab.press("shift+right")
  other.press_in(css("#bell-0"), "delete")
  expect bells_of(tab) == [point(420, 190)]

  // This tab doesn't hear that the carriage has gone to where it's about to put its bell.
  moved = (tab.stored(:local, "puzzle") else "").replace("370", "470")
  tab.store(:local, "puzzle", moved, is_heard: false)
  tab.focus(css("#bell-0"))
  for _ in 0..5 { tab.press("shift+right") }
  tab.press("enter")
  expect_reason(tab, "clear of every bell")
  expect tab.stored(:local, "puzzle") == moved
}

test "random use of the editor, beside a shared puzzle of six bells, doesn't break the page" {
  set_time_limit(180s)

  tab = open_room(address: "/?puzzle=6-370x070-420x150-320x200-420x250-320x300-420x350-320x400")
  expect bells_of(tab).size == 6
  tab.set_frame_rate(10)
  edit_own_puzzle(tab)
  tab.run_random_steps(60)
}
