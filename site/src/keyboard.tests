import test_tabs { css, wait }
import ./helpers { handle_heights, open_room, place_of }
import ./rules/plane { point }

with test_tabs

test "one key pulls a cord while it's held, and the key above it pays the cord out" {
  tab = open_room()
  (at, tighten, loosen) = each((0, "a", "q"), (1, "s", "w"), (2, "d", "e"))
  tab.key_down(tighten)
  wait(1s)
  tab.key_up(tighten)
  wait(1s)
  for i, height in handle_heights(tab) {
    expect if i == at { 360.0 < height < 385.0 } else { height == 170.0 }
  }

  tab.key_down(loosen)
  wait(2s)
  expect handle_heights(tab) == [170.0, 170.0, 170.0]
}

test "the arrows move the carriage, except in a slider" {
  tab = open_room()
  tab.key_down("up")
  wait(2s)
  tab.key_up("up")
  expect place_of(tab, ".carriage") == point(370, 70)

  tab.focus("Pull the red cord")
  tab.key_down("down")
  wait(1s)
  expect place_of(tab, ".carriage") == point(370, 70)
}

test "the browser's own shortcuts don't pull a cord" {
  tab = open_room()
  tab.key_down("ctrl")
  tab.key_down("a")
  wait(1s)
  expect handle_heights(tab) == [170.0, 170.0, 170.0]
}

test "no key that the page uses does anything with Ctrl, Alt or Command, in the room or on a cord" {
  modifier = each("ctrl", "alt", "meta")
  tab = open_room()
  for target in [css(".stage"), "Route of the gold cord"] {
    for key in ["a", "s", "d", "down", "end", "up", "left", "right", "enter", "space"] {
      tab.press_in(target, "{modifier}+{key}")
      expect tab.is_disabled("Undo") and tab.is_disabled("Let go")
      expect tab.attribute("Route of the gold cord", "aria-valuenow") == "1"
      wait(100ms)
      expect place_of(tab, ".carriage") == point(370, 200)
    }
  }
}

// While Option is down, a Mac calls the A key "å", so that's the name by which it's let go.
test "a cord doesn't run on when its key is let go with Option down" {
  tab = open_room()
  tab.key_down("a")
  wait(200ms)
  tab.key_down("alt")
  tab.press("å")
  tab.key_up("alt")
  wait(3s)
  expect handle_heights(tab)[0] < 230.0
}

test "whichever modifier hides a key's release, nothing goes on moving" {
  (modifier, key) = (each("alt", "ctrl", "meta"), each("d", "left"))
  tab = open_room()
  tab.key_down(key)
  wait(100ms)
  tab.press(modifier)
  wait(2s)
  expect handle_heights(tab)[2] < 200.0 and place_of(tab, ".carriage").x > 335.0
}

test "a key pulls no slower on a screen that draws 333 frames a second" {
  tab = open_room()
  tab.set_frame_rate(333)
  tab.key_down("s")
  wait(1s)
  expect 360.0 < handle_heights(tab)[1] < 385.0
}

test "held keys do as much in a second at any frame rate" {
  set_time_limit(120s)

  tab = open_room()
  tab.set_frame_rate(each(30, 60, 144, 250))
  for key in ["d", "right"] { tab.key_down(key) }
  wait(1s)
  for key in ["d", "right"] { tab.key_up(key) }
  tab.set_frame_rate(20)
  wait(2s)

  // A press counts as a sixtieth of a second, and the second may gain or lose a frame.
  seconds = 1.0 + 1.0 / 60.0
  expect handle_heights(tab)[2].is_near(170.0 + 202.5 * seconds, 202.5 / 30.0)
  expect place_of(tab, ".carriage").x.is_near(370.0 + 260.0 * seconds, 260.0 / 30.0)
}
