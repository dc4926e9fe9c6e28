import test_tabs { wait }
import ./helpers { handle_heights, open_room, place_of }

with test_tabs

test "one key pulls a cord while it's held, and the key above it pays the cord out" {
  tab = open_room()
  (at, tighten, loosen) = each((0, "a", "q"), (1, "s", "w"), (2, "d", "e"))
  tab.key_down(tighten)
  wait(1s)
  tab.key_up(tighten)
  wait(1s)
  for i, height in handle_heights(tab) {
    expect if i == at { 360.0 < height < 385.0 } else { height == 170.0 }
  }

  tab.key_down(loosen)
  wait(2s)
  expect handle_heights(tab) == [170.0, 170.0, 170.0]
}

test "the arrows move the carriage, except in a slider" {
  tab = open_room()
  tab.key_down("up")
  wait(2s)
  tab.key_up("up")
  expect place_of(tab, ".carriage") == point(370, 70)

  tab.focus("Pull the red cord")
  tab.key_down("down")
  wait(1s)
  expect place_of(tab, ".carriage") == point(370, 70)
}

test "the browser's own shortcuts don't pull a cord" {
  tab = open_room()
  tab.key_down("ctrl")
  tab.key_down("a")
  wait(1s)
  expect handle_heights(tab) == [170.0, 170.0, 170.0]
}
