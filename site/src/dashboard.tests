import test_tabs { css, wait }
import ./helpers { arm_points, handle_heights, open_room, place_of }
import ./rules/plane { point }

with test_tabs

test "a slider pulls its own cord, and shows how taut that is" {
  tab = open_room()
  expect tab.texts(css(".tension")) == ["slack", "slack", "slack"]
  tab.key_down("up")
  wait(1s)
  tab.key_up("up")
  tab.type("Pull the gold cord", "40")
  wait(3s)
  expect handle_heights(tab) == [170.0, 350.0, 170.0]

  // 2.64 radians of cord are shared by ten springs whose slackness adds up to 2.2e-5, and by the
  // cord's own 8.3e-7. That's a tension of 115,600, which is 7.7% of the most.
  expect tab.texts(css(".tension")) == ["slack", "8% taut", "slack"]
}

test "Let go releases every cord, and the arm springs straight" {
  tab = open_room()
  expect tab.is_disabled("Let go")
  tab.type("Pull the red cord", "10")
  tab.type("Pull the blue cord", "10")
  wait(1s)
  expect arm_points(tab)[20] != point(370, 580)
  tab.click("Let go")
  wait(4s)
  expect arm_points(tab)[20] == point(370, 580)
  expect tab.value("Pull the red cord") == "0" and tab.is_disabled("Let go")
}

test "Tidy up puts back what was knocked over" {
  tab = open_room()
  tab.key_down("right")
  wait(3s)
  tab.key_up("right")
  expect place_of(tab, "[data-kind=hat]").y > 450.0
  tab.click("Tidy up")
  wait(1s)
  expect place_of(tab, "[data-kind=hat]") == point(561, 360)
  expect place_of(tab, ".carriage") == point(370, 200)
}
