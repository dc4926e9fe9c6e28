// Nothing that a person threads should be lost.
import test_tabs { open_tab }
import ./helpers { laced }

with test_tabs

test "a change in one tab doesn't wipe out what was threaded in another" {
  (first, second) = (open_tab("/"), open_tab("/"))
  first.click("Flip the red cord")
  second.click("Flip the blue cord")
  first.reload()
  expect laced(first, "red") == "l".repeat(20) and laced(first, "blue") == "r".repeat(10)
}

test "your own threading can be had back after you've tinkered with a friend's link" {
  tab = open_tab("/")
  tab.click("Flip the red cord")
  tab.visit("/?rig=ll-m-r")
  tab.click("Flip the red cord")
  tab.visit("/")
  expect laced(tab, "red") == "rr" and tab.is_enabled("Undo")
  tab.click("Undo")
  expect laced(tab, "red") == "ll"
  tab.click("Undo")
  expect laced(tab, "red") == "l".repeat(20)
}

test "the guides below a raised knot last through a reload" {
  tab = open_tab("/")
  tab.press_in("Route of the gold cord", "enter")
  tab.reload()
  expect laced(tab, "gold") == "m"
  for key in ["end", "enter"] { tab.press_in("Route of the gold cord", key) }
  expect laced(tab, "gold") == "m".repeat(10) + "l".repeat(10)
}
