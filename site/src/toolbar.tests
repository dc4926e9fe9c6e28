import test_tabs
import ./helpers { choose_pattern, laced, open_room }

with test_tabs

test "a pattern rethreads all three cords, lasts through a reload and can be undone" {
  tab = open_room()
  choose_pattern(tab, "Three elbows")
  tab.reload()
  expect [laced(tab, "red"), laced(tab, "gold"), laced(tab, "blue")]
    == ["rrrr", "mmmmmmmllll", "mmmmmmmmmmmmmrrrr"]
  choose_pattern(tab, "A random tangle")
  expect laced(tab, "red").size > 12
  tab.click("Undo")
  expect laced(tab, "red") == "rrrr"
}

test "choosing the pattern that's already there leaves nothing to undo" {
  tab = open_room()
  choose_pattern(tab, "Standard")
  expect tab.is_disabled("Undo")
}

test "a copied link opens the same threading and springs" {
  tab = open_room()
  choose_pattern(tab, "Three elbows")
  tab.click("Spring 1: plain")
  tab.click("Copy a link")
  (_, query) = (tab.copied() else "").cut('?')
  expect query == "rig=rrrr-mmmmmmmllll-mmmmmmmmmmmmmrrrr-sooooooooooooooooooo"

  friend = test_tabs.open_tab("/?{query else ""}", browser: "friend")
  expect laced(friend, "gold") == "mmmmmmmllll" and friend.is_visible("Spring 1: soft")
}

test "a change to a linked threading outlasts a reload" {
  tab = open_room(address: "/?rig=ll-m-r")
  tab.click("Flip the red cord")
  tab.reload()
  expect laced(tab, "red") == "rr"
}

test "a damaged link opens the standard threading" {
  expect laced(open_room(address: "/?rig=ll-zz"), "blue") == "llllllllll"
}

test "typing a pattern's name in the menu doesn't pull a cord" {
  tab = open_room()
  tab.click("Patterns")
  for _ in 0..3 { tab.press("s") }
  expect tab.value("Pull the gold cord") == "0"
  tab.press("escape")
  tab.press("s")
  tab.press("s")
  expect tab.value("Pull the gold cord") == "1"
}
