// A link either opens the sender's threading, or says that it couldn't.
import test_tabs { BrowserTab, css, open_tab, wait }
import ./helpers { choose, open_room, routes_of }
import ./rules/patterns { Pattern }

with test_tabs

const notice = "That link is damaged, so this is your own threading."

test "a damaged link shows your own threading, and says so until that changes" {
  set_time_limit(120s)

  tab = open_tab("/")
  for pattern in ["Serpent", "Swan neck"] { choose(tab, pattern) }
  tab.click("Undo")
  tab.visit("/?rig=rrrr-llxl-mm")
  tab.set_frame_rate(1)
  expect routes_of(tab) == Pattern.serpent.notes and tab.is_visible(notice)
  wait(1m)
  choose(tab, "Serpent")
  expect tab.is_visible(notice)
  tab.click("Undo")
  expect routes_of(tab) == Pattern.standard.notes and not tab.is_visible(notice)
}

test "an empty or cut-off link is damaged, but not one that still spells a threading" {
  (address, is_damaged) = each(
    ("/?rig=", true),
    ("/?rig", true),
    ("/?rig=rrrr-ll", true),
    ("/?rig=rrrr-ll-%ff%", true),
    ("/?rig=rrrr-ll-m", false),
    ("/?from=a-friend", false),
    ("/", false),
  )

  tab = open_tab(address)
  expect tab.is_visible(notice) == is_damaged
  expect tab.stored_keys(:local).is_empty()
}
