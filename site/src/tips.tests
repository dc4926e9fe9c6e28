// The board's tips, which mustn't get in the way of its springs and guides.
import test_tabs { BrowserTab, css, role, wait }
import ./helpers { open_room }

with test_tabs

fn expect_clear_tip(tab: BrowserTab, words: Str) {
  expect tab.has_text(role(:tooltip), words)
  tip = tab.bounding_box(role(:tooltip))
  expect not tab.bounding_boxes(css(".spring, .guide")).any(it => it.overlaps(tip))
}

test "a spring's tip names it, and the next spring takes its first click" {
  next = each(6, 4)
  tab = open_room()
  expect not tab.is_visible(role(:tooltip))
  tab.hover("Spring 5: plain")
  wait(1s)
  expect_clear_tip(tab, "plain")

  tab.point_at("Spring {next}: plain", 14.0, 12.0)
  tab.pointer_down()
  tab.pointer_up()
  expect tab.is_visible("Spring {next}: soft") and tab.is_visible("Spring 5: plain")
}

const tips: List<(Text, Text)> = [
  ("Redo", "Redo"),
  ("Undo", "Undo"),
  ("Copy a link", "Copy a link to this threading"),
  ("Flip the red cord", "Swap left and right"),
  ("Flip the gold cord", "Swap left and right"),
  ("Flip the blue cord", "Swap left and right"),
  ("Spring 1: pinned", "pinned"),
  ("Spring 2: soft", "soft"),
  ("Spring 10: stiff", "stiff"),
  ("Spring 20: plain", "plain"),
]

test "on any screen, no tip on the board hides a spring or a guide, or is cut off" {
  set_time_limit(120s)

  (width, height) = each((1280, 800), (320, 800), (390, 800), (740, 360), (820, 1100))
  tab = open_room(address: "/?rig=rrrr-m-m-psooooooohoooooooooo")
  tab.resize(width, height)
  for step in ["Flip the red cord", "Flip the red cord", "Undo"] { tab.click(step) }
  for (target, words) in tips {
    tab.hover(target)
    wait(400ms)
    expect_clear_tip(tab, words)
    helpers.expect_in_sight(tab, "[role=tooltip]", 1, width, height)
    expect not tab.overflows_horizontally(css("html"))
  }
}

test "a tip doesn't drop onto the guides when there's no room for it above" {
  tab = open_room()
  tab.resize(1280, 500)
  tab.scroll_by(css("h1"), 0.0, tab.bounding_box("Flip the gold cord").y - each(2.0, -12.0))
  wait(1s)
  tab.point_at("Flip the gold cord", 36.0, 22.0)
  wait(400ms)
  expect tab.bounding_box("Flip the gold cord").y < 3.0
  expect_clear_tip(tab, "Swap left and right")
}

test "the keyboard's focus brings a spring's tip too" {
  tab = open_room()
  tab.focus("Spring 5: plain")
  tab.press("tab")
  wait(400ms)
  expect_clear_tip(tab, "plain")
}
