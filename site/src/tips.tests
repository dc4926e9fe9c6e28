// The board's tips, which mustn't get in the way of its springs and guides.
import test_tabs { BrowserTab, css, role, wait }
import ./helpers { open_room }

with test_tabs

fn expect_clear_tip(tab: BrowserTab, words: Str) {
  expect tab.has_text(role(:tooltip), words)
  tip = tab.bounding_box(role(:tooltip))
  expect not tab.bounding_boxes(css(".spring, .guide")).any(it => it.overlaps(tip))
}

test "a spring's tip names it, and the next spring takes its first click" {
  next = each(6, 4)
  tab = open_room()
  expect not tab.is_visible(role(:tooltip))
  tab.hover("Spring 5: plain")
  wait(1s)
  expect_clear_tip(tab, "plain")

  tab.point_at("Spring {next}: plain", 14.0, 12.0)
  tab.pointer_down()
  tab.pointer_up()
  expect tab.is_visible("Spring {next}: soft") and tab.is_visible("Spring 5: plain")
}
