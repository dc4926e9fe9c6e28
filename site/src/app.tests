import test_tabs { css, open_tab }

with test_tabs

test "the room opens with the arm hanging straight, and each thing in its place" {
  tab = open_tab("/")
  expect tab.attribute(css(".carriage"), "transform") == "translate(370.0,200.0)"
  expect tab.attribute(css("[data-kind=teacup]"), "transform")
    == "translate(820.0 522.0) rotate(0.0)"
  expect tab.count(css(".thing")) == 4
}

test "the page fits a phone" {
  tab = open_tab("/")
  tab.resize(each(360, 390, 820), 800)
  expect not tab.overflows_horizontally(css("html"))
  expect not tab.overflows_horizontally(css(".sheet"))
}

test "on a laptop, the room, the sliders and the whole board are in sight at once" {
  tab = open_tab("/")
  for part in [".dashboard", "section.board"] {
    box = tab.bounding_box(css(part))
    expect box.y + box.height <= 800.0
  }
}

test "random use doesn't break the page" {
  set_time_limit(180s)

  tab = open_tab("/")
  tab.set_frame_rate(10)
  tab.run_random_steps(60)
}

test "on a phone the room stays in sight of the board, and never fills the screen" {
  tab = open_tab("/")
  tab.resize(390, 800)
  tab.click("Spring 20: plain")
  expect tab.bounding_box(css(".stage")).y >= 0.0
  tab.resize(740, 360)
  expect tab.bounding_box(css(".stage")).height < 330.0
}
