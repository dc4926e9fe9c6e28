import test_tabs { css, open_tab }

with test_tabs

test "the room opens with the arm hanging straight, and each thing in its place" {
  tab = open_tab("/")
  expect tab.attribute(css(".carriage"), "transform") == "translate(370.0,200.0)"
  expect tab.attribute(css("[data-kind=teacup]"), "transform")
    == "translate(820.0 522.0) rotate(0.0)"
  expect tab.count(css(".thing")) == 4
}
