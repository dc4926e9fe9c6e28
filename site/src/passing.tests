// How the page shows that a thing is passing through what it was put back into.
import test_tabs { BrowserTab, css, wait }
import ./helpers { drag_in, expect_in_sight, move_arm, open_room, place_of, put_back, topple_lamp }
import ./rules/plane { point }
import ./rules/things { Kind }

with test_tabs

const cup_words = "The teacup passes through the arm until they're clear."

fn see_through(tab: BrowserTab) -> List<Kind> {
  Kind.all.filter(kind => tab.count(css(".passing[data-kind={kind.name}]")) > 0)
}

// What's both shown and told to a screen reader.
fn words(tab: BrowserTab) -> Text { tab.texts(css("[role=status] .passage")).join(" ") }

fn lift_cup(tab: BrowserTab, height: F64) {
  move_arm(tab, 900, 70, 4s)
  move_arm(tab, 870, 305, 3s)
  tab.type("Pull the gold cord", "65")
  wait(2s)
  drag_in(tab, "#room", point(870, 305), point(870, height))
  wait(2s)
}

fn is_cup_home(tab: BrowserTab) -> Bool {
  (place_of(tab, "[data-kind=teacup]") - point(820, 522)).length() < 0.5
}

test "a cup that's put back into the hand is see-through and named, until the hand is clear" {
  set_time_limit(120s)

  tab = open_room()
  lift_cup(tab, 275)
  put_back(tab, "teacup")
  wait(10s)
  expect is_cup_home(tab) and see_through(tab) == [:teacup] and words(tab) == cup_words

  // A demonstration has a room of its own.
  tab.click("Show me")
  expect see_through(tab).is_empty() and words(tab) == ""
  tab.click("Stop")
  expect see_through(tab) == [:teacup]

  drag_in(tab, "#room", point(870, 275), point(870, 150))
  wait(2s)
  expect is_cup_home(tab) and see_through(tab).is_empty() and words(tab) == ""
}

test "a cup that's put back from higher up soon looks solid" {
  set_time_limit(120s)

  tab = open_room()
  lift_cup(tab, 225)
  put_back(tab, "teacup")
  wait(2s)
  expect see_through(tab).is_empty() and words(tab) == ""
}

test "soap in the lampshade makes both see-through, until the moment that the lamp is put back" {
  set_time_limit(120s)

  tab = open_room(address: "/?puzzle=1-370x150-420x330")
  topple_lamp(tab)
  put_back(tab, "soap")
  wait(1s)
  expect see_through(tab) == [:lamp, :soap]
  expect words(tab) == "The soap passes through the lamp until they're clear."
  put_back(tab, "lamp")
  expect see_through(tab).is_empty() and words(tab) == ""
}

fn layout_at(tab: BrowserTab, screen: (Int, Int)) -> List<test_tabs.BoundingBox> {
  tab.resize(screen.0, screen.1)
  tab.bounding_boxes(css(".stage, #room, .slider input"))
}

test "the words are within the room on any screen, move nothing, and let a drag through" {
  set_time_limit(120s)

  screens = [(320, 568), (390, 800), (740, 360), (568, 320), (820, 1100), (1280, 800)]
  tab = open_room()
  lift_cup(tab, 275)
  silent = screens.map(it => layout_at(tab, it))
  put_back(tab, "teacup")
  for i, screen in screens {
    expect layout_at(tab, screen) == silent[i]
    expect_in_sight(tab, ".passage", 1, screen.0, screen.1)
    box = tab.bounding_box(css(".passage"))
    for frame in silent[i][..2] {
      expect frame.x <= box.x and box.x + box.width <= frame.x + frame.width
      expect frame.y <= box.y and box.y + box.height <= frame.y + frame.height
    }
  }

  (box, room) = (tab.bounding_box(css(".passage")), tab.bounding_box(css("#room")))
  middle = point(box.x + box.width / 2.0 - room.x, box.y + box.height / 2.0 - room.y)
  on_words = middle * (1200.0 / room.width)
  drag_in(tab, "#room", on_words, on_words - point(0, 125))
  wait(2s)
  expect place_of(tab, ".carriage").y.is_near(150.0, 1.0) and words(tab) == ""
  expect screens.map(it => layout_at(tab, it)) == silent
}
