import test_tabs { BoundingBox, BrowserTab, css, open_tab }
import ./helpers { expect_in_sight, layout_at }
import ./rules/plane { Capsule, Point, point }
import ./rules/room
import ./rules/things { Kind, Thing }

with test_tabs

test "the room opens with the arm hanging straight, and each thing in its place" {
  tab = open_tab("/")
  expect tab.attribute(css(".carriage"), "transform") == "translate(370.0,200.0)"
  expect tab.attribute(css("[data-kind=teacup]"), "transform")
    == "translate(820.0 522.0) rotate(0.0)"
  expect tab.count(css(".thing")) == 4
}

test "the page fits a phone" {
  tab = open_tab("/")
  tab.resize(each(360, 390, 820), 800)
  expect not tab.overflows_horizontally(css("html"))
  expect not tab.overflows_horizontally(css(".sheet"))
}

test "on a laptop, the room, the sliders and the whole board are in sight at once" {
  tab = open_tab("/")
  for part in [".dashboard", "section.board"] {
    box = tab.bounding_box(css(part))
    expect box.y + box.height <= 800.0
  }
}

test "random use doesn't break the page" {
  set_time_limit(180s)

  tab = open_tab("/")
  tab.set_frame_rate(10)
  tab.run_random_steps(60)
}

test "on a phone the room stays in sight of the board, and never fills the screen" {
  tab = open_tab("/")
  tab.resize(390, 800)
  tab.click("Spring 20: plain")
  expect tab.bounding_box(css(".stage")).y >= 0.0
  tab.resize(740, 360)
  expect tab.bounding_box(css(".stage")).height < 330.0
}

fn open_at(width: Int, height: Int, address: Str) -> BrowserTab {
  tab = open_tab(address)
  tab.resize(width, height)
  expect not tab.overflows_horizontally(css("html"))
    and not tab.overflows_horizontally(css(".stage"))
  expect_in_sight(tab, ".stage, #room", 2, width, height)
  expect_in_sight(tab, ".slider input", 3, width, height)
  tab
}

test "on a tall tablet, the whole room and all twenty joints are in sight, with short gauges" {
  (width, height) = each((820, 1100), (912, 1024))
  tab = open_at(width, height, each("/", "/?puzzle=1-370x070-420x250"))
  expect_in_sight(tab, ".board li", 20, width, height)
  expect_in_sight(tab, ".board [role=slider]", 3, width, height)
  expect tab.bounding_boxes(css(".gauge")).all(it => it.width < 80.0)
}

test "on a phone that's on its side, the whole room and the sliders are in sight" {
  (width, height) = each((740, 360), (568, 320), (932, 430))
  tab = open_at(width, height, each("/", "/?puzzle=1-370x070-420x250"))

  // The room that stays beside the card mustn't go on to cover the board.
  tab.focus("Spring 1: plain")
  expect not tab.bounding_box(css(".stage")).overlaps(tab.bounding_box(css("section.board")))
}

fn is_below(box: BoundingBox, other: BoundingBox) -> Bool { box.y >= other.y + other.height }

fn is_beside(box: BoundingBox, other: BoundingBox) -> Bool {
  box.x >= other.x + other.width and not is_below(box, other) and not is_below(other, box)
}

test "only a phone cuts off the handles, and only a sideways phone has the sliders beside the room" {
  (screen, shows_handles, is_sideways) = each(
    ((768, 800), false, false),
    ((769, 800), true, false),
    ((543, 320), false, false),
    ((544, 320), true, true),
  )

  tab = open_tab("/")
  [stage, sliders] = layout_at(tab, screen, ".stage, .dashboard") else panic("a part is missing")
  handles = tab.bounding_boxes(css(".handle"))
  edge = stage.x + stage.width
  expect handles.size == 3
  expect handles.all(it => if shows_handles { it.x + it.width <= edge } else { it.x >= edge })
  expect if is_sideways { is_beside(sliders, stage) } else { is_below(sliders, stage) }
}

test "the board is beside the sliders on a tall tablet, and beside the room on a wide screen" {
  tab = open_tab("/")
  board = css("section.board")
  for screen in [(820, 1023), (928, 800)] {
    sliders = layout_at(tab, screen, ".dashboard")[0]
    expect is_below(tab.bounding_box(board), sliders)
  }

  for (screen, part) in [((820, 1024), ".dashboard"), ((929, 800), ".stage")] {
    neighbor = layout_at(tab, screen, part)[0]
    expect is_beside(tab.bounding_box(board), neighbor)
  }
}

fn at_home(kind: Kind) -> List<Capsule> { Thing(kind, room.home_of(kind)).shape() }

// Otherwise the arm would seem to hold a thing without touching it, or to sink into him.
test "the things and the man are drawn as large as they are solid" {
  tab = open_tab("/")
  stage = tab.bounding_box(css("#room"))
  parts: List<(List<Text>, List<Capsule>)> = [
    (["[data-kind=teacup]"], at_home(:teacup)),
    ([".soap"], at_home(:soap)),
    (["[data-kind=hat]"], at_home(:hat)),
    ([".shade", ".jar", ".brass + .brass"], at_home(:lamp)),  // This leaves out its glow.
    ([".man"], room.man),
  ]

  for (drawings, solids) in parts {
    var corners = List<Point>()
    for drawing in drawings {
      box = tab.bounding_box(css(drawing))
      corner = point(box.x - stage.x, box.y - stage.y)
      corners.extend([corner, corner + point(box.width, box.height)])
    }

    for way in [point(1, 0), point(-1, 0), point(0, 1), point(0, -1)] {
      drawn = corners.map(it => it.dot(way) * room.width / stage.width).max() else 0.0
      solid = solids.map(it => max(it.from.dot(way), it.to.dot(way)) + it.radius).max() else 0.0
      expect drawn.is_near(solid, 4.0)
    }
  }
}
