// How the page shows that a thing is passing through what it was put back into.
import random
import test_tabs { BrowserTab, css, wait }
import ./helpers {
  arm_points, degrees_of, drag_in, expect_in_sight, layout_at, move_arm, open_room, place_of,
  put_back, thing_at, topple_lamp,
}
import ./rules/arm { link_radius }
import ./rules/plane { Capsule, point, rotated }
import ./rules/room
import ./rules/ruler
import ./rules/things { Kind }

with test_tabs

const cup_words = "The teacup passes through the arm until they're clear."

fn see_through(tab: BrowserTab) -> List<Kind> {
  Kind.all.filter(kind => tab.count(css(".passing[data-kind={kind.name}]")) > 0)
}

// What's both shown and told to a screen reader.
fn words(tab: BrowserTab) -> Text { tab.texts(css("[role=status] .passage")).join(" ") }

fn lift_cup(tab: BrowserTab, height: F64) {
  move_arm(tab, 900, 70, 4s)
  move_arm(tab, 870, 305, 3s)
  tab.type("Pull the gold cord", "65")
  wait(2s)
  drag_in(tab, "#room", point(870, 305), point(870, height))
  wait(2s)
}

fn is_cup_home(tab: BrowserTab) -> Bool {
  (thing_at(tab, "teacup") - point(820, 522)).length() < 0.5
}

test "a cup that's put back into the hand is see-through and named, until the hand is clear" {
  set_time_limit(120s)

  tab = open_room()
  lift_cup(tab, 275)
  put_back(tab, "teacup")
  wait(10s)
  expect is_cup_home(tab) and see_through(tab) == [:teacup] and words(tab) == cup_words

  // A demonstration has a room of its own.
  tab.click("Show me")
  expect see_through(tab).is_empty() and words(tab) == ""
  tab.click("Stop")
  expect see_through(tab) == [:teacup]

  drag_in(tab, "#room", point(870, 275), point(870, 150))
  wait(2s)
  expect is_cup_home(tab) and see_through(tab).is_empty() and words(tab) == ""
}

test "a cup that's passing through the hand waits with the jobs' room, until that's tidied" {
  set_time_limit(120s)

  tab = open_room()
  lift_cup(tab, 275)
  put_back(tab, "teacup")
  expect see_through(tab) == [:teacup] and words(tab) == cup_words
  tab.click("Puzzles")
  expect see_through(tab).is_empty() and words(tab) == ""
  tab.click("Jobs")
  expect see_through(tab) == [:teacup] and words(tab) == cup_words
  tab.click("Tidy up")
  expect see_through(tab).is_empty() and words(tab) == ""
}

test "a cup that's put back from higher up soon looks solid" {
  set_time_limit(120s)

  tab = open_room()
  lift_cup(tab, 225)
  put_back(tab, "teacup")
  wait(2s)
  expect see_through(tab).is_empty() and words(tab) == ""
}

test "soap in the lampshade makes both see-through, until the moment that the lamp is put back" {
  set_time_limit(120s)

  tab = open_room(address: "/?puzzle=1-370x150-420x330")
  topple_lamp(tab)
  put_back(tab, "soap")
  wait(1s)
  expect see_through(tab) == [:lamp, :soap]
  expect words(tab) == "The soap passes through the lamp until they're clear."
  put_back(tab, "lamp")
  expect see_through(tab).is_empty() and words(tab) == ""
}

test "the words are within the room on any screen, move nothing, and let a drag through" {
  set_time_limit(120s)

  screens = [(320, 568), (390, 800), (740, 360), (568, 320), (820, 1100), (1280, 800)]
  parts = ".stage, #room, .slider input"
  tab = open_room()
  lift_cup(tab, 275)
  silent = screens.map(it => layout_at(tab, it, parts))
  put_back(tab, "teacup")
  for i, screen in screens {
    expect layout_at(tab, screen, parts) == silent[i]
    expect_in_sight(tab, ".passage", 1, screen.0, screen.1)
    box = tab.bounding_box(css(".passage"))
    for frame in silent[i][..2] {
      expect frame.x <= box.x and box.x + box.width <= frame.x + frame.width
      expect frame.y <= box.y and box.y + box.height <= frame.y + frame.height
    }
  }

  (box, picture) = (tab.bounding_box(css(".passage")), tab.bounding_box(css("#room")))
  middle = point(box.x + box.width / 2.0 - picture.x, box.y + box.height / 2.0 - picture.y)
  on_words = middle * (room.width / picture.width)
  drag_in(tab, "#room", on_words, on_words - point(0, 125))
  wait(2s)
  expect place_of(tab, ".carriage").y.is_near(150.0, 1.0) and words(tab) == ""
  expect screens.map(it => layout_at(tab, it, parts)) == silent
}

// A thing's solid shape, where the page has drawn it.
fn drawn(tab: BrowserTab, kind: Kind) -> List<Capsule> {
  (center, angle) = (thing_at(tab, kind.name), degrees_of(tab, kind.name).to_radians())
  kind.outline().map(it => Capsule {
    from: center + rotated(it.from, angle),
    to: center + rotated(it.to, angle),
    radius: it.radius,
  })
}

fn drawn_arm(tab: BrowserTab) -> List<Capsule> {
  joints = arm_points(tab)
  List.filled_by(20, i => Capsule { from: joints[i], to: joints[i + 1], radius: link_radius(i) })
}

// Whatever is drawn deep inside something is see-through. Whatever is see-through or named is at
// least touching, as nearly as the drawing can tell. Returns whether anything is see-through.
fn expect_honest_drawing(tab: BrowserTab) -> Bool {
  (ghosts, said) = (see_through(tab), words(tab))
  names = Kind.all.map(it => Text(it.name)) + ["arm"]
  shapes = Kind.all.map(kind => drawn(tab, kind)) + [drawn_arm(tab)]
  var touching = List<Kind>(), is_named = false
  for i, kind in Kind.all {
    for j, name in names {
      if i == j { continue }
      gaps = shapes[i].flat_map(a => shapes[j].map(b => ruler.clearance(a, b)))
      expect gaps.all(it => it > -6.0) or ghosts.has(kind)
      if gaps.all(it => it > 0.3) { continue }
      touching.push(kind)
      if said == "The {kind.name} passes through the {name} until they're clear." {
        is_named = true
      }
    }
  }

  expect ghosts.all(kind => touching.has(kind))
  expect if ghosts.is_empty() { said == "" } else { is_named }
  not ghosts.is_empty()
}

test "in random play, nothing that looks solid is passed through, and nothing clear is see-through" {
  set_time_limit(180s)

  var dice = random.new(each(1..=3)), sightings = 0
  tab = open_room()
  for round in 0..20 {
    if round >= 6 and sightings > 0 { break }
    for cord in ["red", "gold", "blue"] {
      tab.type("Pull the {cord} cord", "{dice.below(2) * dice.below(70)}")
    }

    move_arm(tab, F64(80 + dice.below(400)), F64(220 + dice.below(85)), 1500ms)
    if expect_honest_drawing(tab) { sightings += 1 }
    for kind in Kind.all {
      if (thing_at(tab, kind.name) - room.home_of(kind)).length() < 11.0 { continue }

      put_back(tab, kind.name)
      if expect_honest_drawing(tab) { sightings += 1 }
    }
  }

  expect sightings > 0
}
