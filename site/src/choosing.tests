// A press that's only meant to choose a piece, or to open the editor, mustn't change the puzzle.
import math { tau }
import random
import test_tabs { BoundingBox, BrowserTab, css, wait }
import ./helpers {
  all_saved, bells_of, edit_own_puzzle, first_bell, first_carriage, layout_at, open_editor,
  open_puzzle, open_room, place_of, solve_with,
}
import ./rules/plane { Point, point }

with test_tabs

type Pointer = finger | mouse

fn solve_and_edit(width: Int, height: Int) -> BrowserTab {
  tab = open_room()
  tab.resize(width, height)
  open_puzzle(tab, "Your own")
  solve_with(tab, "red", 30)
  tab.click("Edit")
  tab
}

// Presses a place in the room, goes through `slides`, which are screen pixels from it, and lets go.
fn press_and_slide(tab: BrowserTab, pointer: Pointer, at: Point, slides: [Point]) {
  room = css("#room")
  path = slides.map(it => at + it * (1200.0 / tab.bounding_box(room).width))
  match pointer {
    :finger => {
      tab.finger_down(room, at.x, at.y)
      for to in path { tab.finger_move(room, to.x, to.y) }
      tab.finger_up()
    }
    :mouse => {
      tab.point_at(room, at.x, at.y)
      tab.pointer_down()
      for to in path { tab.point_at(room, to.x, to.y) }
      tab.pointer_up()
    }
  }
}

test "a tap that slides a little only chooses a piece, and the link can still be copied" {
  set_time_limit(120s)

  (width, pointer, slides) = each((390, Pointer.finger, [1.0, 7.0]), (1280, :mouse, [3.0, 3.0]))
  tab = solve_and_edit(width, 800)
  for (at, piece) in [(first_bell, first_bell), (point(370, 400), first_carriage)] {
    for slide in slides { press_and_slide(tab, pointer, at, [point(slide, 0)]) }
    expect place_of(tab, ".piece.chosen") == piece
  }

  tab.click("Done")
  expect bells_of(tab) == [first_bell] and place_of(tab, ".carriage") == first_carriage
  expect tab.is_enabled("Copy its link")
}

test "a drag can be brought back to end near its start" {
  set_time_limit(120s)

  tab = solve_and_edit(390, 800)
  press_and_slide(tab, each(Pointer.all), first_bell, [point(30, 0), point(3, 0)])
  tab.click("Done")
  expect (bells_of(tab)[0] - point(428, 250)).length() <= 1.0
  expect tab.is_disabled("Copy its link")
}

test "a double tap on Edit changes nothing, wherever on it the finger lands" {
  set_time_limit(120s)

  (width, height) = each((320, 568), (360, 740), (390, 800), (740, 360))
  tab = open_room()
  tab.resize(width, height)
  edit_own_puzzle(tab)
  tab.click("Add a bell")
  bells = bells_of(tab)
  for share in [0.05, 0.5, 0.95] {
    if tab.is_visible("Done") { tab.click("Done") }
    tab.hover("Edit")
    button = tab.bounding_box("Edit")
    for _ in 0..2 {
      page = tab.bounding_box(css("main"))
      at = point(button.x + button.width * share - page.x, button.y + button.height / 2.0 - page.y)
      tab.finger_down(css("main"), at.x, at.y)
      tab.finger_up()
      wait(500ms)
    }

    expect bells.size == 2 and bells_of(tab) == bells
    expect place_of(tab, ".carriage") == first_carriage
  }
}

test "however a press wanders within 8 pixels it only chooses, and just past them it drags" {
  set_time_limit(240s)

  (width, height) = each((320, 800), (740, 360), (1280, 800))
  tab = solve_and_edit(width, height)
  solved = all_saved(tab)
  grips = [
    (first_bell, first_bell),
    (first_carriage, first_carriage),
    (point(370, 330), first_carriage),
  ]
  var dice = random.new(width)
  for pointer in Pointer.all {
    for (at, piece) in grips {
      reaches = [8.0 * dice.float(), 7.9, 7.9, 8.0 * dice.float()]
      press_and_slide(
        tab,
        pointer,
        at,
        reaches.map(it => plane.rotated(point(it, 0), dice.float() * tau)),
      )
      expect place_of(tab, ".piece.chosen") == piece and all_saved(tab) == solved
    }
  }

  // Each of these is a slide of less than 8 pixels along either axis.
  for pointer in Pointer.all {
    from = bells_of(tab)[0]
    press_and_slide(tab, pointer, from, [point(3, -3), point(6, -6)])
    moved = point(6, -6) * (1200.0 / tab.bounding_box(css("#room")).width)
    expect (bells_of(tab)[0] - from - moved).length() <= 1.0
  }
}

// Moves boxes from the window's coordinates to the page's, however far that's scrolled.
fn on_page(tab: BrowserTab, boxes: [BoundingBox]) -> List<BoundingBox> {
  top = tab.bounding_box(css("main")).y
  boxes.map(it => BoundingBox { ..it, y: it.y - top })
}

test "on any screen, nothing that edits the puzzle appears where Edit just was" {
  set_time_limit(240s)

  upright = List.filled_by(26, i => (320 + 29 * i, 800))
  screens = upright + [(568, 320), (667, 375), (740, 360), (932, 430), (820, 1100), (1920, 1080)]
  tab = if each(false, true) { solve_and_edit(1280, 800) } else { open_editor() }
  editors = ".stage, .instructions button:not(.primary)"
  editing = screens.map(it => on_page(tab, layout_at(tab, it, editors)))
  tab.click("Done")
  for i, screen in screens {
    button = on_page(tab, layout_at(tab, screen, ".instructions .primary"))[0]
    expect editing[i].size == 3 and not editing[i].any(it => it.overlaps(button))
  }
}
