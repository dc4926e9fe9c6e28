// A slip of the finger or the mouse mustn't change the person's own puzzle.
import test_tabs { BrowserTab, becomes_true, css, wait }
import ./helpers { bells_of, edit_own_puzzle, is_solved, open_puzzle, open_room, place_of }
import ./rules/plane { Point, point }

with test_tabs

const first_bell = point(420, 250)
const first_carriage = point(370, 70)

type Pointer = finger | mouse

fn solve_and_edit(width: Int, height: Int) -> BrowserTab {
  tab = open_room()
  tab.resize(width, height)
  open_puzzle(tab, "Your own")
  tab.type("Pull the red cord", "30")
  expect becomes_true(4s, () => is_solved(tab))
  tab.click("Edit")
  tab
}

// Presses a place in the room, goes through `slides`, which are screen pixels from it, and lets go.
fn press_and_slide(tab: BrowserTab, pointer: Pointer, at: Point, slides: [Point]) {
  room = css("#room")
  path = slides.map(it => at + it * (1200.0 / tab.bounding_box(room).width))
  match pointer {
    :finger => {
      tab.finger_down(room, at.x, at.y)
      for to in path { tab.finger_move(room, to.x, to.y) }
      tab.finger_up()
    }
    :mouse => {
      tab.point_at(room, at.x, at.y)
      tab.pointer_down()
      for to in path { tab.point_at(room, to.x, to.y) }
      tab.pointer_up()
    }
  }
}

test "a tap that slides a little only chooses a piece, and the link can still be copied" {
  set_time_limit(120s)

  (width, pointer, slides) = each((390, Pointer.finger, [1.0, 7.0]), (1280, :mouse, [3.0, 3.0]))
  tab = solve_and_edit(width, 800)
  for (at, piece) in [(first_bell, first_bell), (point(370, 400), first_carriage)] {
    for slide in slides { press_and_slide(tab, pointer, at, [point(slide, 0)]) }
    expect place_of(tab, ".piece.chosen") == piece
  }

  tab.click("Done")
  expect bells_of(tab) == [first_bell] and place_of(tab, ".carriage") == first_carriage
  expect tab.is_enabled("Copy its link")
}

test "a drag can be brought back to end near its start" {
  set_time_limit(120s)

  tab = solve_and_edit(390, 800)
  press_and_slide(tab, each(Pointer.all), first_bell, [point(30, 0), point(3, 0)])
  tab.click("Done")
  expect (bells_of(tab)[0] - point(428, 250)).length() <= 1.0
  expect tab.is_disabled("Copy its link")
}

test "a double tap on Edit changes nothing, wherever on it the finger lands" {
  set_time_limit(120s)

  (width, height) = each((320, 568), (360, 740), (390, 800), (740, 360))
  tab = open_room()
  tab.resize(width, height)
  edit_own_puzzle(tab)
  tab.click("Add a bell")
  bells = bells_of(tab)
  for share in [0.05, 0.5, 0.95] {
    if tab.is_visible("Done") { tab.click("Done") }
    tab.hover("Edit")
    button = tab.bounding_box("Edit")
    for _ in 0..2 {
      page = tab.bounding_box(css("main"))
      at = point(button.x + button.width * share - page.x, button.y + button.height / 2.0 - page.y)
      tab.finger_down(css("main"), at.x, at.y)
      tab.finger_up()
      wait(500ms)
    }

    expect bells.size == 2 and bells_of(tab) == bells
    expect place_of(tab, ".carriage") == first_carriage
  }
}
