// Ways for page tests to work the room and to read its drawing back.
import test_tabs { BoundingBox, BrowserTab, becomes_true, css, open_tab, wait }
import ./rules/plane { Point, point }

// Twenty frames a second is the fewest at which the room keeps real time.
pub fn open_room(address: Str = "/") -> BrowserTab {
  tab = open_tab(address)
  tab.set_frame_rate(20)
  tab
}

pub fn drag_in(tab: BrowserTab, target: Str, from: Point, to: Point) {
  tab.point_at(css(target), from.x, from.y)
  tab.pointer_down()
  tab.point_at(css(target), to.x, to.y)
  tab.pointer_up()
}

fn numbers(tab: BrowserTab, selector: Str, attribute: Str) -> List<F64> {
  text = tab.attribute(css(selector), attribute) else panic("{selector} has no {attribute}")
  text
    .replace("(", " ")
    .replace(")", " ")
    .replace(",", " ")
    .words()
    .list()
    .filter_map(word => word.to_float())
}

// Where an element's transform puts it.
pub fn place_of(tab: BrowserTab, selector: Str) -> Point {
  [x, y, ..] = numbers(tab, selector, "transform") else panic("{selector} has no place")
  point(x, y)
}

pub fn thing_at(tab: BrowserTab, name: Str) -> Point { place_of(tab, "[data-kind={name}]") }

pub fn degrees_of(tab: BrowserTab, name: Str) -> F64 {
  numbers(tab, "[data-kind={name}]", "transform")[2]
}

pub fn points_of(tab: BrowserTab, selector: Str) -> List<Point> {
  all = numbers(tab, selector, "points")
  List.filled_by(all.size / 2, i => point(all[2 * i], all[2 * i + 1]))
}

// The twenty joints, and then the fingertip.
pub fn arm_points(tab: BrowserTab) -> List<Point> { points_of(tab, ".scratcher .shadow") }

pub fn handle_heights(tab: BrowserTab) -> List<F64> {
  ["red", "gold", "blue"].map(cord => place_of(tab, ".cord-{cord} .handle").y)
}

pub fn slider_values(tab: BrowserTab) -> List<Text> {
  ["red", "gold", "blue"].map(cord => tab.value("Pull the {cord} cord"))
}

pub fn readings(tab: BrowserTab) -> List<Text> { tab.texts(css(".tension")) }

// A cord's route on the board, with a letter for the guide at each joint down to its anchor.
pub fn laced(tab: BrowserTab, cord: Str) -> Text {
  points_of(tab, "#lacing-{cord} .cord")[1..]
    .map(it => if it.x < 24.0 { "l" } else if it.x < 48.0 { "m" } else { "r" })
    .join("")
}

// All three routes, as a link writes them.
pub fn routes_of(tab: BrowserTab) -> Text {
  ["red", "gold", "blue"].map(cord => laced(tab, cord)).join("-")
}

// The routes, and the first spring, which is the only one that the random tests change.
pub fn board_of(tab: BrowserTab) -> Text {
  "{routes_of(tab)} {tab.name_of(css("li:first-child .spring"))}"
}

pub fn choose_pattern(tab: BrowserTab, pattern: Str) {
  tab.click("Patterns")
  tab.click(pattern)
}

// Drags the carriage to a place, and waits for the arm to get there.
pub fn move_arm(tab: BrowserTab, x: F64, y: F64, time: Duration) {
  drag_in(tab, "#room", place_of(tab, ".carriage"), point(x, y))
  wait(time)
}

pub fn grip_lamp(tab: BrowserTab, time_to_reach: Duration = 2s) {
  move_arm(tab, 290, 305, time_to_reach)
  tab.type("Pull the gold cord", "90")
  wait(2s)
}

pub fn lift_lamp(tab: BrowserTab) {
  grip_lamp(tab)
  move_arm(tab, 290, 100, 3s)
}

pub fn topple_lamp(tab: BrowserTab) {
  tab.type("Pull the blue cord", "50")
  wait(4s)
  tab.click("Let go")
  wait(3s)
}

pub fn put_back(tab: BrowserTab, name: Str) {
  tab.click("Put back")
  tab.click("Put back the {name}")
}

pub fn open_puzzle(tab: BrowserTab, title: Str) {
  tab.click("Puzzles")
  tab.click(css("[role=tab]", text: title))
}

pub fn bells_of(tab: BrowserTab) -> List<Point> {
  List.filled_by(tab.count(css(".bell")), i => place_of(tab, ".bell:nth-of-type({i + 1})"))
}

// Whether each bell is drawn with ripples around it.
pub fn ringing(tab: BrowserTab) -> List<Bool> {
  List.filled_by(
    tab.count(css(".bell")),
    i => tab.count(css(".bell:nth-of-type({i + 1}) .ripples")) > 0,
  )
}

pub fn is_solved(tab: BrowserTab) -> Bool { tab.attribute(css("progress"), "value") == "100" }

pub fn solve_with(tab: BrowserTab, cord: Str, percent: Int) {
  tab.type("Pull the {cord} cord", "{percent}")
  expect becomes_true(4s, () => is_solved(tab))
}

pub fn tallies(tab: BrowserTab) -> List<Text> { tab.texts(css(".rooms small")) }

pub const nothing_earned: List<Text> = ["0 of 6 done", "0 of 5 solved"]

pub fn all_saved(tab: BrowserTab) -> List<(Text, Text?)> {
  tab.stored_keys(:local).map(key => (key, tab.stored(:local, key)))
}

pub fn press_at(tab: BrowserTab, x: F64, y: F64) { drag_in(tab, "#room", point(x, y), point(x, y)) }

// A person's own puzzle begins with these.
pub const first_bell = point(420, 250)
pub const first_carriage = point(370, 70)

pub fn edit_own_puzzle(tab: BrowserTab) {
  open_puzzle(tab, "Your own")
  tab.click("Edit")
}

pub fn open_editor() -> BrowserTab {
  tab = open_room()
  edit_own_puzzle(tab)
  tab
}

// Where the matches are in a window of this width and height, which the page has to fit.
pub fn layout_at(tab: BrowserTab, screen: (Int, Int), selector: Str) -> List<BoundingBox> {
  tab.resize(screen.0, screen.1)
  for part in ["html", ".instructions", ".buttons"] {
    expect not tab.overflows_horizontally(css(part))
  }

  tab.bounding_boxes(css(selector))
}

pub fn expect_in_sight(tab: BrowserTab, selector: Str, count: Int, width: Int, height: Int) {
  boxes = tab.bounding_boxes(css(selector))
  expect boxes.size == count
  for box in boxes {
    expect 0.0 <= box.x and box.x + box.width <= F64(width)
    expect 0.0 <= box.y and box.y + box.height <= F64(height)
  }
}
