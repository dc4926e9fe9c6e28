// Nothing that a person threads should be lost.
import test_tabs { BrowserTab, css, open_tab }
import ./helpers { laced }
import ./rules/rig { Cord }

with test_tabs

test "a change in one tab doesn't wipe out what was threaded in another" {
  (first, second) = (open_tab("/"), open_tab("/"))
  first.click("Flip the red cord")
  second.click("Flip the blue cord")
  first.reload()
  expect laced(first, "red") == "l".repeat(20) and laced(first, "blue") == "r".repeat(10)
}

test "your own threading can be had back after you've tinkered with a friend's link" {
  tab = open_tab("/")
  tab.click("Flip the red cord")
  tab.visit("/?rig=ll-m-r")
  tab.click("Flip the red cord")
  tab.visit("/")
  expect laced(tab, "red") == "rr" and tab.is_enabled("Undo")
  tab.click("Undo")
  expect laced(tab, "red") == "ll"
  tab.click("Undo")
  expect laced(tab, "red") == "l".repeat(20)
}

test "the guides below a raised knot last through a reload" {
  tab = open_tab("/")
  tab.press_in("Route of the gold cord", "enter")
  tab.reload()
  expect laced(tab, "gold") == "m"
  for key in ["end", "enter"] { tab.press_in("Route of the gold cord", key) }
  expect laced(tab, "gold") == "m".repeat(10) + "l".repeat(10)
}

type Edit = flip(Cord) | raise_knot(Cord) | lower_knot(Cord) | swap_spring
type Edits = List<Edit> where it.size <= 6

fn make(tab: BrowserTab, change: Edit) {
  match change {
    :flip(cord) => tab.click("Flip the {cord.name} cord")
    :raise_knot(cord) => anchor_at(tab, cord, "home")
    :lower_knot(cord) => anchor_at(tab, cord, "end")
    :swap_spring => tab.click(css("li:first-child .spring"))
  }
}

fn anchor_at(tab: BrowserTab, cord: Cord, end: Str) {
  for key in [end, "enter"] { tab.press_in("Route of the {cord.name} cord", key) }
}

// All that an Edit can change on the board.
fn board_of(tab: BrowserTab) -> Text {
  Cord.all.map(cord => laced(tab, cord.name)).join(" ")
    + " {tab.name_of(css("li:first-child .spring"))}"
}

test "reloading makes no difference to what a person threads" (edits: Edits) {
  (steady, reloaded) = (open_tab("/", browser: "steady"), open_tab("/", browser: "reloaded"))
  for change in edits {
    make(steady, change)
    make(reloaded, change)
    reloaded.reload()
    expect board_of(reloaded) == board_of(steady)
  }
}

type Tab = first | second
type Step = change(Tab, Edit) | follow_link(Tab) | come_back(Tab)
type Steps = List<Step> where it.size <= 8

test "all that was threaded, in any tab or from any link, is there on the next visit" (
  steps: Steps,
) {
  tabs = [open_tab("/"), open_tab("/")]
  var made = List<Text>()
  for step in steps {
    match step {
      :change(which, change) => {
        tab = tabs[Int(which)]
        before = board_of(tab)
        make(tab, change)
        if board_of(tab) != before { made.push(board_of(tab)) }
      }
      :follow_link(which) => tabs[Int(which)].visit("/?rig=ll-mr-r")
      :come_back(which) => tabs[Int(which)].visit("/")
    }
  }

  for tab in tabs { tab.close() }

  // The latest is on the board, and Undo passes through the others, newest first.
  later = open_tab("/")
  if made.last() is some(latest) { expect board_of(later) == latest }
  for threading in reverse made {
    while board_of(later) != threading {
      expect later.is_enabled("Undo")
      later.click("Undo")
    }
  }
}
