// Nothing that a person threads should be lost.
import random
import test_tabs { BrowserTab, css, open_tab }
import ./helpers { board_of, laced }
import ./rules/rig { Cord }

with test_tabs

test "a change in one tab doesn't wipe out what was threaded in another" {
  (first, second) = (open_tab("/"), open_tab("/"))
  first.click("Flip the red cord")
  second.click("Flip the blue cord")
  first.reload()
  expect laced(first, "red") == "l".repeat(20) and laced(first, "blue") == "r".repeat(10)
}

test "your own threading can be had back after you've tinkered with a friend's link" {
  tab = open_tab("/")
  tab.click("Flip the red cord")
  tab.visit("/?rig=ll-m-r")
  tab.click("Flip the red cord")
  tab.visit("/")
  expect laced(tab, "red") == "rr" and tab.is_enabled("Undo")
  tab.click("Undo")
  expect laced(tab, "red") == "ll"
  tab.click("Undo")
  expect laced(tab, "red") == "l".repeat(20)
}

test "the guides below a raised knot last through a reload" {
  tab = open_tab("/")
  tab.press_in("Route of the gold cord", "enter")
  tab.reload()
  expect laced(tab, "gold") == "m"
  for key in ["end", "enter"] { tab.press_in("Route of the gold cord", key) }
  expect laced(tab, "gold") == "m".repeat(10) + "l".repeat(10)
}

test "a link that's only looked at changes nothing, and Undo leaves it for your own threading" {
  (own, visitor) = (open_tab("/"), open_tab("/?rig=ll-m-r"))
  own.click("Flip the red cord")
  expect laced(visitor, "red") == "ll" and laced(open_tab("/"), "red") == "l".repeat(20)
  visitor.click("Undo")
  expect laced(visitor, "red") == "l".repeat(20) and laced(own, "red") == "l".repeat(20)
}

test "a threading that an earlier version of the page saved is still there" {
  tab = test_tabs.open_blank_tab()
  tab.store(:local, "rig", "ll-m-r")
  tab.visit("/")
  expect laced(tab, "red") == "ll" and tab.is_disabled("Undo")
  tab.click("Flip the red cord")
  tab.reload()
  expect laced(tab, "red") == "rr"
  tab.click("Undo")
  expect laced(tab, "red") == "ll" and tab.is_disabled("Undo")
}

test "a browser that won't save says so, and a reload still keeps a link's threading" {
  tab = open_tab("/?rig=ll-m-r")
  tab.set_storage_full(true)
  tab.click("Flip the red cord")
  expect tab.is_visible("Your changes couldn't be saved on this device.")
  tab.reload()
  expect laced(tab, "red") == "rr"
}

test "Undo works in a browser that won't save, and saving picks up again when it can" {
  tab = open_tab("/")
  tab.set_storage_full(true)
  for _ in 0..3 { tab.click(css("li:first-child .spring")) }
  tab.press_in("Route of the gold cord", "enter")
  for key in ["end", "enter"] { tab.press_in("Route of the gold cord", key) }
  expect laced(tab, "gold") == "m".repeat(10) + "l".repeat(10)
  for _ in 0..3 { tab.click("Undo") }
  expect tab.is_visible("Spring 1: stiff") and laced(tab, "gold").size == 20

  tab.set_storage_full(false)
  tab.click("Flip the red cord")
  tab.visit("/")
  expect tab.is_visible("Spring 1: stiff") and laced(tab, "red") == "l".repeat(20)
}

type Edit = flip(Cord) | raise_knot(Cord) | lower_knot(Cord) | swap_spring

// A page takes a while to load, so these tests draw a few long runs instead of many short ones.
fn random_edits(seed: Int, count: Int) -> List<Edit> {
  var dice = random.new(seed)
  List.filled_by(count, _ => {
    cord = Cord.all[dice.below(3)]
    [Edit.flip(cord), :raise_knot(cord), :lower_knot(cord), :swap_spring][dice.below(4)]
  })
}

fn make(tab: BrowserTab, change: Edit) {
  match change {
    :flip(cord) => tab.click("Flip the {cord.name} cord")
    :raise_knot(cord) => anchor_at(tab, cord, "home")
    :lower_knot(cord) => anchor_at(tab, cord, "end")
    :swap_spring => tab.click(css("li:first-child .spring"))
  }
}

fn anchor_at(tab: BrowserTab, cord: Cord, end: Str) {
  for key in [end, "enter"] { tab.press_in("Route of the {cord.name} cord", key) }
}

test "reloading makes no difference to what a person threads" {
  set_time_limit(120s)

  (steady, reloaded) = (open_tab("/", browser: "steady"), open_tab("/", browser: "reloaded"))
  for change in random_edits(each(0..3), 14) {
    make(steady, change)
    make(reloaded, change)
    reloaded.reload()
    expect board_of(reloaded) == board_of(steady)
  }
}

test "all that was threaded, in any tab or from any link, is there on the next visit" {
  set_time_limit(120s)

  seed = each(0..4)
  tabs = [open_tab("/"), open_tab("/")]
  var dice = random.new(seed + 100), made = List<Text>()
  for change in random_edits(seed, 14) {
    if dice.below(2) == 0 {
      tabs[dice.below(2)].visit(["/", "/?rig=ll-mr-r"][dice.below(2)])
    }

    tab = tabs[dice.below(2)]
    before = board_of(tab)
    make(tab, change)
    if board_of(tab) != before { made.push(board_of(tab)) }
  }

  for tab in tabs { tab.close() }

  // The latest is on the board, and Undo passes through the others, newest first.
  later = open_tab("/")
  expect made.last() == board_of(later)
  for threading in reverse made {
    while board_of(later) != threading {
      expect later.is_enabled("Undo")
      later.click("Undo")
    }
  }
}

test "whether or not the browser is saving, a reload shows what was on the board" {
  set_time_limit(120s)

  (seed, address) = each((0, "/"), (1, "/?rig=ll-mr-r"))
  tab = open_tab(address)
  var dice = random.new(seed + 100)
  for change in random_edits(seed, 12) {
    tab.set_storage_full(dice.below(3) > 0)
    make(tab, change)
    if dice.below(4) == 0 and tab.is_enabled("Undo") { tab.click("Undo") }
    before = board_of(tab)
    tab.reload()
    expect board_of(tab) == before
  }
}
