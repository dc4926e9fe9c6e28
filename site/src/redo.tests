// One Undo too many loses nothing.
import json
import random
import test_tabs { BrowserTab, css, open_tab }
import ./helpers { board_of, choose_pattern, drag_in, laced, open_room, routes_of }
import ./rules/patterns { Pattern }
import ./rules/plane { point }

with test_tabs

// It leaves Serpent on the board, and Swan neck waiting to be redone.
fn undo_swan_neck(tab: BrowserTab) {
  for pattern in ["Serpent", "Swan neck"] { choose_pattern(tab, pattern) }
  tab.click("Undo")
}

test "Undos are redone in order after a reload, with the guides below a knot, until a new change" {
  set_time_limit(120s)

  tab = open_room()
  expect tab.is_disabled("Redo")
  choose_pattern(tab, "Serpent")
  drag_in(tab, "#lacing-red", point(12, 507), point(60, 65))
  choose_pattern(tab, "Three elbows")
  for _ in 0..3 { tab.click("Undo") }
  expect routes_of(tab) == Pattern.standard.notes

  tab.reload()
  for _ in 0..2 { tab.click("Redo") }
  expect routes_of(tab) == "rrr-lmmrrrrrrllllllrrrrr-llrrrrllllrrrrllllrr"
  expect tab.is_enabled("Redo")
  drag_in(tab, "#lacing-red", point(60, 65), point(60, 507))
  expect routes_of(tab) == Pattern.serpent.notes and tab.is_disabled("Redo")
}

test "Redo is the same in every tab, and outlasts a click that changes nothing" {
  (first, second) = (open_tab("/"), open_tab("/"))
  undo_swan_neck(first)
  choose_pattern(first, "Serpent")
  second.click("Redo")
  for tab in [first, second] {
    expect routes_of(tab) == Pattern.swan_neck.notes and tab.is_disabled("Redo")
  }
}

test "a link that Undo has left is redone first, as a saved change" {
  tab = open_tab("/")
  undo_swan_neck(tab)
  tab.visit("/?rig=rrrr-ll-m")
  expect tab.is_disabled("Redo")
  tab.click("Undo")
  expect routes_of(tab) == Pattern.serpent.notes
  tab.click("Redo")
  expect routes_of(tab) == "rrrr-ll-m"
  tab.visit("/")
  expect routes_of(tab) == "rrrr-ll-m"
  tab.click("Redo")
  expect routes_of(tab) == Pattern.swan_neck.notes and tab.is_disabled("Redo")
}

test "a link to your own threading doesn't disable Redo, or hide what it brings back" {
  tab = open_tab("/")
  undo_swan_neck(tab)
  tab.visit("/?rig={Pattern.serpent.notes}")
  tab.click("Redo")
  expect routes_of(tab) == Pattern.swan_neck.notes
}

test "Redo works in a browser that won't save" {
  tab = open_tab("/?rig=ll-m-r")
  tab.set_storage_full(true)
  tab.click("Spring 1: plain")
  for _ in 0..2 { tab.click("Undo") }
  expect routes_of(tab) == Pattern.standard.notes
  for _ in 0..2 { tab.click("Redo") }
  expect tab.is_disabled("Redo")
  tab.reload()
  expect routes_of(tab) == "ll-m-r" and tab.is_visible("Spring 1: soft")
}

test "an Undo in the middle of a drag is redone as far as the drag had got" {
  set_time_limit(120s)

  tab = open_room(address: "/?rig=ll-m-r")
  tab.finger_down(css("#lacing-red"), 60.0, 13.0)
  tab.press_in("Undo", "enter")
  tab.finger_up()
  expect laced(tab, "red") == "ll"
  tab.click("Redo")
  expect laced(tab, "red") == "rl" and tab.is_disabled("Redo")
}

test "a history that was saved before there was a Redo can be undone and redone" {
  tab = test_tabs.open_blank_tab()
  (latest, earlier) = (Pattern.serpent.rig(), Pattern.elbows.rig())
  tab.store(:local, "threadings", json.fill(`{"latest": ?, "earlier": [?]}`, latest, earlier))
  tab.visit("/")
  expect routes_of(tab) == Pattern.serpent.notes and tab.is_disabled("Redo")
  tab.click("Undo")
  expect routes_of(tab) == Pattern.elbows.notes
  tab.click("Redo")
  expect routes_of(tab) == Pattern.serpent.notes
}

// The model is one line of threadings, and a place in it that Undo and Redo move.
test "with two tabs, links and reloads, Undo and Redo move along one line of threadings" {
  set_time_limit(120s)

  var dice = random.new(each(0..3))
  tabs = [open_tab("/"), open_tab("/")]
  var line = [board_of(tabs[0])].map(it => it), at = 0
  for step in 0..30 {
    tab = tabs[dice.below(2)]
    match dice.below(8) {
      0 | 1 => {
        tab.click(["Flip the red cord", css("li:first-child .spring")][dice.below(2)])
        line.truncate(at + 1)
        line.push(board_of(tab))
        at += 1
      }
      2 | 3 if at > 0 => {
        tab.click("Undo")
        at -= 1
      }
      4 | 5 if at + 1 < line.size => {
        tab.click("Redo")
        at += 1
      }
      6 => {
        tab.visit("/?rig={"l".repeat(step % 10 + 1)}-{"r".repeat(step / 10 + 1)}-m")
        expect tab.is_disabled("Redo")
        line.insert(at + 1, board_of(tab))
        tab.click("Undo")
      }
      7 => tab.visit(["/", "/?rig=damaged"][dice.below(2)])
      else => continue
    }

    for either in tabs {
      expect board_of(either) == line[at]
      expect either.is_enabled("Undo") == (at > 0)
      expect either.is_enabled("Redo") == (at + 1 < line.size)
    }
  }
}
