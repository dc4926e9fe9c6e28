import test_tabs { becomes_true, css, wait }
import ./helpers {
  grip_lamp, handle_heights, laced, move_arm, open_room, place_of, readings, slider_values,
  thing_at,
}
import ./rules/plane { point }

with test_tabs

test "Show me does the job, earns no tick, and gives the room back as it was" {
  set_time_limit(120s)

  tab = open_room()
  tab.click("Flip the blue cord")
  move_arm(tab, 350, 100, 2s)
  tab.click("The hat")
  tab.click("Show me")
  wait(1s)
  expect laced(tab, "red") == "rrrrrrrr"
    and tab.has_text(css(".instructions"), "Swan neck pattern: Make a swan's neck")
  expect becomes_true(10s, () => tab.attribute(css("progress"), "value") == "100")
  expect thing_at(tab, "hat").y < 230.0
  expect tab.value("Pull the gold cord") == "85"
  expect tab.attribute(css("section.board"), "inert") is not none

  expect becomes_true(5s, () => tab.is_visible("Show me"))
  expect tab.is_visible("0 of 6 done") and tab.attribute(css("progress"), "value") == "0"
  expect place_of(tab, ".carriage") == point(350, 100) and thing_at(tab, "hat") == point(561, 360)
  expect laced(tab, "red").size == 20 and laced(tab, "blue") == "rrrrrrrrrr"
}

test "any control stops a demonstration" {
  tab = open_room()
  tab.click("Show me")
  wait(500ms)
  expect tab.is_visible("Stop") and handle_heights(tab)[0] == 215.0
  match each(0..7) {
    0 => tab.click("Stop")
    1 => tab.click("Tidy up")
    2 => tab.click("Let go")
    3 => tab.click("The tea")
    4 => tab.type("Pull the blue cord", "5")
    5 => tab.click(css("#room"))
    else => tab.press("up")
  }

  wait(200ms)
  expect tab.is_visible("Show me") and handle_heights(tab)[0] == 170.0
}

test "the room doesn't jump ahead after the tab has been hidden" {
  tab = open_room()
  tab.type("Pull the blue cord", "100")
  tab.hide()
  wait(1m)
  tab.show()
  wait(100ms)
  expect 170.0 < handle_heights(tab)[2] < 260.0
}

test "writhing goes on through rethreading and steering, until a handle is taken" {
  tab = open_room()
  tab.click("Writhe while I thread")
  wait(1s)
  tab.click("Flip the gold cord")
  tab.press("up")
  wait(1050ms)
  expect handle_heights(tab)[1].is_near(485.0, 2.0) and tab.is_checked("Writhe while I thread")

  tab.type("Pull the gold cord", "20")
  wait(2s)
  expect handle_heights(tab)[1] == 260.0 and not tab.is_checked("Writhe while I thread")
}

test "Let go during Show me leaves the lamp in the air, and a second Let go drops it" {
  set_time_limit(120s)

  tab = open_room()
  grip_lamp(tab)
  move_arm(tab, 290, 240, 3s)
  tab.click("Show me")
  wait(1s)
  tab.click("Let go")
  expect tab.is_visible("Show me")
  wait(3s)
  expect tab.value("Pull the gold cord") == "90" and thing_at(tab, "lamp").y < 480.0

  tab.click("Let go")
  wait(3s)
  expect tab.value("Pull the gold cord") == "0" and thing_at(tab, "lamp").y > 510.0
}

test "Let go during a puzzle's Show me leaves the person's handles as they were" {
  tab = open_room()
  helpers.open_puzzle(tab, "Ding")
  tab.type("Pull the red cord", "20")
  tab.click("Show me")
  expect becomes_true(4s, () => tab.value("Pull the gold cord") == "40")
  tab.click("Let go")
  expect tab.is_visible("Show me")
  expect tab.value("Pull the red cord") == "20" and tab.value("Pull the gold cord") == "0"
}

test "Let go during Show me leaves the arm writhing" {
  tab = open_room()
  tab.click("Writhe while I thread")
  tab.click("Show me")
  wait(500ms)
  tab.click("Let go")
  wait(2050ms)
  expect tab.is_visible("Show me") and tab.is_checked("Writhe while I thread")
  expect handle_heights(tab)[1].is_near(485.0, 2.0)
}

// These start with every cord slack, so Let go has nothing of theirs to release.
test "from the start of any Show me, Let go leaves the page just as Stop does" {
  (list, title) = each(("Jobs", "The lamp"), ("Puzzles", "Slalom"))
  tab = open_room()
  tab.click(list)
  tab.click(title)
  tab.type("Pull the blue cord", "5")
  before = tab.screen()
  for button in ["Stop", "Let go"] {
    tab.click("Show me")
    expect tab.is_enabled(button)
    tab.click(button)
    expect tab.screen() == before
  }
}

test "Tidy up, a slider and a key end a demonstration and then act" {
  tab = open_room()
  tab.click(each("Jobs", "Puzzles"))
  tab.type("Pull the gold cord", "30")
  tab.click("Show me")
  gold = match each(0..3) {
    0 => {
      tab.click("Tidy up")
      "0"
    }
    1 => {
      tab.type("Pull the gold cord", "10")
      "10"
    }
    else => {
      tab.press("w")
      "29"
    }
  }

  expect tab.is_visible("Show me") and tab.value("Pull the gold cord") == gold
}

test "a puzzle's writhing never reaches the jobs' room, and isn't kept" {
  tab = open_room()
  tab.type("Pull the red cord", "5")
  helpers.open_puzzle(tab, "Slalom")
  tab.click("Writhe while I thread")
  wait(2s)
  tab.click("Jobs")
  expect not tab.is_checked("Writhe while I thread") and slider_values(tab) == ["5", "0", "0"]

  tab.click("Puzzles")
  expect tab.texts(css("[role=tab][aria-selected=true]")) == ["Slalom"]
  expect not tab.is_checked("Writhe while I thread")
  expect readings(tab) == ["slack", "slack", "slack"]
}

test "the button of the list that's already open ends a demonstration, and resets nothing" {
  tab = open_room()
  helpers.open_puzzle(tab, "Slalom")
  tab.type("Pull the red cord", "5")
  tab.click("Puzzles")
  expect tab.value("Pull the red cord") == "5"
  tab.click("Show me")
  wait(3s)
  expect tab.value("Pull the red cord") == "50"
  tab.click("Puzzles")
  expect tab.is_visible("Show me") and tab.value("Pull the red cord") == "5"

  tab.click("Jobs")
  tab.type("Pull the blue cord", "5")
  tab.click("Show me")
  expect tab.is_visible("Stop")
  tab.click("Jobs")
  expect tab.is_visible("Show me") and slider_values(tab) == ["0", "0", "5"]
}
