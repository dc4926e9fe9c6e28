import test_tabs { becomes_true, css, wait }
import ./helpers {
  all_saved, arm_points, bells_of, choose_pattern, grip_lamp, handle_heights, is_solved, move_arm,
  nothing_earned, open_puzzle, open_room, place_of, ringing, routes_of, solve_with, tallies,
  thing_at,
}
import ./rules/challenges { PuzzleDemo }
import ./rules/notation
import ./rules/patterns { Pattern }
import ./rules/plane { point }

with test_tabs

test "Standard solves the first puzzle, whose tick counts once, in every tab and after a reload" {
  set_time_limit(120s)

  (tab, other) = (open_room(), open_room())
  tab.click("Puzzles")
  expect tab.texts(css("[role=tab][aria-selected=true]")) == ["Ding"]
  expect bells_of(tab) == [point(330, 350)] and ringing(tab) == [false]
  expect tab.has_text(css(".instructions"), Challenge.ding.hint) and tab.count(css(".goal")) == 0
  for _ in 0..2 {
    solve_with(tab, "gold", 40)
    expect ringing(tab) == [true] and tab.texts(css(".count")) == ["1 of 1 ringing."]
    expect tab.texts(css(".speech")) == ["“Ah, company at last. I shan't get up.”"]

    tab.click("Tidy up")
    expect not is_solved(tab) and ringing(tab) == [false]
    expect tab.value("Pull the gold cord") == "0" and arm_points(tab)[20] == point(400, 450)
  }

  tab.reload()
  tab.click("Puzzles")
  expect tallies(tab) == ["0 of 6 done", "1 of 5 solved"] and tallies(other) == tallies(tab)
  expect tab.texts(css("[role=tab]:has(.tick)")) == ["Ding"]
  expect tab.stored(:local, "solved") == `{"names":["ding"]}`
}

test "Show me solves each puzzle on its own threading, and leaves everything as it was" {
  set_time_limit(120s)

  challenge = each(Challenge.all)
  carriage = challenge.puzzle().layout.carriage.point()
  tab = open_room()
  for pattern in ["Three elbows", "Swan neck"] { choose_pattern(tab, pattern) }
  tab.click("Undo")
  saved = all_saved(tab)
  open_puzzle(tab, challenge.title)
  tab.type("Pull the blue cord", "2")
  wait(2s)
  pose = arm_points(tab)

  tab.click("Show me")
  expect routes_of(tab) == notation.write(PuzzleDemo(challenge).rig)
  expect tab.attribute(css("section.board"), "inert") is not none
  expect becomes_true(6s, () => is_solved(tab))
  expect ringing(tab).all(it => it) and (place_of(tab, ".carriage") - carriage).length() < 5.0

  expect becomes_true(5s, () => tab.is_visible("Show me"))
  expect not is_solved(tab) and tallies(tab) == nothing_earned and all_saved(tab) == saved
  expect routes_of(tab) == Pattern.elbows.notes and tab.value("Pull the blue cord") == "2"
  expect tab.is_enabled("Undo") and tab.is_enabled("Redo")
  expect (arm_points(tab)[20] - pose[20]).length() < 0.5
}

test "any control stops a puzzle's demonstration" {
  tab = open_room()
  open_puzzle(tab, "Elbow")
  tab.click("Show me")
  expect routes_of(tab) == "lllrrrrrrr-m-m"
  tab.click(each("Stop", "Tidy up", "Jobs", "Slalom"))
  expect tab.is_visible("Show me") and routes_of(tab) == Pattern.standard.notes
}

test "the jobs' room waits with the lamp in the air while a puzzle is played" {
  set_time_limit(120s)

  tab = open_room()
  grip_lamp(tab)
  move_arm(tab, 290, 257, 4s)
  lamp = thing_at(tab, "lamp")
  expect 430.0 < lamp.y < 475.0

  tab.click("Puzzles")
  wait(1s)
  expect (thing_at(tab, "lamp") - point(230, 518)).length() < 0.2
  expect tab.texts(css(".tension")) == ["slack", "slack", "slack"]
  tab.type("Pull the red cord", "30")
  tab.press_in(css(".stage"), "right")
  wait(1s)
  tab.click("Tidy up")
  tab.click("Slalom")

  tab.click("Jobs")
  expect thing_at(tab, "lamp") == lamp and bells_of(tab).is_empty()

  // It was left swinging a little, and goes on doing so.
  wait(1s)
  expect thing_at(tab, "lamp").y.is_near(lamp.y, 2.0)
  expect tab.value("Pull the gold cord") == "90" and tab.value("Pull the red cord") == "0"
}

test "writhing waits with the jobs' room, and a job's demonstration doesn't" {
  tab = open_room()
  tab.click("Writhe while I thread")
  tab.click("Show me")
  tab.click("Puzzles")
  wait(1s)
  expect handle_heights(tab) == [170.0, 170.0, 170.0] and tab.is_visible("Show me")
  tab.click("Jobs")
  expect tab.is_checked("Writhe while I thread") and tab.is_visible("Show me")
}

test "a bell is drawn 36 across, and Forces shows its push, with the man's friction" {
  tab = open_room()
  tab.click("Puzzles")

  // The outline adds a unit on each side.
  expect tab.attribute(css(".bell .plate"), "r") == "17"
  tab.click("Forces")
  tab.type("Pull the gold cord", "40")
  wait(3s)
  [apex, left, middle, _] = helpers.points_of(tab, ".wedge") else panic("a wedge has four corners")
  expect (apex - point(330, 350)).length().is_near(18.0, 0.2)
  expect ((middle - apex).cross(left - apex) / (middle - apex).dot(left - apex)).is_near(0.3, 0.02)
}

test "Forces shows a bell's push on a lamp that leans on it, which doesn't ring it" {
  tab = open_room(address: "/?puzzle=1-370x200-170x500")
  tab.click("Forces")
  tab.type("Pull the blue cord", "30")
  wait(3s)
  apexes = List.filled_by(
    tab.count(css(".wedge")),
    i => helpers.points_of(tab, ".wedge:nth-of-type({i + 1})")[0],
  )
  expect apexes.any(it => (it - point(170, 500)).length().is_near(18.0, 0.5))
  expect ringing(tab) == [false] and tab.attribute(css("progress"), "value") == "0"
}

// In the jobs' room, the hand that these pulls work up and down his back finishes the itch.
test "scratching his itch in a puzzle ticks no job" {
  set_time_limit(120s)

  is_puzzle = each(false, true)
  tab = open_room(address: if is_puzzle { "/?puzzle=1-370x200-100x100" } else { "/" })
  for i in 0..16 {
    tab.type("Pull the red cord", if i % 2 == 0 { "15" } else { "5" })
    wait(500ms)
  }

  expect tallies(tab)[0] == if is_puzzle { "0 of 6 done" } else { "1 of 6 done" }
}
