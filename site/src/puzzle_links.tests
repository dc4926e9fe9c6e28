// A puzzle is shared only once it's solved, and its link opens exactly that or says that it can't.
import test_tabs { BrowserTab, css, open_tab, wait }
import ./helpers {
  all_saved, bells_of, choose_pattern, edit_own_puzzle, is_solved, nothing_earned, open_puzzle,
  open_room, place_of, press_at, ringing, routes_of, solve_with, tallies,
}
import ./rules/patterns { Pattern }
import ./rules/plane { point }

with test_tabs

const link = "/?puzzle=2-370x070-420x250-320x380"
const solution = "rrrrrrllllllllrrrrrr-m-m"
const notice = "That puzzle link is damaged."

// Threads red as `solution` does, from whatever it was. The other cords aren't pulled.
fn thread_solution(tab: BrowserTab) {
  tab.press_in("Route of the red cord", "home")
  for joint in 0..20 {
    for _ in 0..2 {
      tab.press(if solution[joint] == 'l' { "left" } else { "right" })
    }

    tab.press("down")
  }
}

fn can_share(tab: BrowserTab) -> Bool {
  is_enabled = tab.is_enabled("Copy its link")
  expect tab.has_text(css(".instructions"), "can't copy a link until you've solved it")
    != is_enabled
  is_enabled
}

test "a link can be copied only while the puzzle stands as it was solved, in any tab" {
  set_time_limit(180s)

  tab = open_room()
  open_puzzle(tab, "Your own")
  expect not can_share(tab)
  solve_with(tab, "red", 30)
  tab.reload()
  open_puzzle(tab, "Your own")
  expect can_share(tab)

  // Looking at the editor, or choosing a bell there, isn't an edit.
  other = open_room()
  edit_own_puzzle(other)
  press_at(other, 420, 250)
  expect can_share(tab)
  press_at(other, 320, 380)
  other.click("Done")
  expect not can_share(tab) and not can_share(other)
  other.close()

  tab.type("Pull the red cord", "30")
  wait(10s)
  expect ringing(tab) == [true, false] and not is_solved(tab) and not can_share(tab)
  thread_solution(tab)
  tab.click("Tidy up")
  solve_with(tab, "red", 30)
  expect can_share(tab) and tallies(tab) == nothing_earned
  tab.click("Copy its link")
  expect (tab.copied() else "").ends_with(link)
}

test "a link opens its own bells on the visitor's threading, and leaves what's theirs alone" {
  set_time_limit(180s)

  tab = open_room()
  choose_pattern(tab, "Serpent")
  edit_own_puzzle(tab)
  for _ in 0..2 { tab.click("Add a bell") }
  (own_bells, saved) = (bells_of(tab), all_saved(tab))

  tab.visit(link)
  expect bells_of(tab) == [point(420, 250), point(320, 380)] and not tab.is_visible(notice)
  expect place_of(tab, ".carriage") == point(370, 70) and routes_of(tab) == Pattern.serpent.notes
  expect tab.texts(css("[role=tab][aria-selected=true]")) == ["Shared"] and all_saved(tab) == saved

  thread_solution(tab)
  rethreaded = all_saved(tab)
  solve_with(tab, "red", 30)
  expect tallies(tab) == nothing_earned and all_saved(tab) == rethreaded
  tab.click("Your own")
  expect bells_of(tab) == own_bells and own_bells.size == 3
  tab.click("Shared")
  expect bells_of(tab).size == 2
}

test "a link to the very same puzzle as the visitor's own, or as one of the five, earns nothing" {
  (address, cord) = each(("1-370x070-420x250", "red"), ("1-400x070-330x350", "gold"))
  tab = open_room(address: "/?puzzle={address}")
  solve_with(tab, cord, 40)
  expect all_saved(tab).is_empty()
}

test "a damaged link opens the jobs and saves nothing" {
  tab = open_tab(
    each(
      link[..link.size - 1],
      link[..link.size - 8],
      "/?puzzle=2-370x070-420x250-560x430",
      "/?puzzle=1-370x070-%ff%",
      "/?puzzle=",
      "/?puzzle",
    )
  )

  expect tab.is_visible(notice) and tab.is_visible("The itch") and bells_of(tab).is_empty()
  expect all_saved(tab).is_empty()
  tab.click("Puzzles")
  expect tab.texts(css("[role=tab]")).last() == "Your own"
}

test "the notice outlasts time, rethreading and other puzzles, until it's dismissed" {
  tab = open_tab("/?puzzle=2-370x070&rig=ll-m-r")
  tab.set_frame_rate(1)
  wait(1m)
  choose_pattern(tab, "Serpent")
  tab.click("Puzzles")
  expect tab.is_visible(notice) and tab.count(css(".toast")) == 1
  tab.click("Dismiss")
  wait(1s)
  expect not tab.is_visible(notice)
}

test "a shared puzzle lasts through rethreading and a reload, even if the browser won't save" {
  tab = open_room(address: "{link}&rig=ll-m-r")
  expect routes_of(tab) == "ll-m-r"
  tab.set_storage_full(each(false, true))
  tab.click("Flip the red cord")
  tab.reload()
  expect routes_of(tab) == "rr-m-r" and bells_of(tab).size == 2

  tab.click("Copy a link")
  expect (tab.copied() else "").ends_with("/?rig=rr-m-r")
}

test "an edit in another tab doesn't restart a shared puzzle" {
  (tab, other) = (open_room(address: link), open_room())
  tab.type("Pull the red cord", "30")
  edit_own_puzzle(other)
  other.click("Add a bell")
  expect tab.value("Pull the red cord") == "30" and bells_of(tab)[1] == point(320, 380)
}
