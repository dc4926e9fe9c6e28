// A link either opens the sender's threading, or says that it couldn't.
import random
import test_tabs { css, open_tab, wait }
import ./helpers { all_saved, choose_pattern, open_room, routes_of }
import ./rules/patterns { Pattern }

with test_tabs

const notice = "That link is damaged, so this is your own threading."

test "a damaged link shows your own threading, and says so until that changes" {
  set_time_limit(120s)

  tab = open_tab("/")
  for pattern in ["Serpent", "Swan neck"] { choose_pattern(tab, pattern) }
  tab.click("Undo")
  tab.visit("/?rig=rrrr-llxl-mm")
  tab.set_frame_rate(1)
  expect routes_of(tab) == Pattern.serpent.notes and tab.is_visible(notice)
  wait(1m)
  choose_pattern(tab, "Serpent")
  expect tab.is_visible(notice)
  (button, pattern) = each(("Undo", Pattern.standard), ("Redo", Pattern.swan_neck))
  tab.click(button)
  expect routes_of(tab) == pattern.notes and not tab.is_visible(notice)
}

test "an empty or cut-off link is damaged, but not one that still spells a threading" {
  (address, is_damaged) = each(
    ("/?rig=", true),
    ("/?rig", true),
    ("/?rig=rrrr-ll", true),
    ("/?rig=rrrr-ll-%ff%", true),
    ("/?rig=rrrr-ll-m", false),
    ("/?from=a-friend", false),
    ("/", false),
  )

  tab = open_tab(address)
  expect tab.is_visible(notice) == is_damaged
  expect tab.stored_keys(:local).is_empty()
}

test "the notice is in view on any screen, even one that's scrolled, until it's dismissed" {
  set_time_limit(120s)

  (width, height, button) = each((1280, 800, "OK"), (390, 800, "Dismiss"), (740, 360, "OK"))
  tab = open_room(address: "/?rig=rrrr-llxl-mm")
  tab.resize(width, height)
  for control in ["Show me", "Spring 20: plain"] {
    tab.focus(control)
    wait(500ms)
    box = tab.bounding_box(css(".toast"))
    expect tab.is_visible(notice)
    expect 0.0 <= box.x and box.x + box.width <= F64(width)
    expect 0.0 <= box.y and box.y + box.height <= F64(height)
  }

  tab.click(button)
  wait(500ms)
  expect not tab.is_visible(notice) and tab.stored_keys(:local).is_empty()
}

test "a change in another tab ends the notice, and undoing that doesn't bring it back" {
  (visitor, own) = (open_tab("/?rig=rrrr-ll"), open_tab("/"))
  expect visitor.is_visible(notice) and not own.is_visible(notice)
  choose_pattern(own, "Serpent")
  expect routes_of(visitor) == Pattern.serpent.notes and not visitor.is_visible(notice)
  own.click("Undo")
  expect routes_of(visitor) == Pattern.standard.notes and not visitor.is_visible(notice)
}

// Cuts the text short, or loses, changes or adds one character.
fn garbled(text: Str, seed: Int) -> Text {
  var dice = random.new(seed)
  at = dice.below(text.size)
  stray = ["l", "r", "o", "x", "L", "-", "."][dice.below(7)]
  match seed % 4 {
    0 => "{text[..at]}"
    1 => "{text[..at]}{text[at + 1..]}"
    2 => "{text[..at]}{stray}{text[at + 1..]}"
    else => "{text[..at]}{stray}{text[at..]}"
  }
}

// The routes that a link spells, if it spells a threading.
fn spelled_routes(text: Str) -> Text? {
  parts = text.split('-').list()
  is_spelled = 3 <= parts.size <= 4
    and parts[..3].all(it => 1 <= it.size <= 20 and it.bytes.all(c => c is 'l' | 'm' | 'r'))
    and parts[3..].all(it => it.size == 20 and it.bytes.all(c => c is 'o' | 's' | 'h' | 'p'))
  if is_spelled { parts[..3].join("-") } else { none }
}

test "however a link is garbled, it opens what it spells or gives the notice, and saves nothing" {
  set_time_limit(120s)

  pattern = each(Pattern.swan_neck, Pattern.rusty)
  tab = open_tab("/")
  for name in ["Serpent", "Three elbows"] { choose_pattern(tab, name) }
  tab.click("Undo")
  saved = all_saved(tab)
  for seed in 0..12 {
    link = garbled(pattern.notes, seed)
    tab.visit("/?rig={link}")
    expect tab.is_visible(notice) == (spelled_routes(link) is none)
    expect routes_of(tab) == (spelled_routes(link) else Pattern.serpent.notes)
    expect all_saved(tab) == saved
  }
}
