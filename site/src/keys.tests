import test_tabs { BrowserTab, css, open_tab, wait }

import ./playing {
  QuietSpeaker, aimed_mark, balances, fresh_cups, hold, lemon, loaded, open_slowly, pour, poured,
  soda,
}
import ./speaker { Speaker }

with test_tabs, Speaker = QuietSpeaker {}

test "every key does what the help says, with nothing focused" {
  tab = open_tab("/")
  for key in ["right", "right", "left", "up", "down", "down", "s", "d"] { tab.press(key) }
  wait(2s)
  expect aimed_mark(tab) == 29 and balances(tab) == "0 0 −5 −2 0 0 0"
  for key in ["l", "down", "d"] { tab.press(key) }
  wait(2s)
  expect balances(tab) == "0 0 −1 0 0 0 0"
  tab.press("z")
  expect balances(tab) == "0 0 −5 −2 0 0 0"
  tab.press("r")
  expect balances(tab) == fresh_cups
}

test "the keys can't make a drop too large or too small, or pour one too many" {
  tab = open_tab("/")
  for _ in 0..20 { tab.press("up") }
  expect tab.is_visible("12 units")
  for _ in 0..20 { tab.press("down") }
  expect tab.is_visible("1 unit")
  for _ in 0..4 {
    tab.press("d")
    wait(2s)
  }

  expect balances(tab) == "0 0 +2 0 0 0 0"
}

test "Space on the board drops, but not once the recipe is made" {
  tab = open_tab("/")
  tab.click("Hint (costs a star)")
  for _ in 0..2 {
    tab.press_in(css("#picture"), "space")
    wait(2s)
  }

  expect balances(tab) == "0 0 +5 +5 0 0 0" and tab.count(css(".victory")) == 1
}

test "the size slider keeps its own arrow keys" {
  tab = open_tab("/")
  tab.press_in("Size", "right")
  expect aimed_mark(tab) == 28 and tab.is_visible("9 units")
}

test "D, Space and Z act once however long they're held, and an arrow repeats" {
  tab = open_tab("/?recipe=13")
  hold(tab, "d", 30, 200ms)
  expect poured(tab) == "+8"
  tab.focus(css("#picture"))
  hold(tab, "space", 30, 200ms)
  expect poured(tab) == "+8 +8"
  hold(tab, "z", 20, 50ms)
  expect poured(tab) == "+8" and aimed_mark(tab) == 28
  hold(tab, "right", 5, 50ms)
  expect aimed_mark(tab) == 34
}

// Each has two drops poured and two left, so that any key has room to act twice.
fn half_played(address: Str, browser: Str) -> BrowserTab {
  tab = open_slowly(address, browser: browser)
  pour(tab, [lemon(3, 27), soda(5, 29)])
  tab
}

test "holding any key is the same as pressing it once, unless it's an arrow" {
  set_time_limit(120s)
  ways = commands.map(command => (css("#picture"), command.keys))
    + [(css("#picture"), "space"), ("Drop", "enter"), ("Undo", "enter")]
  (target, key) = ways[each(0..ways.size)]
  address = each("/?recipe=13", "/?make")

  held = half_played(address, "held")
  held.focus(target)
  hold(held, key, 2, 3s)

  pressed = half_played(address, "pressed")
  for _ in 0..(if key is "left" | "right" | "up" | "down" { 3 } else { 1 }) {
    pressed.press_in(target, key)
  }

  expect poured(held) == poured(pressed) and loaded(held) == loaded(pressed)
}
