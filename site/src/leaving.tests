// Leaving a screen and coming back to it: by a link, by a reload, or by Back from another site.
import clock { FakeClock }
import test_tabs { css, open_tab, wait }

import ./playing {
  QuietSpeaker, ask, balances, fresh_cups, friends_par_four, hint, leave_site_and_wake, lemon, load,
  loaded, open_from_book, open_slowly, pour, sight_of, soda, stars, stars_in_book, switch_tabs,
  tray,
}
import ./speaker { Speaker }

with test_tabs, Speaker = QuietSpeaker {}

test "a reload brings the drops back landed and silent, until they've won" {
  tab = open_slowly("/?recipe=18")
  pour(tab, [lemon(10, 12), soda(11, 41), lemon(12, 56)])
  tones = Speaker.play.calls.size
  tab.reload()
  expect tray(tab) == ["+10 at 12", "−11 at 41", "+12 at 56"]
  expect balances(tab) == "+6 0 +4 −6 +4 −4 +7"
  expect tab.texts(css(".verdict")) == ["6 of 7 match, with 2 drops left."]
  wait(3s)
  expect Speaker.play.calls.size == tones

  pour(tab, [soda(10, 26)])
  expect stars(tab) == 3 and Speaker.play.calls.size >= tones + 4
  tab.reload()
  expect balances(tab) == fresh_cups and stars_in_book(tab, [18]) == [3]
}

test "each recipe has its own attempt, and the dropper opens as it always does" {
  tab = open_slowly("/?recipe=13")
  pour(tab, [soda(12, 12)])
  open_from_book(tab, 9)
  expect balances(tab) == fresh_cups
  pour(tab, [lemon(10, 17)])
  tab.back()
  expect balances(tab) == "−7 −2 −3 0 0 0 0" and loaded(tab) == lemon(8, 28)
  open_from_book(tab, 9)
  expect balances(tab) == "+2 +5 +2 +1 0 0 0"
}

test "a drop that's taken out stays out, and cleared drops can't be brought back after a reload" {
  tab = open_slowly("/?recipe=9")
  pour(tab, [lemon(10, 17), soda(10, 54)])
  tab.press("1")
  tab.reload()
  expect tray(tab) == ["−10 at 54"] and balances(tab) == "0 0 0 −1 −1 −4 −4"
  tab.click("Start over")
  tab.reload()
  expect balances(tab) == fresh_cups and tab.is_disabled("Undo")
}

test "a full tray comes back full, and Undo takes back its last drop" {
  tab = open_slowly("/?recipe=5")
  pour(tab, [lemon(9, 20), lemon(8, 20), lemon(4, 60)])
  tab.reload()
  expect balances(tab) == "0 +8 +9 0 0 +4 0" and tab.is_disabled("No drops left")
  tab.click("Undo")
  expect balances(tab) == "0 +8 +9 0 0 0 0" and loaded(tab) == lemon(4, 60)
}

test "leaving while a drop falls doesn't carry it to the next board" {
  tab = open_tab("/")
  pour(tab, [lemon(8, 30)])
  tab.click("Next recipe")
  tab.click("Drop")
  tab.back()
  wait(3s)
  expect tab.texts(css("h2")) == ["Half and half"] and balances(tab) == fresh_cups
}

test "a winning drop that was left in the air wins on coming back, silently, and just once" {
  tab = open_slowly("/?recipe=5")
  pour(tab, [lemon(8, 20)])
  load(tab, soda(8, 50))
  tab.click("Drop")
  tab.click("Make your own")
  wait(3s)
  expect tray(tab).is_empty() and stars_in_book(tab, [5]) == [0]

  tones = Speaker.play.calls.size
  open_from_book(tab, 5)
  expect balances(tab) == "0 +4 +4 0 −4 −4 0" and stars(tab) == 3 and stars_in_book(tab, [5]) == [3]
  expect Speaker.play.calls.size == tones
  tab.reload()
  expect balances(tab) == fresh_cups and stars_in_book(tab, [5]) == [3]
}

// The clock starts at noon UTC on January 9, 2027.
test "the special is kept for its day" with Clock = FakeClock { ms: 1_799_496_000_000 } {
  tab = open_slowly("/?special")
  pour(tab, [lemon(12, 34)])
  tab.reload()
  expect tab.is_visible("January 9") and balances(tab) == "0 0 0 +12 0 0 0"
  wait(24h)
  if each(true, false) { tab.reload() } else { tab.click("Today's special") }
  expect tab.is_visible("January 10") and balances(tab) == fresh_cups
}

test "a friend's puzzle keeps nothing" {
  tab = open_slowly(friends_par_four)
  pour(tab, [lemon(5, 5)])
  ask(tab)
  expect balances(tab) == "+5 0 0 0 0 0 0" and tab.stored_keys(:local).is_empty()
  tab.reload()
  expect balances(tab) == fresh_cups and tab.is_visible("Hint (costs a star)")
}

test "a hint still costs its star after a reload, but not after leaving the win" {
  tab = open_slowly("/?recipe=5")
  pour(tab, [lemon(8, 20)])
  ask(tab)
  tab.reload()
  expect hint(tab) == "" and loaded(tab) == lemon(8, 28) and tab.is_visible("Another hint")
  pour(tab, [soda(8, 50)])
  expect stars(tab) == 2

  if each(true, false) { tab.click("Play again") }
  tab.reload()
  pour(tab, [lemon(8, 20), soda(8, 50)])
  expect stars(tab) == 3
}

// In the rest, Back from another site wakes the page from the browser's cache, with its vars as
// they were.

// The second tab stands for the page that was loaded meanwhile.
test "a page that Back wakes from the browser's cache opens its puzzle again" {
  address = each("/?recipe=13", "/?special")
  tab = open_slowly(address)
  pour(tab, [soda(12, 12)])
  leave_site_and_wake(tab, () => pour(open_slowly(address), [soda(9, 56)]))
  expect tray(tab) == ["−12 at 12", "−9 at 56"] and loaded(tab) == lemon(8, 28)
}

test "a friend's puzzle forgets its drops and its hint on leaving, but not on switching tabs" {
  tab = open_slowly(friends_par_four)

  // After a "pagehide", the page can't reach a test's speaker. test/back.mjs has the sound on.
  tab.click("Turn the sound off")
  pour(tab, [lemon(5, 5)])
  ask(tab)
  switch_tabs(tab)
  expect tray(tab) == ["+5 at 5"] and hint(tab) != ""

  leave_site_and_wake(tab, () => {})
  expect balances(tab) == fresh_cups and tab.is_visible("Hint (costs a star)")
  pour(tab, [lemon(5, 5), soda(12, 61)])
  expect balances(tab) == "+5 0 0 0 0 0 −12" and stars(tab) == 3
}

test "leaving the workshop keeps its drops, but ends the offer of cleared ones" {
  tab = open_slowly("/?make")
  pour(tab, [lemon(12, 34)])
  leave_site_and_wake(tab, () => {})
  expect tray(tab) == ["+12 at 34"]

  tab.click("Start over")
  switch_tabs(tab)
  expect tab.is_enabled("Undo")
  leave_site_and_wake(tab, () => {})
  expect tray(tab).is_empty() and tab.is_disabled("Undo")
}

table Screen | address: Str {
  recipe     | "/?recipe=13"
  special    | "/?special"
  workshop   | "/?make"
  friends    | friends_par_four
}

// `tinker` takes a hint, or starts moving the workshop's pegs.
type Step = pour | aim | tinker | undo | start_over
type Steps = List<Step> where it.size <= 4

test "on every screen, waking leaves just what a reload would, and switching tabs leaves it all" (
  screen: Screen,
  steps: Steps,
) {
  set_time_limit(120s)
  tab = open_slowly(screen.address)
  for step in steps {
    match step {
      :pour => {
        // Single units can't win here, and a win wouldn't outlast the reload.
        tab.type("Size", "1")
        tab.press("d")
        wait(3s)
      }
      :aim => tab.click("Aim right")
      :tinker => if screen == :workshop { tab.click("Move pegs") } else { ask(tab) }
      :undo => tab.press("z")
      :start_over => tab.press("r")
    }
  }

  before = sight_of(tab)
  switch_tabs(tab)
  expect sight_of(tab) == before

  leave_site_and_wake(tab, () => {})
  woken = sight_of(tab)
  tab.reload()
  expect woken == sight_of(tab)
}
