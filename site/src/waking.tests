// Back from another site wakes the page from the browser's cache, with its vars as they were.
import test_tabs { wait }

import ./playing {
  QuietSpeaker, ask, balances, fresh_cups, friends_par_four, hint, leave_site_and_wake, lemon,
  open_slowly, pour, sight_of, soda, stars, switch_tabs, tray,
}
import ./speaker { Speaker }

with test_tabs, Speaker = QuietSpeaker {}

test "a friend's puzzle forgets its drops and its hint on leaving, but not on switching tabs" {
  tab = open_slowly(friends_par_four)

  // After a "pagehide", the page can't reach a test's speaker. test/back.mjs has the sound on.
  tab.click("Turn the sound off")
  pour(tab, [lemon(5, 5)])
  ask(tab)
  switch_tabs(tab)
  expect tray(tab) == ["+5 at 5"] and hint(tab) != ""

  leave_site_and_wake(tab, () => {})
  expect balances(tab) == fresh_cups and tab.is_visible("Hint (costs a star)")
  pour(tab, [lemon(5, 5), soda(12, 61)])
  expect balances(tab) == "+5 0 0 0 0 0 −12" and stars(tab) == 3
}

test "leaving the workshop keeps its drops, but ends the offer of cleared ones" {
  tab = open_slowly("/?make")
  pour(tab, [lemon(12, 34)])
  leave_site_and_wake(tab, () => {})
  expect tray(tab) == ["+12 at 34"]

  tab.click("Start over")
  switch_tabs(tab)
  expect tab.is_enabled("Undo")
  leave_site_and_wake(tab, () => {})
  expect tray(tab).is_empty() and tab.is_disabled("Undo")
}

table Screen | address: Str {
  recipe     | "/?recipe=13"
  special    | "/?special"
  workshop   | "/?make"
  friends    | friends_par_four
}

// `tinker` takes a hint, or starts moving the workshop's pegs.
type Step = pour | aim | tinker | undo | start_over
type Steps = List<Step> where it.size <= 4

test "on every screen, waking leaves just what a reload would, and switching tabs leaves it all" (
  screen: Screen,
  steps: Steps,
) {
  set_time_limit(120s)
  tab = open_slowly(screen.address)
  for step in steps {
    match step {
      :pour => {
        // Single units can't win here, and a win wouldn't outlast the reload.
        tab.type("Size", "1")
        tab.press("d")
        wait(3s)
      }
      :aim => tab.click("Aim right")
      :tinker => if screen == :workshop { tab.click("Move pegs") } else { ask(tab) }
      :undo => tab.press("z")
      :start_over => tab.press("r")
    }
  }

  before = sight_of(tab)
  switch_tabs(tab)
  expect sight_of(tab) == before

  leave_site_and_wake(tab, () => {})
  woken = sight_of(tab)
  tab.reload()
  expect woken == sight_of(tab)
}
