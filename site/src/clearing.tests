// Start over, and the Undo that takes it back.
import test_tabs { css, open_tab, wait }

import ./playing {
  QuietSpeaker, balances, fresh_cups, friends_par_one, lemon, load, loaded, offers_drops, pour,
  poured, soda, stars,
}
import ./speaker { Speaker }
import ./storage_keys { attempt_key, draft_key, one_peg_draft, progress_key }

with test_tabs, Speaker = QuietSpeaker {}

test "Undo brings back all the cleared drops, and then takes back the last of them" {
  tab = open_tab("/?make")
  pour(tab, [lemon(12, 34), soda(5, 10), soda(7, 60)])
  expect balances(tab) == "0 −4 +3 +4 +3 −6 0" and not offers_drops(tab)
  for _ in 0..2 { tab.press("r") }
  load(tab, soda(7, 20))
  expect balances(tab) == fresh_cups and tab.is_enabled("Undo") and offers_drops(tab)

  tab.click("Undo")
  expect balances(tab) == "0 −4 +3 +4 +3 −6 0" and poured(tab) == "+12 −5 −7"
  expect loaded(tab) == soda(7, 20) and not offers_drops(tab)
  tab.click("Undo")
  expect balances(tab) == "0 −4 +3 +4 +3 +1 0" and loaded(tab) == soda(7, 60)
}

test "drops that come back fall through the pegs as those are now, and are saved" {
  tab = open_tab("/?make")
  pour(tab, [lemon(12, 34)])
  expect balances(tab) == "0 +1 +3 +4 +3 +1 0"
  for label in ["Start over", "Move pegs", "Peg in row 2, hole 6"] { tab.click(label) }
  expect offers_drops(tab) and tab.has_text(css(".recipe-card"), "Press a hole to add a peg")
  tab.click("Undo")
  for _ in 0..2 {
    expect tab.count(css(".peg")) == 9 and poured(tab) == "+12"
    expect balances(tab) == "0 0 +4 +4 +4 0 0"
    tab.reload()
  }

  tab.click("Start over")
  tab.reload()
  expect tab.is_disabled("Undo") and not offers_drops(tab)
}

test "only the tab that cleared the drops offers them, and never in place of another tab's" {
  (first, second) = (open_tab("/?make"), open_tab("/?make"))
  pour(first, [lemon(12, 34)])
  first.click("Start over")
  expect first.is_enabled("Undo") and second.is_disabled("Undo")
  pour(second, [soda(5, 10)])
  for tab in [first, second] { expect balances(tab) == "0 −5 0 0 0 0 0" }

  first.click("Undo")
  for tab in [first, second] {
    expect balances(tab) == fresh_cups and tab.is_disabled("Undo")
  }
}

test "a puzzle's cleared drops count again once they're back, and the next drop ends the offer" {
  tab = open_tab("/?recipe=13")
  pour(tab, [lemon(12, 34), soda(9, 10)])
  tab.click("Start over")
  expect offers_drops(tab) and tab.is_disabled("Start over")
  tab.click("Undo")
  expect balances(tab) == "−6 −1 +2 +4 +4 0 0" and tab.has_text(css(".verdict"), "2 drops left")

  tab.click("Start over")
  pour(tab, [soda(9, 56)])
  tab.click("Undo")
  expect balances(tab) == fresh_cups and tab.is_disabled("Undo") and not offers_drops(tab)
}

test "a drop that was cleared in midair comes back landed, and its hint still costs a star" {
  tab = open_tab("/?recipe=1")
  tab.click("Hint (costs a star)")
  tab.click("Drop")
  wait(300ms)
  tab.click("Start over")
  wait(3s)
  expect balances(tab) == fresh_cups
  expect tab.stored_keys(:local) == [attempt_key("Half and half")]

  tab.click("Undo")
  expect balances(tab) == "0 0 +5 +5 0 0 0" and stars(tab) == 2
  expect tab.stored(:local, progress_key) == `{"best":{"Half and half":2}}`
}

test "a hidden tab's offer ends with another tab's drop, even one that's taken back" {
  (first, second) = (open_tab("/?make"), open_tab("/?make"))
  pour(first, [lemon(12, 34)])
  first.click("Start over")
  first.hide()
  pour(second, [soda(5, 10)])
  second.click("Undo")
  first.show()
  expect first.is_disabled("Undo") and not offers_drops(first)
}

test "a tab that never heard of another's drop shows it, and doesn't bring its own back over it" {
  theirs = one_peg_draft
  tab = open_tab("/?make")
  pour(tab, [soda(5, 10)])
  is_missed_first = each(true, false)
  if is_missed_first { tab.store(:local, draft_key, theirs, is_heard: false) }
  tab.click("Start over")
  if not is_missed_first {
    tab.store(:local, draft_key, theirs, is_heard: false)
    tab.click("Undo")
  }

  expect tab.stored(:local, draft_key) == theirs and poured(tab) == "+10"
  tab.click("Undo")
  expect balances(tab) == fresh_cups and tab.is_disabled("Undo")
}

test "with full storage, Undo still brings the workshop's drops back" {
  tab = open_tab("/?make")
  pour(tab, [lemon(12, 34), soda(5, 10)])
  tab.set_storage_full(true)
  tab.click("Start over")
  tab.press("z")
  expect poured(tab) == "+12 −5"
}

test "every kind of puzzle offers its drops, until its screen is left" {
  tab = open_tab(each("/?recipe=18", "/?special", friends_par_one))
  pour(tab, [lemon(8, 28)])
  for key in ["r", "z"] { tab.press(key) }
  expect poured(tab) == "+8"
  tab.press("r")
  tab.click("Make your own")
  expect tab.is_disabled("Undo")
  tab.back()
  expect tab.is_disabled("Undo") and not offers_drops(tab)
}
