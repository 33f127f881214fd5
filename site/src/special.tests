import test_tabs { css, open_blank_tab, open_tab, wait }

import ./playing { QuietSpeaker, pour }
import ./speaker { Speaker }

fn day(text: Str) -> Date { Date.parse(text) else panic("that isn't a date") }

test "any date has a special of three drops, on a board that's the same on both sides" (
  date: Date,
) {
  puzzle = puzzle_for(date)
  expect puzzle.par() == 3 and puzzle == puzzle_for(date)
  expect puzzle.board.pegs.all(peg => puzzle.board.has_peg(Hole { ..peg, column: 10 - peg.column }))
}

test "no board is served twice in a year" {
  year = day("2027-01-01").through(day("2027-12-31"))
  expect Set.of(year.map(date => puzzle_for(date).board.pegs)).size == 365
}

// A test's clock starts on 2027-03-01, just after 09:00 UTC.
test "the special goes by the date where the player is" with test_tabs, Speaker = QuietSpeaker {} {
  tab = open_blank_tab()
  tab.set_time_zone("Pacific/Honolulu")
  tab.visit("/?special")
  expect tab.is_visible("February 28")
}

test "the special can be won, stays put at midnight, and is new the next day"
    with test_tabs, Speaker = QuietSpeaker {} {
  tab = open_tab("/")
  tab.click("Today's special")
  expect tab.is_visible("March 1") and tab.count(css(".recipe-card .stars")) == 0
  pour(tab, puzzle_for(day("2027-03-01")).solution)
  expect tab.is_visible("Chef's kiss!")
  tab.reload()
  expect tab.count(css(".recipe-card .earned")) == 3

  wait(24h)
  expect tab.is_visible("March 1")
  tab.reload()
  expect tab.is_visible("March 2") and tab.count(css(".recipe-card .stars")) == 0
}
