import codec
import sha256
import test_tabs { css, open_blank_tab, open_tab, wait }

import ./playing { QuietSpeaker, lemon, pour, soda, stars_on_card, tags }
import ./speaker { Speaker }
import ./recipes
import ./storage_keys { progress_key }

fn day(text: Str) -> Date { Date.parse(text) else panic("that isn't a date") }

test "any date has a special of three drops, on a board that's the same on both sides" (
  date: Date,
) {
  puzzle = puzzle_for(date)
  expect puzzle.par() == 3 and puzzle == puzzle_for(date)
  expect puzzle.board.pegs.all(peg => puzzle.board.has_peg(Hole { ..peg, column: 10 - peg.column }))
}

test "no recipe is saved under another's name, or under a special's" {
  names = recipes.book.map(recipe => recipe.title)
  expect Set.of(names).size == names.size and names.all(name => date_of(name) is none)
  expect date_of(name_for(day("2027-01-09"))) == day("2027-01-09")
}

// No claim says that the search ends, and a date on which it didn't would hang the page.
test "a special is found for every day of this century" {
  set_time_limit(120s)
  for date in day("2000-01-01").through(day("2099-12-31")) { expect puzzle_for(date).par() == 3 }
}

test "no board is served twice in a year" {
  year = day("2027-01-01").through(day("2027-12-31"))
  expect Set.of(year.map(date => puzzle_for(date).board.pegs)).size == 365
}

// The pegs, with a line for each row, and then the colors to make.
fn picture_of(puzzle: Puzzle) -> List<Text> {
  rows = List.filled_by(5, row => {
    List
      .filled_by(11, column => if puzzle.board.has_peg(Hole { row, column }) { "o" } else { "." })
      .join("")
  })

  rows + [puzzle.pattern.map(shade => shade.name).join(" ")]
}

// Stars are saved under a special's date, so a date has to keep its puzzle in every new version. If
// this test or the next fails, mend the code, or else have the change begin on a date to come.
test "a date keeps its special" {
  puzzle = puzzle_for(day("2027-03-01"))
  expect puzzle.solution == [lemon(6, 19), soda(11, 28), soda(12, 56)]
  expect picture_of(puzzle) == [
    ".o..o.o..o.",
    "...........",
    "..o..o..o..",
    "o.o.....o.o",
    "...o...o...",
    "purple magenta blue green blue green green",
  ]
}

fn fingerprint_of_year(year: Int) -> Text {
  var menu = ""
  for date in day("{year}-01-01").through(day("{year}-12-31")) {
    puzzle = puzzle_for(date)
    drops = puzzle.solution.map(drop => "{drop.liquid.name} {drop.units} {drop.mark}")
    menu.add("{date} {picture_of(puzzle).join(" ")} {drops.join(" ")}\n")
  }

  codec.hex(sha256.sha256(menu)[..8])
}

test fingerprint_of_year {
  2027 => "a8571bc9c0996370"
  2028 => "53d6e7430dc6d0ac"
  2029 => "c6810f8dd33540f2"
  2030 => "1932f2763708a189"
  2031 => "104fd96723954af6"
  2032 => "db5350438238f777"
  2033 => "5fda905ec10a7425"
  2034 => "37603962220d1c3c"
  2035 => "3205990729fa9790"
  2036 => "1e832c2142d0221a"
}

// A test's clock starts on 2027-03-01, just after 09:00 UTC.
test "the special goes by the date where the player is" with test_tabs, Speaker = QuietSpeaker {} {
  tab = open_blank_tab()
  tab.set_time_zone("Pacific/Honolulu")
  tab.visit("/?special")
  expect tab.is_visible("February 28")
}

test "the special can be won, stays put at midnight, and is new the next day"
    with test_tabs, Speaker = QuietSpeaker {} {
  tab = open_tab("/")
  tab.click("Today's special")
  expect tab.is_visible("March 1") and tab.count(css(".recipe-card .stars")) == 0
  expect tags(tab) == "purple magenta blue green blue green green"
  pour(tab, puzzle_for(day("2027-03-01")).solution)
  expect tab.is_visible("Chef's kiss!")
  expect tab.stored(:local, progress_key) == `{"best":{"Special of 2027-03-01":3}}`
  tab.reload()
  expect stars_on_card(tab) == 3

  wait(24h)
  expect tab.is_visible("March 1")
  tab.reload()
  expect tab.is_visible("March 2") and tab.count(css(".recipe-card .stars")) == 0
}

test "in a tab that was left open overnight, Today's special leads to the new day's"
    with test_tabs, Speaker = QuietSpeaker {} {
  tab = open_tab("/?special")
  pour(tab, [lemon(1, 28)])
  wait(24h)
  tab.click("Today's special")
  expect tab.is_visible("March 2") and tab.count(css(".poured")) == 0

  pour(tab, puzzle_for(day("2027-03-02")).solution)
  expect tab.stored(:local, progress_key) == `{"best":{"Special of 2027-03-02":3}}`
}
