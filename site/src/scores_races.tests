// Wins that come at the same moment. A browser has no lock on its storage, so each tab saves before
// it has heard of the others, and the last write to each key is the one that stays. A test's tabs
// hear at once, so here each has a browser of its own until `settle`.
import test_tabs { BrowserTab, open_blank_tab }

import ./attempts { Attempt }
import ./playing { QuietSpeaker, book_total, lemon, pour, soda, stars, stars_in_book, switch_tabs }
import ./pouring { Drop }
import ./recipes { book }
import ./speaker { Speaker }
import ./storage_keys { attempt_key, progress_key }

with test_tabs, Speaker = QuietSpeaker {}

type Contents = Map<Text, Text>

fn contents_of(tab: BrowserTab) -> Contents {
  Map.of(tab.stored_keys(:local), key => (key, tab.stored(:local, key) else panic("no text")))
}

fn open_apart(browser: Str, contents: Contents, recipe: Int) -> BrowserTab {
  tab = open_blank_tab(browser: browser)
  for key, text in contents { tab.store(:local, key, text) }
  tab.visit("/?recipe={recipe}")
  tab.set_frame_rate(1)
  tab
}

// Makes the changes that each tab has made since `before`, in this order. Every tab then hears of
// the outcome, which is returned.
fn settle(tabs: [BrowserTab], before: Contents) -> Contents {
  var after = copy before
  for tab in tabs {
    own = contents_of(tab)
    after.retain((key, _) => own.has(key) or not before.has(key))
    for key, text in own {
      if before.get(key) != text { after[key] = text }
    }
  }

  for tab in tabs {
    for key in tab.stored_keys(:local) + after.keys() {
      if tab.stored(:local, key) != after.get(key) { tab.store(:local, key, after.get(key)) }
    }
  }

  after
}

fn expect_total_in_either_order(tabs: [BrowserTab], total: Str) {
  _ = settle(if each(true, false) { tabs } else { tabs.reversed() }, Map())
  for tab in tabs {
    expect book_total(tab) == total
    tab.reload()
    expect book_total(tab) == total
  }
}

test "two recipes that are won at the same moment both keep their stars" {
  tabs = [open_apart("first", Map(), 1), open_apart("second", Map(), 7)]
  pour(tabs[0], [lemon(10, 30)])
  pour(tabs[1], [lemon(12, 34)])
  expect tabs.map(tab => stars(tab)) == [3, 3]
  expect_total_in_either_order(tabs, "6 of 54 stars")
}

test "two wins of one recipe at the same moment keep the better" {
  tabs = [open_apart("first", Map(), 1), open_apart("second", Map(), 1)]
  pour(tabs[0], [lemon(10, 30)])
  pour(tabs[1], [lemon(1, 30), lemon(10, 30)])
  expect tabs.map(tab => stars(tab)) == [3, 2]
  expect_total_in_either_order(tabs, "3 of 54 stars")
}

test "two wins that didn't fit, and are tried again at the same moment, both keep their stars" {
  tabs = [open_apart("first", Map(), 1), open_apart("second", Map(), 7)]
  for place, tab in tabs {
    tab.set_storage_full(true)
    pour(tab, [if place == 0 { lemon(10, 30) } else { lemon(12, 34) }])
    tab.set_storage_full(false)
    switch_tabs(tab)
  }

  expect_total_in_either_order(tabs, "6 of 54 stars")
}

type RecipeNumber = Int where 1 <= it <= 2
data Play { recipe: RecipeNumber, takes_hint: Bool, uses_spare: Bool }
type Round = List<Play> where 1 <= it.size <= 3
type Rounds = List<Round> where 1 <= it.size <= 2

// Opens a tab on a winning drop that was left in the air, which is quicker than pouring it.
fn Play.win(self, browser: Str, take contents: Contents) -> BrowserTab {
  drops: List<Drop> = match (@recipe, @uses_spare) {
    (1, false) => [lemon(10, 30)]
    (1, true) => [lemon(1, 30), lemon(10, 30)]
    (_, false) => [soda(9, 37)]
    (_, true) => [soda(4, 35), soda(1, 45)]
  }

  attempt = Attempt { drops, was_hinted: @takes_hint }
  contents[attempt_key(book[@recipe - 1].title)] = attempt.to_saved() else panic("it's fresh")
  open_apart(browser, contents, @recipe)
}

// The last tab to be opened stands for a visit after the winners have all closed, too soon to hear
// of each other.
test "however wins overlap, each recipe keeps the best stars that any tab has shown" (
  has_older_stars: Bool,
  rounds: Rounds,
) {
  set_time_limit(120s)
  var contents = Contents(), best = [0; 3]
  if has_older_stars {
    contents[progress_key] = `{"best":{"Half and half":2,"Three ways":1}}`
    best = [2, 0, 1]
  }

  for number, round in rounds {
    var tabs = List<BrowserTab>()
    for place, play in round {
      tab = play.win("round {number}, tab {place}", contents)
      expect stars(tab) == 3 - [play.takes_hint, play.uses_spare].count(it => it)
      best[play.recipe - 1] = max(best[play.recipe - 1], stars(tab))
      tabs.push(tab)
    }

    contents = settle(tabs, contents)
    for tab in tabs { expect stars_in_book(tab, [1, 2, 3]) == best }
  }

  expect stars_in_book(open_apart("later", contents, 3), [1, 2, 3]) == best
}
