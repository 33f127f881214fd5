// Wins that come at the same moment. A browser has no lock on its storage, so each tab saves before
// it has heard of the others, and the last write to each key is the one that stays. A test's tabs
// hear at once, so here each has a browser of its own until `settle`.
import test_tabs { BrowserTab, open_blank_tab }

import ./playing { QuietSpeaker, book_total, lemon, pour, stars }
import ./speaker { Speaker }

with test_tabs, Speaker = QuietSpeaker {}

type Contents = Map<Text, Text>

fn contents_of(tab: BrowserTab) -> Contents {
  Map.of(tab.stored_keys(:local), key => (key, tab.stored(:local, key) else panic("no text")))
}

fn open_apart(browser: Str, contents: Contents, recipe: Int) -> BrowserTab {
  tab = open_blank_tab(browser: browser)
  for key, text in contents { tab.store(:local, key, text) }
  tab.visit("/?recipe={recipe}")
  tab.set_frame_rate(1)
  tab
}

// Makes the changes that each tab has made since `before`, in this order. Every tab then hears of
// the outcome, which is returned.
fn settle(tabs: [BrowserTab], before: Contents) -> Contents {
  var after = copy before
  for tab in tabs {
    own = contents_of(tab)
    after.retain((key, _) => own.has(key) or not before.has(key))
    for key, text in own {
      if before.get(key) != text { after[key] = text }
    }
  }

  for tab in tabs {
    for key in tab.stored_keys(:local) + after.keys() {
      if tab.stored(:local, key) != after.get(key) { tab.store(:local, key, after.get(key)) }
    }
  }

  after
}

fn expect_total_in_either_order(tabs: [BrowserTab], total: Str) {
  _ = settle(if each(true, false) { tabs } else { tabs.reversed() }, Map())
  for tab in tabs {
    expect book_total(tab) == total
    tab.reload()
    expect book_total(tab) == total
  }
}

test "two recipes that are won at the same moment both keep their stars" {
  tabs = [open_apart("first", Map(), 1), open_apart("second", Map(), 7)]
  pour(tabs[0], [lemon(10, 30)])
  pour(tabs[1], [lemon(12, 34)])
  expect tabs.map(tab => stars(tab)) == [3, 3]
  expect_total_in_either_order(tabs, "6 of 54 stars")
}

test "two wins of one recipe at the same moment keep the better" {
  tabs = [open_apart("first", Map(), 1), open_apart("second", Map(), 1)]
  pour(tabs[0], [lemon(10, 30)])
  pour(tabs[1], [lemon(1, 30), lemon(10, 30)])
  expect tabs.map(tab => stars(tab)) == [3, 2]
  expect_total_in_either_order(tabs, "3 of 54 stars")
}
