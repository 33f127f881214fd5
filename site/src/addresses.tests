// Which recipe an address shows, as the player reloads and moves through the tab's history.
import test_tabs { BrowserTab, css }

import ./playing { QuietSpeaker, balances, lemon, open_slowly, pour, tray }
import ./speaker { Speaker }

with test_tabs, Speaker = QuietSpeaker {}

fn series(tab: BrowserTab) -> Text { tab.texts(css("hgroup p")).join("") }

test "a reload keeps the recipe that the plain address chose, and its drop" {
  tab = open_slowly("/")
  pour(tab, [lemon(10, 30)])
  tab.click("Play again")
  pour(tab, [lemon(3, 10)])
  tab.reload()
  expect series(tab) == "Recipe 1 of 18"
  expect tray(tab) == ["+3 at 10"] and balances(tab) == "0 +3 0 0 0 0 0"
  expect series(open_slowly("/")) == "Recipe 2 of 18"
}

test "Back goes to the recipe that the plain address chose, even after a reload" {
  tab = open_slowly("/")
  pour(tab, [lemon(10, 30)])
  tab.click("Next recipe")
  tab.reload()
  tab.back()
  expect series(tab) == "Recipe 1 of 18"
  expect balances(tab) == "0 0 0 0 0 0 0" and tab.count(css(".recipe-card .earned")) == 3
  tab.forward()
  expect series(tab) == "Recipe 2 of 18"
}

test "one press of Back leaves the plain address" {
  tab = open_slowly("/?make")
  tab.visit("/")
  expect series(tab) == "Recipe 1 of 18"
  tab.back()
  expect series(tab) == "Free play"
}
