import test_tabs { css, open_tab, wait }

import ./playing { QuietSpeaker, aimed_mark, balances, forecast, lemon, loaded, pour }
import ./speaker { Speaker }

with test_tabs, Speaker = QuietSpeaker {}

test "each hint loads the dropper, and following them all wins two stars" {
  tab = open_tab("/?recipe=6")
  tab.click("Hint (costs a star)")
  expect forecast(tab) == ["cup 2 +4 pink", "cup 4 +6 pink"]
  tab.click("Another hint")
  expect tab.texts(css(".hint")) == ["+10 at mark 26", "−10 at mark 42"]
  expect not tab.is_visible("Another hint")
  tab.click("Drop")
  wait(3s)
  tab.click("Lemon juice, 10 units at mark 26")
  expect aimed_mark(tab) == 26
  tab.click("Drop")
  wait(3s)
  expect tab.count(css(".victory .earned")) == 2
}

test "starting over doesn't win back a hint's star, but playing again does" {
  tab = open_tab("/")
  tab.click("Hint (costs a star)")
  pour(tab, [lemon(1, 30)])
  tab.click("Start over")
  pour(tab, [lemon(4, 25), lemon(4, 35)])
  expect tab.count(css(".victory .earned")) == 1
  tab.click("Play again")
  expect tab.count(css(".hint")) == 0
  pour(tab, [lemon(8, 30)])
  expect tab.count(css(".victory .earned")) == 3
}

test "playing again takes the hint's answer out of the dropper, but it can be set up again" {
  tab = open_tab("/?recipe=1")
  tab.click("Hint (costs a star)")
  tab.click("Drop")
  wait(3s)
  expect tab.count(css(".victory .earned")) == 2
  tab.click("Play again")
  expect loaded(tab) == lemon(8, 28) and tab.is_disabled("Undo")
  tab.press("z")
  expect loaded(tab) == lemon(8, 28) and balances(tab) == "0 0 0 0 0 0 0"

  tab.click("Drop")
  wait(3s)
  expect balances(tab) == "0 0 +6 +2 0 0 0" and tab.count(css(".victory")) == 0
  tab.click("Undo")
  pour(tab, [lemon(10, 30)])
  expect tab.count(css(".victory .earned")) == 3
}
