import test_tabs { css, open_tab, wait }

import ./playing { QuietSpeaker, aimed_mark, forecast, lemon, pour }
import ./speaker { Speaker }

with test_tabs, Speaker = QuietSpeaker {}

test "each hint loads the dropper, and following them all wins two stars" {
  tab = open_tab("/?recipe=6")
  tab.click("Hint (costs a star)")
  expect forecast(tab) == ["cup 2 +4 pink", "cup 4 +6 pink"]
  tab.click("Another hint")
  expect tab.texts(css(".hint")) == ["+10 at mark 26", "−10 at mark 42"]
  expect not tab.is_visible("Another hint")
  tab.click("Drop")
  wait(3s)
  tab.click("Lemon juice, 10 units at mark 26")
  expect aimed_mark(tab) == 26
  tab.click("Drop")
  wait(3s)
  expect tab.count(css(".victory .earned")) == 2
}

test "starting over doesn't win back a hint's star, but playing again does" {
  tab = open_tab("/")
  tab.click("Hint (costs a star)")
  pour(tab, [lemon(1, 30)])
  tab.click("Start over")
  pour(tab, [lemon(4, 25), lemon(4, 35)])
  expect tab.count(css(".victory .earned")) == 1
  tab.click("Play again")
  expect tab.count(css(".hint")) == 0
  pour(tab, [lemon(8, 30)])
  expect tab.count(css(".victory .earned")) == 3
}
