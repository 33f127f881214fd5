import test_tabs { css, open_tab }

import ./playing { QuietSpeaker }
import ./speaker { Speaker }

with test_tabs, Speaker = QuietSpeaker {}

test "the book lists each recipe's colors and par, and opens the one that's chosen" {
  tab = open_tab("/")
  tab.click("Recipes")
  expect tab.is_visible("0 of 54 stars") and tab.count(css("dialog a")) == 18
  expect tab.texts(css("a[href='?recipe=14'] :is(b, small)")) == ["14. Watermelon", "3 drops"]
  expect tab.count(css("a[href='?recipe=14'] .green")) == 4
  expect tab.count(css("a[href='?recipe=14'] .pink:nth-child(4)")) == 1

  tab.click(css("a[href='?recipe=14']"))
  expect tab.count(css("dialog")) == 0 and tab.texts(css("h2")) == ["Watermelon"]
}
