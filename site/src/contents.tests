import test_tabs { css, open_tab }

import ./playing { QuietSpeaker, book_total, lemon, pour, soda, stars_in_book }
import ./speaker { Speaker }
import ./storage_keys { progress_key }

with test_tabs, Speaker = QuietSpeaker {}

test "the book lists each recipe's colors and par, and opens the one that's chosen" {
  tab = open_tab("/")
  tab.click("Recipes")
  expect tab.is_visible("0 of 54 stars") and tab.count(css("dialog a")) == 18
  expect tab.texts(css("a[href='?recipe=14'] :is(b, small)")) == ["14. Watermelon", "3 drops"]
  expect tab.count(css("a[href='?recipe=14'] .green")) == 4
  expect tab.count(css("a[href='?recipe=14'] .pink:nth-child(4)")) == 1

  tab.click(css("a[href='?recipe=14']"))
  expect tab.count(css("dialog")) == 0 and tab.texts(css("h2")) == ["Watermelon"]
}

test "the book keeps the best stars for each recipe, after a reload and in another tab" {
  tab = open_tab("/")
  other = open_tab("/?recipe=2")
  pour(tab, [lemon(8, 30)])
  tab.click("Play again")
  pour(tab, [lemon(4, 25), lemon(4, 35)])
  pour(other, [soda(4, 35), soda(1, 45)])

  tab.reload()
  expect book_total(tab) == "5 of 54 stars" and stars_in_book(tab, [1, 2, 3]) == [3, 2, 0]
}

test "saved progress that makes no sense is ignored" {
  tab = open_tab("/")
  tab.store(:local, progress_key, each("soup", `{"best":{"Fountain":99}}`))
  tab.reload()
  tab.click("Recipes")
  expect tab.is_visible("0 of 54 stars")
}
