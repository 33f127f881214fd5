// Saving the stars, and reading what was saved.
import test_tabs { css, open_tab, wait }

import ./playing { QuietSpeaker, book_total, lemon, load, pour, soda, stars, stars_in_book }
import ./speaker { Speaker }
import ./storage_keys { open_with, progress_key, receipt_key }

with test_tabs, Speaker = QuietSpeaker {}

test "the book keeps the best stars for each recipe, after a reload and in another tab" {
  tab = open_tab("/")
  other = open_tab("/?recipe=2")
  pour(tab, [lemon(8, 30)])
  tab.click("Play again")
  pour(tab, [lemon(4, 25), lemon(4, 35)])
  pour(other, [soda(4, 35), soda(1, 45)])

  tab.reload()
  expect book_total(tab) == "5 of 54 stars" and stars_in_book(tab, [1, 2, 3]) == [3, 2, 0]
}

test "stars from an earlier visit are read, and a special's don't count toward the book" {
  tab = open_with(
    progress_key,
    `{"best":{"Half and half":1,"Gingham":3,"Special of 2027-02-28":2}}`,
  )
  expect tab.texts(css("h2")) == ["Just a shaving"] and book_total(tab) == "4 of 54 stars"
}

test "with stars that can't be read, the book starts afresh, and a win sets the old text aside" {
  damaged = each("", "soup", "null", "[3]", `{"best":[3]}`, `{"best":{"Fountain":3,"Ging`)
  tab = open_with(progress_key, damaged)
  expect book_total(tab) == "0 of 54 stars" and tab.stored(:local, progress_key) == damaged

  pour(tab, [lemon(8, 30)])
  expect tab.stored(:local, progress_key) == `{"best":{"Half and half":3}}`
  expect tab.stored(:local, "{progress_key}.unread") == damaged
  tab.reload()
  expect book_total(tab) == "3 of 54 stars"
}

test "one damaged result doesn't cost the other recipes their stars" {
  bad = each("0", "4", "99", "-1", "2.5", `"three"`, "null")
  damaged = `{"best":{"Fountain":2,"Gingham":` + bad + `,"Watermelon":3}}`
  tab = open_with(progress_key, damaged)
  expect book_total(tab) == "5 of 54 stars"

  pour(tab, [lemon(8, 30)])
  expect tab.stored(:local, progress_key)
    == `{"best":{"Fountain":2,"Watermelon":3,"Half and half":3}}`
  expect tab.stored(:local, "{progress_key}.replaced") == damaged
}

test "a name that's saved twice keeps its better result, and costs the others nothing" {
  twice = each(`"Gingham":1,"Gingham":3`, `"Gingham":3,"Gingham":1`, `"Gingham":3,"Gingham":9`)
  tab = open_with(progress_key, `{"best":{"Fountain":2,` + twice + `}}`)
  expect book_total(tab) == "5 of 54 stars"
}

test "a receipt counts without the list of results, unless it makes no sense" {
  tab = open_with(progress_key, "soup")
  for name in ["2.Fountain", "1.Fountain", "4.Gingham", "0.Gingham", "Watermelon", "3.", ""] {
    tab.store(:local, receipt_key(name), "1")
  }

  tab.reload()
  expect book_total(tab) == "2 of 54 stars"
}

test "a win leaves just its own receipt, however many stars were saved before" {
  tab = open_with(progress_key, `{"best":{"Fountain":2,"Gingham":3}}`)
  pour(tab, [lemon(8, 30)])
  expect tab.stored_keys(:local) == [progress_key, receipt_key("3.Half and half")]
}

test "a win keeps what another tab saved, even if this one never heard of it" {
  tab = open_tab("/")
  tab.store(:local, progress_key, `{"best":{"Half and half":3,"Fountain":2}}`, is_heard: false)
  pour(tab, [lemon(4, 25), lemon(4, 35)])
  expect stars(tab) == 2
  expect tab.stored(:local, progress_key) == `{"best":{"Half and half":3,"Fountain":2}}`
}

test "two tabs whose drops land together both keep their stars" {
  tabs = [open_tab("/?recipe=1"), open_tab("/?recipe=2")]
  load(tabs[0], lemon(8, 30))
  load(tabs[1], soda(9, 37))
  for tab in tabs { tab.click("Drop") }
  wait(3s)
  for tab in tabs { expect book_total(tab) == "6 of 54 stars" }
}

test "the sound button and the workshop leave the stars alone" {
  stars = `{"best":{"Fountain":2}}`
  tab = open_with(progress_key, stars, address: "/?make")
  tab.click("Turn the sound off")
  pour(tab, [lemon(3, 5)])
  expect tab.stored_keys(:local).size == 3 and tab.stored(:local, progress_key) == stars
}
