import test_tabs { css, open_tab, wait }

import ./playing { QuietSpeaker, balances, book_total, fresh_cups, lemon, load, pour, soda, stars }
import ./speaker { Speaker }
import ./storage_keys {
  draft_key, muted_key, not_saved, one_peg_draft, open_with, progress_key, receipt_key,
}

with test_tabs, Speaker = QuietSpeaker {}

test "stars from an earlier visit are read, and a special's don't count toward the book" {
  tab = open_with(
    progress_key,
    `{"best":{"Half and half":1,"Gingham":3,"Special of 2027-02-28":2}}`,
  )
  expect tab.texts(css("h2")) == ["Just a shaving"] and book_total(tab) == "4 of 54 stars"
}

test "with stars that can't be read, the book starts afresh, and a win sets the old text aside" {
  damaged = each("", "soup", "null", "[3]", `{"best":[3]}`, `{"best":{"Fountain":3,"Ging`)
  tab = open_with(progress_key, damaged)
  expect book_total(tab) == "0 of 54 stars" and tab.stored(:local, progress_key) == damaged

  pour(tab, [lemon(8, 30)])
  expect tab.stored(:local, progress_key) == `{"best":{"Half and half":3}}`
  expect tab.stored(:local, "{progress_key}.unread") == damaged
  tab.reload()
  expect book_total(tab) == "3 of 54 stars"
}

test "one damaged result doesn't cost the other recipes their stars" {
  bad = each("0", "4", "-1", "2.5", `"three"`, "null")
  damaged = `{"best":{"Fountain":2,"Gingham":` + bad + `,"Watermelon":3}}`
  tab = open_with(progress_key, damaged)
  expect book_total(tab) == "5 of 54 stars"

  pour(tab, [lemon(8, 30)])
  expect tab.stored(:local, progress_key)
    == `{"best":{"Fountain":2,"Watermelon":3,"Half and half":3}}`
  expect tab.stored(:local, "{progress_key}.replaced") == damaged
}

test "a name that's saved twice keeps its better result, and costs the others nothing" {
  twice = each(`"Gingham":1,"Gingham":3`, `"Gingham":3,"Gingham":1`, `"Gingham":3,"Gingham":9`)
  tab = open_with(progress_key, `{"best":{"Fountain":2,` + twice + `}}`)
  expect book_total(tab) == "5 of 54 stars"
}

test "a receipt counts without the list of results, unless it makes no sense" {
  tab = open_with(progress_key, "soup")
  for name in ["2.Fountain", "1.Fountain", "4.Gingham", "0.Gingham", "Watermelon", "3.", ""] {
    tab.store(:local, receipt_key(name), "1")
  }

  tab.reload()
  expect book_total(tab) == "2 of 54 stars"
}

test "a win leaves just its own receipt, however many stars were saved before" {
  tab = open_with(progress_key, `{"best":{"Fountain":2,"Gingham":3}}`)
  pour(tab, [lemon(8, 30)])
  expect tab.stored_keys(:local) == [progress_key, receipt_key("3.Half and half")]
}

test "a damaged draft gives way to a fresh board" {
  tab = open_with(draft_key, each("soup", "7", `"00ff"`), address: "/?make")
  expect tab.count(css(".peg")) == 10 and balances(tab) == fresh_cups
  pour(tab, [lemon(3, 5)])
  tab.reload()
  expect balances(tab) == "+3 0 0 0 0 0 0"
}

test "a tab that never heard of another's draft shows it, and doesn't save over it" {
  theirs = one_peg_draft
  tab = open_tab("/")
  tab.store(:local, draft_key, theirs, is_heard: false)
  tab.click("Make your own")
  expect tab.stored(:local, draft_key) == theirs

  pour(tab, [soda(1, 65)])
  expect tab.stored(:local, draft_key) == theirs and balances(tab) == "0 0 +5 +5 0 0 0"
}

test "just looking at the workshop saves nothing, so full storage isn't complained of" {
  tab = open_tab("/")
  tab.set_storage_full(each(true, false))
  tab.click("Make your own")
  expect not tab.is_visible(not_saved) and tab.stored_keys(:local).is_empty()
}

test "a damaged choice of sound leaves the sound on, and it can still be turned off" {
  tab = open_with(muted_key, "soup")
  tab.click("Turn the sound off")
  tab.reload()
  expect tab.is_visible("Turn the sound on")
}

test "with full storage, a win counts for this visit, the player is told, and no stars are lost" {
  tab = open_with(progress_key, `{"best":{"Fountain":2}}`)
  tab.set_storage_full(true)
  pour(tab, [lemon(8, 30)])
  expect tab.is_visible("Chef's kiss!") and tab.is_visible(not_saved)
  expect book_total(tab) == "5 of 54 stars"
  tab.reload()
  expect book_total(tab) == "2 of 54 stars"
}

test "a win that didn't fit is saved with the next one, once there's room" {
  tab = open_tab("/")
  tab.set_storage_full(true)
  pour(tab, [lemon(8, 30)])
  expect tab.is_visible(not_saved) and tab.stored(:local, progress_key) is none

  tab.set_storage_full(false)
  tab.click("Next recipe")
  pour(tab, [soda(9, 37)])
  expect not tab.is_visible(not_saved)
  expect tab.stored(:local, progress_key) == `{"best":{"Half and half":3,"Just a shaving":3}}`
}

test "a tab whose win didn't fit goes on saving after another tab has won" {
  tab = open_tab("/")
  tab.set_storage_full(true)
  pour(tab, [lemon(8, 30)])
  tab.set_storage_full(false)
  pour(open_tab("/?recipe=3"), [lemon(7, 32)])

  tab.click("Next recipe")
  pour(tab, [soda(9, 37)])
  expect not tab.is_visible(not_saved)
  tab.reload()
  expect book_total(tab) == "9 of 54 stars"
}

test "a win that didn't fit is saved on leaving, if there's room by then" {
  tab = open_tab("/")
  tab.set_storage_full(true)
  pour(tab, [lemon(8, 30)])
  tab.set_storage_full(false)
  if each(true, false) { tab.hide() } else { tab.reload() }
  expect tab.stored(:local, progress_key) == `{"best":{"Half and half":3}}`
}

test "with full storage, a draft can still be tried, and is saved by an edit once there's room" {
  tab = open_tab("/")
  tab.set_storage_full(true)
  tab.click("Make your own")
  pour(tab, [lemon(3, 5)])
  expect tab.is_visible(not_saved)
  tab.click("Try it")
  tab.back()
  expect balances(tab) == "+3 0 0 0 0 0 0"

  tab.set_storage_full(false)
  pour(tab, [soda(1, 65)])
  tab.reload()
  expect balances(tab) == "+3 0 0 0 0 0 −1"
}

test "a win keeps what another tab saved, even if this one never heard of it" {
  tab = open_tab("/")
  tab.store(:local, progress_key, `{"best":{"Half and half":3,"Fountain":2}}`, is_heard: false)
  pour(tab, [lemon(4, 25), lemon(4, 35)])
  expect stars(tab) == 2
  expect tab.stored(:local, progress_key) == `{"best":{"Half and half":3,"Fountain":2}}`
}

test "two tabs whose drops land together both keep their stars" {
  tabs = [open_tab("/?recipe=1"), open_tab("/?recipe=2")]
  load(tabs[0], lemon(8, 30))
  load(tabs[1], soda(9, 37))
  for tab in tabs { tab.click("Drop") }
  wait(3s)
  for tab in tabs { expect book_total(tab) == "6 of 54 stars" }
}

test "the sound button and the workshop leave the stars alone" {
  stars = `{"best":{"Fountain":2}}`
  tab = open_with(progress_key, stars, address: "/?make")
  tab.click("Turn the sound off")
  pour(tab, [lemon(3, 5)])
  expect tab.stored_keys(:local).size == 3 and tab.stored(:local, progress_key) == stars
}
