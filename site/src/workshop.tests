import test_tabs { css, open_tab, wait }

import ./playing {
  QuietSpeaker, balances, book_total, fresh_cups, lemon, load, open_slowly, pour, soda, stars, tags,
}
import ./speaker { Speaker }

with test_tabs, Speaker = QuietSpeaker {}

test "moving a peg recolors the cups, even while a drop is falling" {
  tab = open_tab("/")
  tab.click("Make your own")
  load(tab, lemon(8, 10))
  tab.click("Move pegs")
  tab.click("Drop")
  wait(100ms)
  tab.click("Peg in row 5, hole 1")
  expect balances(tab) == "+4 +4 0 0 0 0 0" and tab.count(css(".falling")) == 0
  expect tags(tab) == "pink pink purple purple purple purple purple"
  tab.click("Peg in row 5, hole 1")
  expect balances(tab) == "0 +8 0 0 0 0 0"
}

test "there's nothing to send until a cup has changed color" {
  tab = open_tab("/?make")
  expect tab.is_disabled("Copy link") and tab.is_disabled("Try it")
  pour(tab, [lemon(3, 5)])
  expect tab.is_enabled("Copy link") and tab.is_enabled("Try it")
  pour(tab, [soda(3, 5)])
  expect tab.is_disabled("Copy link")
    and tab.has_text(css(".recipe-card"), "Everything has canceled")
  pour(tab, [soda(1, 5), soda(1, 5)])
  expect tab.is_disabled("No drops left")
}

test "a copied link gives a friend the same pegs and colors, and fresh cups" {
  tab = open_tab("/?make")
  tab.click("Move pegs")
  tab.click("Peg in row 5, hole 1")
  pour(tab, [lemon(8, 10), soda(2, 65)])
  tab.click("Copy link")
  expect tab.is_visible("The link is copied. Send it to a friend!")

  (site, some(query)) = (tab.copied() else "").cut('?') else panic("the link has no query")
  expect site.starts_with("http")
  friend = open_tab("/?{query}", browser: "friend")
  expect tags(friend) == "pink pink purple purple purple purple blue"
  expect friend.count(css(".peg")) == 11 and balances(friend) == fresh_cups
  pour(friend, [soda(1, 65), lemon(12, 10)])
  expect friend.is_visible("Chef's kiss!")
}

test "pressing a peg in the picture pulls that peg out" {
  tab = open_tab("/?make")
  tab.click("Move pegs")
  peg = tab.bounding_box(css(".peg[transform='translate(500 436)'] .dowel"))
  button = tab.bounding_box("Peg in row 4, hole 9")
  expect (peg.x + peg.width / 2.0).is_near(button.x + button.width / 2.0, 1.0)
  expect (peg.y + peg.height / 2.0).is_near(button.y + button.height / 2.0, 1.0)
  tab.click("Peg in row 4, hole 9")
  expect tab.count(css(".peg")) == 9 and tab.count(css(".peg[transform='translate(500 436)']")) == 0
}

test "Try it opens a friend's puzzle, whose stars don't count even if it's just like a recipe" {
  tab = open_slowly("/?make")
  status = css(".recipe-card [role=status]")
  expect tab.texts(status)
    == ["Move the pegs, pour up to 4 drops, and dare a friend to match your colors."]
  pour(tab, [lemon(12, 34)])
  expect tab.texts(status)
    == ["Your friend will get these pegs and these colors, and has to find the drops."]

  tab.click("Try it")
  expect tab.address() == "/?puzzle=0020005000a80154000001000c22"
  expect tab.title() == "Homemade · Pink, Purple, Green"
  pour(tab, [lemon(12, 34)])
  expect stars(tab) == 3 and book_total(tab) == "0 of 54 stars"
}
