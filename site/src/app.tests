import test_tabs { css, open_blank_tab, open_tab, wait }

import ./playing {
  QuietSpeaker, balances, book_total, colors, forecast, friends_par_one, lemon, loaded, pour, soda,
  stars, tags, tray,
}
import ./speaker { Speaker }
import ./storage_keys {
  attempt_key, draft_key, muted_key, one_peg_draft, progress_key, receipt_key,
}

with test_tabs, Speaker = QuietSpeaker {}

test "the first recipe shows its peg, seven purple cups and the colors to make" {
  tab = open_tab("/")
  expect tab.attribute(css(".peg"), "transform") == "translate(300 360)"
  expect tab.count(css(".cup.purple")) == 7
  expect tags(tab) == "purple purple pink pink purple purple purple"
  expect tab.texts(css(".order small")) == ["0", "0", "≥ +4", "≥ +4", "0", "0", "0"]
  expect tab.count(css(".order .tick")) == 5
}

// This is README.md's example.
test "a new player wins the first recipe with 10 units of lemon at mark 30" {
  tab = open_tab("/")
  expect tab.title() == "Half and half · Pink, Purple, Green" and loaded(tab) == lemon(8, 28)
  tab.type("Size", "10")
  for _ in 0..2 { tab.click("Aim right") }
  expect forecast(tab) == ["cup 3 +5 pink", "cup 4 +5 pink"]
  tab.click("Drop")
  wait(3s)
  expect balances(tab) == "0 0 +5 +5 0 0 0" and colors(tab) == tags(tab)
  expect tab.is_visible("Chef's kiss!") and stars(tab) == 3 and tab.is_visible("Next recipe")
}

test "each kind of thing that a browser has saved still opens" {
  tab = open_blank_tab()
  attempt = `{"drops":[{"liquid":"lemon","units":3,"mark":10}],"was_hinted":true}`
  tab.store(:local, progress_key, `{"best":{"Half and half":2}}`)
  tab.store(:local, receipt_key("3.Fountain"), "1")
  tab.store(:local, attempt_key("Just a shaving"), attempt)
  tab.store(:local, draft_key, one_peg_draft)
  tab.store(:local, muted_key, "true")

  tab.visit("/")
  expect tab.texts(css("h2")) == ["Just a shaving"]
  expect tray(tab) == ["+3 at 10"] and balances(tab) == "0 +3 0 0 0 0 0"
  expect tab.is_visible("Another hint") and tab.is_visible("Turn the sound on")
  expect book_total(tab) == "5 of 54 stars"

  tab.click("Make your own")
  expect tab.count(css(".peg")) == 1
  expect tray(tab) == ["+10 at 30"] and balances(tab) == "0 0 +5 +5 0 0 0"
}

test "a friend's link opens their puzzle, and winning it saves nothing" {
  tab = open_tab(friends_par_one)
  expect tags(tab) == "purple purple green green purple purple purple"
  pour(tab, [soda(8, 30)])
  expect tab.is_visible("Chef's kiss!") and tab.stored_keys(:local).is_empty()
  tab.click("Try the recipes")
  expect tab.texts(css("h2")) == ["Half and half"]
}

test "a link that's damaged, or that asks for nothing, says so" {
  code = each("", "soup", "0000000000100000000001010a", "0000000000100000000000")
  tab = open_tab("/?puzzle={code}")
  expect tab.is_visible("That link has been spilled")
  tab.click("Try the recipes")
  expect tab.texts(css("h2")) == ["Half and half"]
}

test "clicking about at random never breaks the page" {
  set_time_limit(120s)
  tab = open_tab(each("/?recipe=9", "/?make"))
  tab.run_random_steps(60)
  expect tab.count(css(".cup")) == 7
}
