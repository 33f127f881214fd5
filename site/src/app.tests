import test_tabs { css, open_tab }

import ./playing { QuietSpeaker, friends_par_one, pour, soda, tags }
import ./speaker { Speaker }

with test_tabs, Speaker = QuietSpeaker {}

test "the first recipe shows its peg, seven purple cups and the colors to make" {
  tab = open_tab("/")
  expect tab.attribute(css(".peg"), "transform") == "translate(300 360)"
  expect tab.count(css(".cup.purple")) == 7
  expect tags(tab) == "purple purple pink pink purple purple purple"
  expect tab.texts(css(".order small")) == ["0", "0", "≥ +4", "≥ +4", "0", "0", "0"]
  expect tab.count(css(".order .tick")) == 5
}

test "a friend's link opens their puzzle, and winning it saves nothing" {
  tab = open_tab(friends_par_one)
  expect tags(tab) == "purple purple green green purple purple purple"
  pour(tab, [soda(8, 30)])
  expect tab.is_visible("Chef's kiss!") and tab.stored_keys(:local).is_empty()
  tab.click("Try the recipes")
  expect tab.texts(css("h2")) == ["Half and half"]
}

test "a link that's damaged, or that asks for nothing, says so" {
  code = each("", "soup", "0000000000100000000001010a", "0000000000100000000000")
  tab = open_tab("/?puzzle={code}")
  expect tab.is_visible("That link has been spilled")
  tab.click("Try the recipes")
  expect tab.texts(css("h2")) == ["Half and half"]
}

test "clicking about at random never breaks the page" {
  set_time_limit(120s)
  tab = open_tab(each("/?recipe=9", "/?make"))
  tab.run_random_steps(60)
  expect tab.count(css(".cup")) == 7
}
