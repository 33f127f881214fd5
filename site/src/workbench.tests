import test_tabs { BrowserTab, css, open_tab, wait }

import ./playing {
  QuietSpeaker, aimed_mark, balances, colors, forecast, fresh_cups, lemon, load, open_slowly, pour,
  soda,
}
import ./speaker { Speaker }

with test_tabs, Speaker = QuietSpeaker {}

test "a drop splits on the peg, and the cups change only when its pieces land" {
  tab = open_tab("/")
  load(tab, lemon(8, 28))
  tab.click("Drop")
  wait(200ms)
  expect tab.texts(css(".droplet text")) == ["8"] and forecast(tab).is_empty()
  wait(550ms)
  expect tab.texts(css(".droplet text")) == ["6", "2"]

  // By now the six units have swerved to 48 left of the peg, and the two to 71 right of it.
  expect tab.count(css(".droplet[transform^='translate(252.0 ']", text: "6")) == 1
  expect tab.count(css(".droplet[transform^='translate(371.0 ']", text: "2")) == 1
  expect balances(tab) == fresh_cups
  wait(1s)
  expect tab.count(css(".falling .droplet")) == 0
  expect balances(tab) == "0 0 +6 +2 0 0 0"
  expect colors(tab) == "purple purple pink magenta purple purple purple"
  expect tab.texts(css(".order .met b")).join(" ") == "purple purple pink purple purple purple"
}

test "soda cancels lemon, as the forecast said that it would" {
  tab = open_tab("/")
  pour(tab, [lemon(8, 28)])
  load(tab, soda(12, 30))
  expect forecast(tab) == ["cup 3 −6 purple", "cup 4 −6 green"]
  pour(tab, [soda(12, 30)])
  expect balances(tab) == "0 0 0 −4 0 0 0"
  expect colors(tab) == "purple purple purple green purple purple purple"
  expect tab.texts(css(".tray li")) == ["+8 at 28", "−12 at 30"]
  expect tab.texts(css(".order .sr-only"))[3] == "The cup is green, at −4."
}

test "pressing Drop twice pours once" {
  tab = open_tab("/")
  tab.double_click("Drop")
  wait(3s)
  expect balances(tab) == "0 0 +6 +2 0 0 0" and tab.texts(css(".tray li")) == ["+8 at 28", "spare"]
}

test "changing the dropper doesn't change a drop that's falling" {
  tab = open_tab("/")
  tab.click("Drop")
  wait(200ms)
  load(tab, soda(3, 25))
  wait(2s)
  expect balances(tab) == "0 0 +6 +2 0 0 0"
}

test "when the drops run out, Undo puts the last one back in the dropper" {
  tab = open_tab("/")
  expect tab.is_disabled("Undo") and tab.is_disabled("Start over")
  pour(tab, [lemon(2, 15), soda(5, 9)])
  expect tab.is_disabled("No drops left") and tab.count(css(".hanging")) == 0
  load(tab, lemon(1, 20))
  tab.click("Undo")
  expect balances(tab) == "0 +2 0 0 0 0 0" and tab.is_enabled("Drop")
  expect aimed_mark(tab) == 9 and forecast(tab) == ["cup 1 −5 green"]
}

test "a drop that's taken back in midair never lands" {
  tab = open_tab("/")
  tab.click("Drop")
  wait(300ms)
  tab.click(each("Undo", "Start over"))
  expect tab.count(css(".falling")) == 0
  wait(3s)
  expect balances(tab) == fresh_cups and tab.count(css(".tray .poured")) == 0
}

test "a drop lands even if the tab was hidden while it fell" {
  tab = open_tab("/")
  tab.click("Drop")
  wait(100ms)
  tab.hide()
  wait(1m)
  tab.show()
  wait(100ms)
  expect balances(tab) == "0 0 +6 +2 0 0 0"
}

test "for someone who asks for less motion, a drop lands at once" {
  tab = open_tab("/")
  tab.set_reduced_motion(true)
  tab.click("Drop")
  wait(200ms)
  expect balances(tab) == "0 0 +6 +2 0 0 0"
}

test "for someone who asks for less motion, a double click still pours once" {
  tab = open_tab("/")
  tab.set_reduced_motion(true)
  tab.click("Drop")
  wait(150ms)
  tab.click("Drop")
  wait(1s)
  expect balances(tab) == "0 0 +6 +2 0 0 0" and tab.texts(css(".tray li")) == ["+8 at 28", "spare"]
}

type Trigger = button | letter | space

fn squeeze(tab: BrowserTab, trigger: Trigger) {
  match trigger {
    :button => tab.click("Drop")
    :letter => tab.press("d")
    :space => tab.press_in(css("#picture"), "space")
  }
}

test "however a drop is poured and shown, quick presses pour one, and a later press another" {
  set_time_limit(120s)
  trigger = each(Trigger.button, :letter, :space)
  tab = open_slowly("/?recipe=5", frame_rate: 20)
  if each(true, false) { tab.set_reduced_motion(true) }

  for _ in 0..3 {
    squeeze(tab, trigger)
    wait(200ms)
  }

  expect tab.count(css(".poured")) == 1
  wait(1s)
  squeeze(tab, trigger)
  expect tab.count(css(".poured")) == 2
}
