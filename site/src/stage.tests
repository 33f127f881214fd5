import test_tabs { css, open_tab }

import ./playing { QuietSpeaker, aimed_mark, forecast, lemon, load, point_at_mark }
import ./speaker { Speaker }

with test_tabs, Speaker = QuietSpeaker {}

test "dragging aims the dropper, and just passing over the board doesn't" {
  tab = open_tab("/")
  point_at_mark(tab, 50)
  expect aimed_mark(tab) == 28 and tab.count(css(".cue")) == 1
  tab.pointer_down()
  expect aimed_mark(tab) == 50 and tab.count(css(".cue")) == 0
  point_at_mark(tab, 30)
  tab.pointer_up()
  point_at_mark(tab, 60)
  expect aimed_mark(tab) == 30
  expect tab.attribute(css(".dropper"), "transform") == "translate(300 0)"
  expect tab.texts(css(".bulb text")) == ["30"]
}

test "a right click on the board doesn't aim" {
  tab = open_tab("/?recipe=1")
  tab.right_click(css("#picture"))
  expect aimed_mark(tab) == 28 and tab.is_visible(css(".cue"))
}

test "the dropper stops at the ends of the ruler" {
  tab = open_tab("/")
  point_at_mark(tab, 10)
  tab.pointer_down()
  point_at_mark(tab, -2)
  tab.pointer_up()
  tab.click("Aim left")
  expect aimed_mark(tab) == 3
  point_at_mark(tab, 69)
  tab.pointer_down()
  tab.pointer_up()
  tab.click("Aim right")
  expect aimed_mark(tab) == 67
}

test "the guide follows the aim, the size and the liquid" {
  tab = open_tab("/")
  for _ in 15..28 { tab.click("Aim left") }
  expect forecast(tab) == ["cup 2 +8 pink"] and tab.count(css(".streams path")) == 1
  for _ in 15..28 { tab.click("Aim right") }
  expect forecast(tab) == ["cup 3 +6 pink", "cup 4 +2 magenta"]
  expect tab.count(css(".streams path")) == 3 and tab.texts(css(".streams text")) == ["8"]

  tab.type("Size", "4")
  tab.click("Soda water")
  expect tab.is_visible("4 units") and tab.texts(css(".hanging text")) == ["4"]
  expect forecast(tab) == ["cup 3 −3 blue", "cup 4 −1 blue"]
  expect tab.attribute(css("#picture"), "aria-valuetext") == "Mark 28: −3 in cup 3, −1 in cup 4"
}

test "a touch that's interrupted puts the dropper back, and a second finger doesn't move it" {
  tab = open_tab("/")
  tab.finger_down(css("#picture"), 400.0, 300.0)
  tab.finger_move(css("#picture"), 500.0, 300.0)
  tab.finger_down(css("#picture"), 100.0, 300.0, finger: 2)
  expect aimed_mark(tab) == 50
  tab.cancel_touch()
  expect aimed_mark(tab) == 28

  tab.finger_down(css("#picture"), 200.0, 300.0)
  tab.finger_up()
  expect aimed_mark(tab) == 20
}

test "the guide draws a stream to the peg, and one from there into each cup" {
  tab = open_tab("/")
  load(tab, lemon(12, 30))
  expect [1, 2, 3].map(n => tab.attribute(css(".streams path:nth-of-type({n})"), "d") else "") == [
    "M 300 128 Q 300 128 300 164 V 320",
    "M 300 320 Q 364 320 364 396 V 548 C 364 564 364 580 364 596",
    "M 300 320 Q 236 320 236 396 V 548 C 236 564 236 580 236 596",
  ]
}
