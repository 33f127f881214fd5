import test_tabs { open_tab }

import ./playing { QuietSpeaker, lemon, pour }

with test_tabs, Speaker = QuietSpeaker {}

test "a drop plinks on its peg and plops into two cups, and a win plays the fanfare" {
  tab = open_tab("/")
  pour(tab, [lemon(8, 30)])
  expect Speaker.play.calls.map(call => call.args.tone.seconds)
    == [0.25, 0.14, 0.14, 0.7, 0.7, 0.7, 0.7]
}

test "the sound stays off after a reload, until it's turned on again" {
  tab = open_tab("/")
  tab.click("Turn the sound off")
  tab.reload()
  pour(tab, [lemon(1, 15)])
  expect Speaker.play.calls.is_empty()
  tab.click("Turn the sound on")
  pour(tab, [lemon(1, 15)])
  expect Speaker.play.calls.size == 1
}

test "with less motion a drop makes one plop, and it's the sound's own switch that silences it" {
  tab = open_tab("/?recipe=1")
  tab.set_reduced_motion(true)
  pour(tab, [lemon(8, 28)])
  expect Speaker.play.calls.map(call => call.args.tone.seconds) == [0.14]

  tab.click("Turn the sound off")
  tab.click("Undo")
  pour(tab, [lemon(8, 28)])
  expect Speaker.play.calls.size == 1

  tab.set_reduced_motion(false)
  tab.click("Turn the sound on")
  tab.click("Undo")
  pour(tab, [lemon(8, 28)])
  expect Speaker.play.calls[1..].map(call => call.args.tone.seconds) == [0.25, 0.14, 0.14]
}
