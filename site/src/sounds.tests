import test_tabs { open_tab, wait }

import ./playing {
  QuietSpeaker, ask, balances, lemon, open_slowly, pour, soda, stars, stars_on_card,
}
import ./pouring { Drop }
import ./storage_keys { muted_key, open_with }

with test_tabs, Speaker = QuietSpeaker {}

test "a drop plinks on its peg and plops into two cups, and a win plays the fanfare" {
  tab = open_tab("/")
  pour(tab, [lemon(8, 30)])
  expect Speaker.play.calls.map(call => call.args.tone.seconds)
    == [0.25, 0.14, 0.14, 0.7, 0.7, 0.7, 0.7]
}

test "the sound stays off after a reload, until it's turned on again" {
  tab = open_tab("/")
  tab.click("Turn the sound off")
  tab.reload()
  pour(tab, [lemon(1, 15)])
  expect Speaker.play.calls.is_empty()
  tab.click("Turn the sound on")
  pour(tab, [lemon(1, 15)])
  expect Speaker.play.calls.size == 1
}

test "a damaged choice of sound leaves the sound on, and it can still be turned off" {
  tab = open_with(muted_key, "soup")
  tab.click("Turn the sound off")
  tab.reload()
  expect tab.is_visible("Turn the sound on")
}

test "with less motion a drop makes one plop, and it's the sound's own switch that silences it" {
  tab = open_tab("/?recipe=1")
  tab.set_reduced_motion(true)
  pour(tab, [lemon(8, 28)])
  expect Speaker.play.calls.map(call => call.args.tone.seconds) == [0.14]

  tab.click("Turn the sound off")
  tab.click("Undo")
  pour(tab, [lemon(8, 28)])
  expect Speaker.play.calls.size == 1

  tab.set_reduced_motion(false)
  tab.click("Turn the sound on")
  tab.click("Undo")
  pour(tab, [lemon(8, 28)])
  expect Speaker.play.calls[1..].map(call => call.args.tone.seconds) == [0.25, 0.14, 0.14]
}

// The lengths that tell the tones apart.
const plink = 0.25
const plop = 0.14
const fanfare_note = 0.7

test "with or without motion, each drop is heard when it's poured, and not when it's brought back" {
  set_time_limit(120s)
  is_still = each(true, false)
  is_sound_off = each(true, false)

  // One drop misses the peg, one rolls off it, and the last is split and wins.
  (drop, impacts, tune): (Drop, List<F64>, List<F64>) = each(
    (soda(12, 20), [plop], []),
    (lemon(1, 29), [plink, plop], []),
    (lemon(8, 30), [plink, plop, plop], List.filled(4, fanfare_note)),
  )

  tab = open_slowly("/?recipe=1", frame_rate: 20)
  tab.set_reduced_motion(is_still)
  if is_sound_off { tab.click("Turn the sound off") }
  pour(tab, [drop])
  for key in ["r", "z"] { tab.press(key) }
  wait(2s)

  landing: List<F64> = if is_still { [plop] } else { impacts }
  expect Speaker.play.calls.map(call => call.args.tone.seconds)
    == if is_sound_off { [] } else { landing + tune + tune }
}

fn fanfare_notes() -> Size {
  Speaker.play.calls.count(call => call.args.tone.seconds == fanfare_note)
}

test "a one-star win has a fanfare of two notes, and a two-star win has one of three" {
  tab = open_slowly("/?recipe=1")
  ask(tab)
  pour(tab, [lemon(1, 30), lemon(10, 30)])
  expect balances(tab) == "0 0 +5 +6 0 0 0" and tab.is_visible("That's the one!")
  expect fanfare_notes() == 2

  tab.click("Play again")
  ask(tab)
  pour(tab, [lemon(10, 30)])
  expect tab.is_visible("Nicely mixed!") and stars_on_card(tab) == 2
  expect fanfare_notes() == 2 + 3
}

test "turning the sound off in one tab silences another" {
  (first, second) = (open_tab("/?recipe=1"), open_tab("/?recipe=2"))
  first.click("Turn the sound off")
  expect second.is_visible("Turn the sound on")
  pour(second, [soda(9, 37)])
  expect balances(second) == "0 0 0 −8 −1 0 0" and stars(second) == 3
  expect Speaker.play.calls.is_empty()
}
