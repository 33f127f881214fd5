// Taking any drop out of the tray.
import test_tabs { css, open_tab, wait }

import ./playing {
  QuietSpeaker, balances, lemon, load, loaded, offers_drops, open_slowly, pour, poured, soda, stars,
}
import ./speaker { Speaker }
import ./storage_keys { progress_key }

with test_tabs, Speaker = QuietSpeaker {}

test "each of the keys 1 to 5 takes out its drop, and leaves the cups as if it was never poured" {
  set_time_limit(120s)
  drops = [lemon(3, 27), soda(5, 29), lemon(7, 30), soda(2, 26), lemon(1, 28)]
  place = each(0..5)
  (tab, other) = (open_slowly("/?recipe=18"), open_slowly("/?recipe=18"))
  pour(tab, drops)
  tab.press("{place + 1}")
  pour(other, drops.filter(drop => drop != drops[place]))
  expect loaded(tab) == drops[place]
  expect poured(tab) == poured(other) and balances(tab) == balances(other)

  tab.click("Undo")
  expect loaded(tab) == drops[if place == 4 { 3 } else { 4 }]
}

test "the key for an empty place leaves the dropper, a falling drop and Undo's offer alone" {
  tab = open_tab("/?recipe=5")
  tab.click("Drop")
  load(tab, soda(3, 27))
  tab.press("2")
  expect tab.is_visible("Falling…") and loaded(tab) == soda(3, 27)
  for key in ["r", "1"] { tab.press(key) }
  expect offers_drops(tab) and loaded(tab) == soda(3, 27)
}

test "a drop that's in the air lands at once and silently, unless it's the one that's taken out" {
  (key, left) = each(("1", "0 0 0 0 −4 −4 0"), ("2", "0 +4 +4 0 0 0 0"))
  tab = open_tab("/?recipe=5")
  pour(tab, [lemon(8, 20)])
  load(tab, soda(8, 50))
  tab.click("Drop")
  wait(200ms)
  tones = Speaker.play.calls.size
  tab.press(key)
  expect balances(tab) == left and tab.count(css(".falling")) == 0
  wait(3s)
  expect balances(tab) == left and Speaker.play.calls.size == tones
}

test "if the cups match once a drop is out, that's a win with the drops that remain" {
  tab = open_tab("/?recipe=5")
  pour(tab, [lemon(8, 20), lemon(4, 60), soda(8, 50)])
  tab.press("2")
  expect tab.is_visible("You made it in 2 drops.") and stars(tab) == 3
  expect tab.stored(:local, progress_key) == `{"best":{"Sweet and sour":3}}`
}
