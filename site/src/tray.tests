import test_tabs { BrowserTab, css, open_blank_tab, open_tab, wait }

import ./playing {
  QuietSpeaker, ask, balances, friends_par_one, hold, lemon, loaded, open_slowly, pour, poured,
  soda, tray, tray_drop,
}
import ./speaker { Speaker }

with test_tabs, Speaker = QuietSpeaker {}

test "every kind of puzzle shows each drop's size and mark, on a button that takes it out" {
  tab = open_tab(each("/?recipe=18", "/?special", friends_par_one))
  pour(tab, [lemon(1, 27), soda(12, 33)])
  expect tray(tab) == ["+1 at 27", "−12 at 33"]
  tab.click("Take out drop 1: Lemon juice, 1 unit at mark 27")
  expect tray(tab) == ["−12 at 33"] and loaded(tab) == lemon(1, 27)
  expect tab.is_focused(css(".tray ol"))
}

test "a double click takes one drop out of the workshop, in both tabs and for good" {
  set_time_limit(120s)
  (first, second) = (open_slowly("/?make"), open_tab("/?make"))
  pour(first, [lemon(12, 34), soda(5, 10), soda(7, 60)])
  before = first.screen()
  first.press("4")
  expect first.screen() == before

  first.double_click(tray_drop(1))
  for tab in [first, second] {
    expect balances(tab) == "0 −5 0 0 0 −7 0" and tray(tab) == ["−5 at 10", "−7 at 60"]
  }

  expect loaded(first) == lemon(12, 34)
  first.click("Undo")
  expect balances(first) == "0 −5 0 0 0 0 0"
  first.reload()
  expect balances(first) == "0 −5 0 0 0 0 0"
}

type Press = double_click | double_tap | held_enter | held_space

fn press_twice(tab: BrowserTab, target: Str, press: Press) {
  match press {
    :double_click => tab.double_click(target)
    :double_tap => for _ in 0..2 {
      tab.tap(target)
      wait(150ms)
    }
    :held_enter | :held_space => {
      tab.focus(target)
      hold(tab, if press == :held_enter { "enter" } else { "space" }, 3, 400ms)
    }
  }
}

test "of three equal drops, any double press takes out one, and a later press another" {
  set_time_limit(120s)
  tab = open_blank_tab()
  tab.add_touch_screen()
  tab.visit("/?recipe=18")
  tab.set_frame_rate(2)
  pour(tab, [lemon(8, 28); 3])
  press_twice(tab, tray_drop(1), Press.all[each(0..Press.all.size)])
  expect poured(tab) == "+8 +8"
  wait(1s)
  tab.click(tray_drop(1))
  expect poured(tab) == "+8"
}

test "a double press that wins doesn't go on to press what the win puts in the tray's place" {
  set_time_limit(120s)
  tab = open_slowly("/?recipe=5")
  tab.resize(390, 900)
  pour(tab, [soda(4, 28), lemon(8, 20), soda(8, 50)])
  press_twice(tab, tray_drop(1), each(Press.double_click, :held_enter, :held_space))
  expect tab.is_visible("You made it in 2 drops.")
}

test "in a small window, a double click pours nothing when the hint's going makes the page scroll" {
  set_time_limit(120s)
  tab = open_slowly("/?recipe=18")
  tab.resize(320, 640)
  pour(tab, [soda(12, 28); 3])
  ask(tab)
  tab.scroll_by(css("html"), 0.0, 1000.0)
  place = tab.bounding_box(tray_drop(3))
  tab.double_click(tray_drop(3))
  expect tab.bounding_box(tray_drop(1)).y > place.y + 30.0
  expect poured(tab) == "−12 −12" and loaded(tab) == soda(12, 28)
}
