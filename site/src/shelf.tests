// Leaving a puzzle, and coming back to it.
import clock { FakeClock }
import test_tabs { css, open_tab, role, wait }

import ./playing {
  QuietSpeaker, ask, balances, fresh_cups, friends_par_four, hint, leave_site_and_wake, lemon, load,
  loaded, open_from_book, open_slowly, pour, soda, stars, stars_in_book, tray,
}
import ./speaker { Speaker }
import ./storage_keys { attempt_key, not_saved }

with test_tabs, Speaker = QuietSpeaker {}

test "a reload brings the drops back landed and silent, until they've won" {
  tab = open_slowly("/?recipe=18")
  pour(tab, [lemon(10, 12), soda(11, 41), lemon(12, 56)])
  tones = Speaker.play.calls.size
  tab.reload()
  expect tray(tab) == ["+10 at 12", "−11 at 41", "+12 at 56"]
  expect balances(tab) == "+6 0 +4 −6 +4 −4 +7"
  expect tab.texts(css(".verdict")) == ["6 of 7 match, with 2 drops left."]
  wait(3s)
  expect Speaker.play.calls.size == tones

  pour(tab, [soda(10, 26)])
  expect stars(tab) == 3 and Speaker.play.calls.size >= tones + 4
  tab.reload()
  expect balances(tab) == fresh_cups and stars_in_book(tab, [18]) == [3]
}

test "each recipe has its own attempt, and the dropper opens as it always does" {
  tab = open_slowly("/?recipe=13")
  pour(tab, [soda(12, 12)])
  open_from_book(tab, 9)
  expect balances(tab) == fresh_cups
  pour(tab, [lemon(10, 17)])
  tab.back()
  expect balances(tab) == "−7 −2 −3 0 0 0 0" and loaded(tab) == lemon(8, 28)
  open_from_book(tab, 9)
  expect balances(tab) == "+2 +5 +2 +1 0 0 0"
}

test "a drop that's taken out stays out, and cleared drops can't be brought back after a reload" {
  tab = open_slowly("/?recipe=9")
  pour(tab, [lemon(10, 17), soda(10, 54)])
  tab.press("1")
  tab.reload()
  expect tray(tab) == ["−10 at 54"] and balances(tab) == "0 0 0 −1 −1 −4 −4"
  tab.click("Start over")
  tab.reload()
  expect balances(tab) == fresh_cups and tab.is_disabled("Undo")
}

test "a full tray comes back full, and Undo takes back its last drop" {
  tab = open_slowly("/?recipe=5")
  pour(tab, [lemon(9, 20), lemon(8, 20), lemon(4, 60)])
  tab.reload()
  expect balances(tab) == "0 +8 +9 0 0 +4 0" and tab.is_disabled("No drops left")
  tab.click("Undo")
  expect balances(tab) == "0 +8 +9 0 0 0 0" and loaded(tab) == lemon(4, 60)
}

test "a winning drop that was left in the air wins on coming back, silently, and just once" {
  tab = open_slowly("/?recipe=5")
  pour(tab, [lemon(8, 20)])
  load(tab, soda(8, 50))
  tab.click("Drop")
  tab.click("Make your own")
  wait(3s)
  expect tray(tab).is_empty() and stars_in_book(tab, [5]) == [0]

  tones = Speaker.play.calls.size
  open_from_book(tab, 5)
  expect balances(tab) == "0 +4 +4 0 −4 −4 0" and stars(tab) == 3 and stars_in_book(tab, [5]) == [3]
  expect Speaker.play.calls.size == tones
  tab.reload()
  expect balances(tab) == fresh_cups and stars_in_book(tab, [5]) == [3]
}

// The clock starts at noon UTC on January 9, 2027.
test "the special is kept for its day" with Clock = FakeClock { ms: 1_799_496_000_000 } {
  tab = open_slowly("/?special")
  pour(tab, [lemon(12, 34)])
  tab.reload()
  expect tab.is_visible("January 9") and balances(tab) == "0 0 0 +12 0 0 0"
  wait(24h)
  if each(true, false) { tab.reload() } else { tab.click("Today's special") }
  expect tab.is_visible("January 10") and balances(tab) == fresh_cups
}

test "two tabs go on with their own drops, and a third opens with those that changed last" {
  (first, second) = (open_slowly("/?recipe=13"), open_slowly("/?recipe=13"))
  pour(first, [soda(12, 12)])
  pour(second, [soda(9, 56)])
  expect balances(first) == "−7 −2 −3 0 0 0 0" and balances(second) == "0 0 0 0 −2 −1 −6"
  expect tray(open_tab("/?recipe=13")) == ["−9 at 56"]
}

test "a friend's puzzle keeps nothing" {
  tab = open_slowly(friends_par_four)
  pour(tab, [lemon(5, 5)])
  ask(tab)
  expect balances(tab) == "+5 0 0 0 0 0 0" and tab.stored_keys(:local).is_empty()
  tab.reload()
  expect balances(tab) == fresh_cups and tab.is_visible("Hint (costs a star)")
}

test "a hint still costs its star after a reload, but not after leaving the win" {
  tab = open_slowly("/?recipe=5")
  pour(tab, [lemon(8, 20)])
  ask(tab)
  tab.reload()
  expect hint(tab) == "" and loaded(tab) == lemon(8, 28) and tab.is_visible("Another hint")
  pour(tab, [soda(8, 50)])
  expect stars(tab) == 2

  if each(true, false) { tab.click("Play again") }
  tab.reload()
  pour(tab, [lemon(8, 20), soda(8, 50)])
  expect stars(tab) == 3
}

test "a damaged attempt opens as fresh cups, and costs the others nothing" {
  tab = open_slowly("/?recipe=13")
  pour(tab, [soda(12, 12)])
  open_from_book(tab, 1)
  drop = `{"liquid":"lemon","units":4,"mark":25}`
  too_many = `{"was_hinted":false,"drops":[` + "{drop},{drop},{drop}]\}"
  tab.store(:local, attempt_key("Half and half"), each("soup", `{"drops":[`, too_many))
  tab.reload()
  expect balances(tab) == fresh_cups and tab.is_disabled("Undo")

  pour(tab, [soda(3, 5)])
  tab.reload()
  expect tray(tab) == ["−3 at 5"]
  open_from_book(tab, 13)
  expect tray(tab) == ["−12 at 12"]
}

test "with full storage, the player is told, and the attempt lasts for the visit" {
  tab = open_slowly("/?recipe=13")
  pour(tab, [soda(12, 12)])
  tab.set_storage_full(true)
  open_from_book(tab, 9)
  tab.back()
  expect not tab.is_visible(not_saved)

  pour(tab, [soda(9, 56)])
  expect tab.is_visible(not_saved)
  open_from_book(tab, 9)
  expect balances(tab) == fresh_cups
  tab.back()
  expect tray(tab) == ["−12 at 12", "−9 at 56"]
  tab.reload()
  expect tray(tab) == ["−12 at 12"]
}

test "an attempt that didn't fit is saved once there's room, by any change or on leaving" {
  tab = open_slowly("/?recipe=13")
  tab.set_storage_full(true)
  pour(tab, [soda(12, 12)])
  open_from_book(tab, 9)
  tab.set_storage_full(false)
  match each("pour", "hide", "reload") {
    "pour" => pour(tab, [lemon(10, 17)])
    "hide" => tab.hide()
    else => tab.reload()
  }

  expect not tab.is_visible(not_saved) and tray(open_tab("/?recipe=13")) == ["−12 at 12"]
}

test "an attempt that didn't fit gives way to another tab's later one" {
  (first, second) = (open_slowly("/?recipe=13"), open_slowly("/?recipe=13"))
  first.set_storage_full(true)
  pour(first, [soda(12, 12)])
  first.set_storage_full(false)
  pour(second, [soda(9, 56)])
  if each(true, false) {
    first.reload()
  } else {
    open_from_book(first, 9)
    first.back()
  }

  expect tray(first) == ["−9 at 56"]
}

test "a win ends its attempt even when storage is full, and one notice says that it's full" {
  tab = open_slowly("/?recipe=5")
  pour(tab, [lemon(8, 20)])
  tab.set_storage_full(true)
  pour(tab, [soda(8, 50)])
  expect stars(tab) == 3 and tab.texts(role(:alert)) == ["{not_saved} Dismiss"]
  tab.reload()
  expect balances(tab) == fresh_cups
}

test "a tab on yesterday's special doesn't disturb today's attempt" {
  yesterday = open_slowly("/?special")
  pour(yesterday, [lemon(1, 28)])
  wait(24h)
  today = open_slowly("/?special")
  pour(today, [soda(2, 28)])
  pour(yesterday, [lemon(3, 28)])
  expect tray(yesterday) == ["+1 at 28", "+3 at 28"]
  for tab in [today, yesterday] {
    tab.reload()
    expect tab.is_visible("March 2") and tray(tab) == ["−2 at 28"]
  }
}

test "opening the special discards the attempts at earlier ones, and nothing else" {
  tab = open_slowly("/?recipe=1")
  pour(tab, [lemon(8, 30)])
  for number in [15, 16] {
    open_from_book(tab, number)
    pour(tab, [lemon(1, 28)])
  }

  others = tab.stored_keys(:local)
  expect others.size == 4
  for day in 1..=3 {
    tab.click("Today's special")
    pour(tab, [lemon(day, 28)])
    expect tab.stored_keys(:local) == (others + [attempt_key("Special of 2027-03-0{day}")]).sorted()
    wait(24h)
  }
}

// The second tab stands for the page that was loaded meanwhile.
test "a page that Back wakes from the browser's cache opens its puzzle again" {
  address = each("/?recipe=13", "/?special")
  tab = open_slowly(address)
  pour(tab, [soda(12, 12)])
  leave_site_and_wake(tab, () => pour(open_slowly(address), [soda(9, 56)]))
  expect tray(tab) == ["−12 at 12", "−9 at 56"] and loaded(tab) == lemon(8, 28)
}

test "How to play says that attempts are kept" {
  tab = open_tab("/")
  tab.click("How to play")
  expect tab.has_text(css(".help"), "Your browser keeps your unfinished attempt at each recipe")
}
