import test_tabs { BrowserTab, css, open_tab, wait }

import ./playing {
  QuietSpeaker, ask, balances, forecast, fresh_cups, friends_par_four, hint, lemon, load, loaded,
  open_slowly, pour, soda, stars, tray_drop,
}
import ./speaker { Speaker }

with test_tabs, Speaker = QuietSpeaker {}

// Asks, expects to be given this drop, and pours it.
fn follow(tab: BrowserTab, drop: Str, to_go: Int) {
  ask(tab)
  expect hint(tab)
    == "{drop} | {to_go} {if to_go == 1 { "drop" } else { "drops" }} to go, counting this one."
  expect tab.count(css(".cross")) == 0
  tab.click("Drop")
  expect hint(tab) == ""
  wait(3s)
}

// Asks, expects to be told to take out the drop with this number, and does.
fn follow_out(tab: BrowserTab, number: Int, words: Str) {
  before = (loaded(tab), balances(tab))
  ask(tab)
  expect hint(tab) == words and (loaded(tab), balances(tab)) == before
  expect tab.count(css(".cross")) == 1
    and tab.is_visible(css(".tray li:nth-child({number}) .cross"))
  tab.click(tray_drop(number))
  expect hint(tab) == "" and tab.count(css(".cross")) == 0
}

test "a hint loads the dropper, as does pressing it, and following them all wins two stars" {
  tab = open_tab("/?recipe=6")
  tab.click("Hint (costs a star)")
  expect forecast(tab) == ["cup 2 +4 pink", "cup 4 +6 pink"]
  for target in ["Another hint", "Lemon juice, 10 units at mark 26"] {
    load(tab, soda(3, 25))
    tab.click(target)
    expect loaded(tab) == lemon(10, 26) and balances(tab) == fresh_cups
    expect tab.count(css(".hint")) == 1
  }

  tab.click("Drop")
  wait(3s)
  follow(tab, "Soda water, 10 units at mark 42", 1)
  expect stars(tab) == 2
}

test "starting over doesn't win back a hint's star, but playing again does" {
  tab = open_tab("/")
  tab.click("Hint (costs a star)")
  pour(tab, [lemon(1, 30)])
  tab.click("Start over")
  pour(tab, [lemon(4, 25), lemon(4, 35)])
  expect stars(tab) == 1
  tab.click("Play again")
  expect tab.count(css(".hint")) == 0
  pour(tab, [lemon(8, 30)])
  expect stars(tab) == 3
}

test "playing again takes the hint's answer out of the dropper, but it can be set up again" {
  tab = open_tab("/?recipe=1")
  tab.click("Hint (costs a star)")
  tab.click("Drop")
  wait(3s)
  expect stars(tab) == 2
  tab.click("Play again")
  expect loaded(tab) == lemon(8, 28) and tab.is_disabled("Undo")
  tab.press("z")
  expect loaded(tab) == lemon(8, 28) and balances(tab) == fresh_cups

  tab.click("Drop")
  wait(3s)
  expect balances(tab) == "0 0 +6 +2 0 0 0" and tab.count(css(".victory")) == 0
  tab.click("Undo")
  pour(tab, [lemon(10, 30)])
  expect stars(tab) == 3
}

test "after the cook's last drop, the hints give the cook's others" {
  tab = open_slowly("/?recipe=13")
  pour(tab, [soda(9, 56)])
  follow(tab, "Lemon juice, 12 units at mark 34", 2)
  follow(tab, "Soda water, 9 units at mark 10", 1)
  expect balances(tab) == "−6 −1 +2 +4 +2 −1 −6" and stars(tab) == 2
}

test "the hints build on a good drop that isn't the cook's" {
  tab = open_slowly("/?recipe=13")
  pour(tab, [soda(12, 12)])
  follow(tab, "Lemon juice, 12 units at mark 31", 2)
  follow(tab, "Soda water, 12 units at mark 61", 1)
  expect balances(tab) == "−7 −1 +2 +4 +1 −3 −8" and stars(tab) == 2
}

test "a hint names a drop to take out, even if the spare drop could win" {
  tab = open_slowly("/?recipe=9")
  pour(tab, [lemon(10, 17), soda(10, 54)])
  expect balances(tab) == "+2 +5 +2 0 −1 −4 −4" and loaded(tab) == soda(10, 54)
  follow_out(tab, 1, "Take out the first drop. Lemon juice, 10 units at mark 17")
  expect balances(tab) == "0 0 0 −1 −1 −4 −4" and loaded(tab) == lemon(10, 17)
  pour(tab, [lemon(10, 16)])
  expect balances(tab) == "+4 +4 +1 0 −1 −4 −4" and stars(tab) == 2
}

test "if either of two drops could stay, the hint names the later" {
  tab = open_slowly("/?recipe=5")
  pour(tab, [lemon(9, 20), lemon(8, 20)])
  follow_out(tab, 2, "Take out the second drop. Lemon juice, 8 units at mark 20")
  follow(tab, "Soda water, 12 units at mark 49", 1)
  expect balances(tab) == "0 +4 +5 0 −7 −5 0" and stars(tab) == 2
}

test "the hints repair a full tray on the last recipe, and find three drops to go with one" {
  set_time_limit(120s)
  tab = open_slowly("/?recipe=18")
  pour(tab, [lemon(12, 30), lemon(10, 12), soda(11, 41), lemon(12, 56), soda(1, 35)])
  follow_out(tab, 5, "Take out the fifth drop. Soda water, 1 unit at mark 35")
  follow_out(tab, 1, "Take out the first drop. Lemon juice, 12 units at mark 30")
  follow(tab, "Soda water, 10 units at mark 26", 1)
  expect balances(tab) == "+6 −4 +4 −12 +4 −4 +7" and stars(tab) == 2

  tab.click("Play again")
  expect tab.is_visible("Hint (costs a star)")
  pour(tab, [soda(12, 27)])
  follow(tab, "Lemon juice, 12 units at mark 11", 3)
  follow(tab, "Lemon juice, 12 units at mark 51", 2)
  follow(tab, "Soda water, 12 units at mark 42", 1)
  expect balances(tab) == "+8 −5 +4 −13 +6 −4 +4" and stars(tab) == 2
}

test "a friend's repeated drop counts twice, and a hint may find a win that's under par" {
  tab = open_slowly(friends_par_four)
  pour(tab, [lemon(2, 5)])
  follow(tab, "Lemon juice, 2 units at mark 5", 3)
  tab.click("Start over")
  pour(tab, [lemon(5, 5)])
  follow(tab, "Soda water, 12 units at mark 61", 1)
  expect balances(tab) == "+5 0 0 0 0 0 −12" and stars(tab) == 2
}

test "while a drop is falling, asking does nothing and costs nothing" {
  tab = open_tab("/?recipe=5")
  pour(tab, [lemon(4, 60), lemon(8, 20)])
  load(tab, soda(8, 50))
  tab.click("Drop")
  wait(200ms)
  ask(tab)
  expect hint(tab) == "" and loaded(tab) == soda(8, 50) and tab.is_visible("Hint (costs a star)")
  tab.press("1")
  expect balances(tab) == "0 +4 +4 0 −4 −4 0"
  expect tab.is_visible("You made it in 2 drops.") and stars(tab) == 3
}

test "a hint shows until the drops change, and doesn't return with them" {
  tab = open_slowly("/?recipe=5")
  ask(tab)
  for key in ["r", "z", "1", "s", "left"] { tab.press(key) }
  expect hint(tab) == "Lemon juice, 8 units at mark 20 | 2 drops to go, counting this one."

  tab.press("d")
  wait(3s)
  ask(tab)
  expect hint(tab) != ""
  keys: List<Text> = each(["z", "d"], ["1", "d"], ["r", "z"], ["d", "z"])
  for key in keys {
    tab.press(key)
    expect hint(tab) == "" and tab.count(css(".cross")) == 0 and tab.is_visible("Another hint")
  }
}

test "the hints repair an attempt at the special" {
  set_time_limit(120s)
  tab = open_slowly("/?special")
  pour(tab, [soda(12, 28); 4])
  while stars(tab) == 0 {
    ask(tab)
    tab.click(if tab.is_visible(css(".marked")) { css(".marked") } else { "Drop" })
    wait(3s)
  }

  expect stars(tab) == 2
}
