import test_tabs { becomes_true, css, open_tab, role, wait }

import ./playing {
  QuietSpeaker, balances, colors, fresh_cups, lemon, load, open_slowly, pour, sight_of, soda, stars,
  tags,
}
import ./speaker { Speaker }
import ./storage_keys { progress_key }

with test_tabs, Speaker = QuietSpeaker {}

test "the first recipe can be made as its card says, and leads on to a fresh second one" {
  tab = open_tab("/")
  expect tab.texts(css(".verdict")) == ["Match the cups to their tags in 1 drop."]
  load(tab, lemon(8, 30))
  tab.click("Drop")
  wait(500ms)
  expect not tab.is_visible("Chef's kiss!")
  wait(2s)
  expect tab.is_visible("Chef's kiss!") and tab.is_visible(role(:img, "3 of 3 stars"))
  expect tab.count(css(".order .tick")) == 7 and tab.is_focused("Next recipe")
  expect tab.count(css(".fizz.pink")) == 2 and tab.count(css(".fizz.purple")) == 5

  tab.click("Next recipe")
  expect tab.texts(css("h2")) == ["Just a shaving"] and balances(tab) == fresh_cups
}

test "using the spare drop costs a star, and playing again starts afresh" {
  tab = open_tab("/")
  pour(tab, [lemon(4, 25)])
  expect tab.texts(css(".verdict")) == ["6 of 7 match, with 1 drop left."]
  pour(tab, [lemon(4, 35)])
  expect stars(tab) == 2
  expect tab.is_visible("You made it in 2 drops. For three stars, make it in 1 with no hints.")
  tab.click("Play again")
  expect balances(tab) == fresh_cups and tab.texts(css(".tray li")) == ["", "spare"]
}

test "running out of drops says what to do next" {
  tab = open_tab("/")
  pour(tab, [lemon(4, 25), soda(4, 5)])
  expect tab.texts(css(".verdict")) == ["5 of 7 match. Undo a drop, or start over."]
}

test "cups that only match partway through a fall don't win" {
  tab = open_tab("/?recipe=8")
  pour(tab, [soda(3, 13)])
  load(tab, soda(9, 51))
  tab.click("Drop")
  expect becomes_true(3s, () => tab.count(css(".order .tick")) == 7)
  expect tab.count(css(".victory")) == 0
  wait(2s)
  expect balances(tab) == "−1 −1 −1 −2 −1 −4 −2" and tab.count(css(".victory")) == 0
  expect tab.stored(:local, progress_key) is none
}

test "every recipe can be won on the page with its own drops, and leads to the next" {
  set_time_limit(120s)
  index = each(0..18)
  recipe = recipes.book[index]
  tab = open_slowly("/?recipe={index + 1}")
  expect tab.count(css(".peg")) == recipe.puzzle.board.pegs.size
  pour(tab, recipe.puzzle.solution)
  expect colors(tab) == tags(tab) and tab.is_visible("Chef's kiss!")
  expect tab.stored(:local, progress_key) == `{"best":{"` + recipe.title + `":3}}`

  tab.click(css(".victory a"))
  expect tab.texts(css("h2")) == [recipes.book.get(index + 1)?.title else "Today's special"]
}

test "however a recipe was won, playing again leaves it just as it opens" {
  set_time_limit(120s)
  index = each(0, 1, 5)
  tab = open_slowly("/?recipe={index + 1}")
  if each(true, false) { tab.click("Hint (costs a star)") }
  pour(tab, recipes.book[index].puzzle.solution)
  keys_after_winning: List<Text> = each([], ["s", "down", "left"], ["r", "z"])
  for key in keys_after_winning { tab.press(key) }

  tab.click("Play again")
  expect tab.is_focused(css("#picture"))
  replayed = sight_of(tab)
  tab.reload()
  expect replayed == sight_of(tab)
}
