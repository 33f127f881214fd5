// Which recipe an address shows, as the player reloads and moves through the tab's history.
import test_tabs { BrowserTab, css, open_tab }

import ./playing {
  QuietSpeaker, balances, book_total, fresh_cups, lemon, open_from_book, open_slowly, pour, soda,
  stars, stars_on_card, tray,
}
import ./recipes { book }
import ./speaker { Speaker }
import ./storage_keys { open_with, progress_key }

with test_tabs, Speaker = QuietSpeaker {}

fn series(tab: BrowserTab) -> Text { tab.texts(css("hgroup p")).join("") }

// The list of results, with three stars for this many recipes from the start of the book.
fn results_of_first(count: Int) -> Text {
  `{"best":{` + book[..count].map(recipe => "\"{recipe.title}\":3").join(",") + `}}`
}

test "the page opens at the first recipe that hasn't been made" {
  tab = open_tab("/")
  pour(tab, [lemon(8, 30)])
  expect tab.texts(css("h2")) == ["Half and half"]
  tab.visit("/")
  expect tab.texts(css("hgroup > *")) == ["Recipe 2 of 18", "Just a shaving"]
}

test "the plain address becomes that of the first gap in the book" {
  tab = open_slowly("/?recipe=1")
  pour(tab, [lemon(10, 30)])
  open_from_book(tab, 3)
  pour(tab, [lemon(7, 32)])
  expect stars(tab) == 3
  tab.visit("/")
  expect series(tab) == "Recipe 2 of 18" and tab.address() == "/?recipe=2"
}

test "once every recipe has stars, the plain address becomes recipe 1's" {
  tab = open_with(progress_key, results_of_first(18))
  expect series(tab) == "Recipe 1 of 18" and tab.address() == "/?recipe=1"
}

test "in an address, the special outranks the workshop, then a friend's puzzle, then a recipe" {
  expect series(open_tab("/?recipe=3&make&special")) == "March 1"
  expect series(open_tab("/?recipe=3&puzzle=soup&make")) == "Free play"
  expect open_tab("/?recipe=3&puzzle=soup").is_visible("That link has been spilled")
  expect series(open_tab("/?from=a-friend&recipe=3")) == "Recipe 3 of 18"
}

test "the special's link is marked as current, until Back to the book opens the first gap" {
  tab = open_slowly("/?recipe=1")
  pour(tab, [lemon(10, 30)])
  tab.click("Today's special")
  expect tab.texts(css("[aria-current=page]")) == ["Today's special"]
  pour(tab, [lemon(6, 19), soda(11, 28), soda(12, 56)])
  expect balances(tab) == "0 +1 −1 −6 −3 −4 −4" and stars(tab) == 3

  tab.click("Back to the book")
  expect series(tab) == "Recipe 2 of 18" and tab.count(css("[aria-current]")) == 0
  expect book_total(tab) == "3 of 54 stars"
}

test "an address that names no recipe opens the book where it was left" {
  tab = open_tab(each("/?recipe=0", "/?recipe=19", "/?recipe=soup"))
  expect tab.texts(css("h2")) == ["Half and half"]
}

test "a reload keeps the recipe that the plain address chose, and its drop" {
  tab = open_slowly("/")
  pour(tab, [lemon(10, 30)])
  tab.click("Play again")
  pour(tab, [lemon(3, 10)])
  tab.reload()
  expect series(tab) == "Recipe 1 of 18"
  expect tray(tab) == ["+3 at 10"] and balances(tab) == "0 +3 0 0 0 0 0"
  expect series(open_slowly("/")) == "Recipe 2 of 18"
}

test "Back goes to the recipe that the plain address chose, even after a reload" {
  tab = open_slowly("/")
  pour(tab, [lemon(10, 30)])
  tab.click("Next recipe")
  tab.reload()
  tab.back()
  expect series(tab) == "Recipe 1 of 18"
  expect balances(tab) == fresh_cups and stars_on_card(tab) == 3
  tab.forward()
  expect series(tab) == "Recipe 2 of 18"
}

test "one press of Back leaves the plain address" {
  tab = open_slowly("/?make")
  tab.visit("/")
  expect series(tab) == "Recipe 1 of 18"
  tab.back()
  expect series(tab) == "Free play"
}

// Each of these leaves the choice of a recipe to the page.
table Vague | address: Str {
  plain     | "/"
  shared    | "/?from=a-friend"
  too_high  | "/?recipe=19"
  garbled   | "/?recipe=soup"
}

type Step = open(Vague) | win_elsewhere | choose_from_book | reload | back | forward
type Steps = List<Step> where it.size <= 6

test "each place in a tab's history goes on showing the recipe that it first showed" (
  first: Vague,
  steps: Steps,
) {
  set_time_limit(120s)
  tab = open_slowly(first.address)
  var history: List<Int> = [1], place = 0, made = 0
  for at, step in [Step.win_elsewhere] + steps {
    match step {
      :win_elsewhere => {
        made += 1
        tab.store(:local, progress_key, results_of_first(made))
      }
      :open(vague) => {
        tab.visit(vague.address)
        history = history[..=place] + [made + 1]
        place += 1
      }
      :choose_from_book => {
        open_from_book(tab, 10 + at)
        history = history[..=place] + [10 + at]
        place += 1
      }
      :reload => tab.reload()
      :back => if place > 0 {
        tab.back()
        place -= 1
      }
      :forward => if place + 1 < history.size {
        tab.forward()
        place += 1
      }
    }

    expect series(tab) == "Recipe {history[place]} of 18"
  }
}
