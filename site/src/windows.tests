// The board and the Drop button have to be on the screen together, or a drop can't be watched.
import test_tabs { BoundingBox, BrowserTab, css }

import ./playing { QuietSpeaker, balances, friends_par_one, lemon, open_slowly, pour, soda }
import ./speaker { Speaker }

with test_tabs, Speaker = QuietSpeaker {}

const drop_button = css(".trigger .primary")

fn are_apart(a: BoundingBox, b: BoundingBox) -> Bool {
  a.x + a.width <= b.x or b.x + b.width <= a.x or a.y + a.height <= b.y or b.y + b.height <= a.y
}

// Scrolls just far enough to show Drop. The picture has the dropper, the pegs and the cups.
fn expect_all_in_sight(tab: BrowserTab, width: Int, height: Int) {
  tab.resize(width, height)
  tab.scroll_by(css("html"), 0.0, -2000.0)
  button = tab.bounding_box(drop_button)
  below = button.y + button.height - F64(height)
  if below > 0.0 { tab.scroll_by(css("html"), 0.0, below.ceil()) }

  board = tab.bounding_boxes(css("#picture, .order li"))
  expect board.size == 8
  for box in board + [tab.bounding_box(drop_button)] {
    expect box.x >= 0.0 and box.x + box.width <= F64(width)
    expect box.y >= 0.0 and box.y + box.height <= F64(height)
  }

  panels = tab.bounding_boxes(css(".masthead, .recipe-card, .controls"))
  expect board.all(box => panels.all(panel => are_apart(box, panel)))
  expect not tab.overflows_horizontally(css("html"))
}

test "on a phone on its side, a recipe can be watched, won and left" {
  set_time_limit(120s)
  (width, height) = each((640, 360), (667, 375), (844, 390))
  tab = open_slowly("/?recipe=5")
  for drop in [lemon(8, 20), soda(8, 50)] {
    expect_all_in_sight(tab, width, height)
    pour(tab, [drop])
  }

  expect balances(tab) == "0 +4 +4 0 −4 −4 0"
  tab.click("Next recipe")
  expect tab.texts(css("h2")) == ["Back to purple"]
}

test "so can the last recipe, the special and the workshop be watched" {
  set_time_limit(120s)
  tab = open_slowly(each("/?recipe=18", "/?special", "/?make"))
  for (width, height) in [(640, 360), (667, 375), (844, 390)] {
    expect_all_in_sight(tab, width, height)
  }
}

// These include both sides of each size at which the styles change.
const widths = [640, 720, 799, 800, 1024, 2560]
const heights = [360, 450, 543, 544, 639, 798, 1023]

// The first recipe has the longest advice, and the last has the largest tray.
test "in any window that's wider than it is tall, every kind of board fits with its Drop button" {
  set_time_limit(120s)
  tab = open_slowly(each("/?recipe=1", "/?recipe=18", "/?special", "/?make", friends_par_one))

  for width in widths {
    for height in heights.filter(it => it < width) { expect_all_in_sight(tab, width, height) }
  }
}

test "upright phones and large windows keep the board's size and place" {
  tab = open_slowly("/?recipe=5")
  for (width, height, board_width, is_beside) in [
    (390, 800, 371.0, false),
    (700, 700, 544.0, false),
    (768, 1024, 544.0, false),
    (1024, 600, 483.0, true),
    (1366, 660, 534.0, true),
    (1920, 1000, 823.0, true),
  ] {
    tab.resize(width, height)
    board = tab.bounding_box(css("#picture"))
    expect board.width.is_near(board_width, 1.0)
    expect (tab.bounding_box(css(".controls")).x > board.x + board.width) == is_beside
  }
}
