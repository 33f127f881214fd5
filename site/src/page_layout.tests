// Where things are on the screen, in windows of every size.
import test_tabs { BoundingBox, BrowserTab, css, open_tab, wait }

import ./playing { QuietSpeaker, ask, balances, friends_par_one, lemon, open_slowly, pour, soda }
import ./speaker { Speaker }

with test_tabs, Speaker = QuietSpeaker {}

test "every screen fits a narrow phone" {
  tab = open_tab(each("/?recipe=18", "/?special", "/?make", "/?puzzle=soup"))
  tab.resize(320, 640)
  expect not tab.overflows_horizontally(css("html"))
}

test "the board and the Drop button fit on the screen together" {
  tab = open_tab("/")
  (width, height) = each((390, 800), (1366, 660), (1920, 1000))
  tab.resize(width, height)
  for target in [css(".order"), "Drop"] {
    box = tab.bounding_box(target)
    expect box.y + box.height <= F64(height)
  }
}

const drop_button = css(".trigger .primary")

fn are_apart(a: BoundingBox, b: BoundingBox) -> Bool {
  a.x + a.width <= b.x or b.x + b.width <= a.x or a.y + a.height <= b.y or b.y + b.height <= a.y
}

// The board and the Drop button have to be on the screen together, or a drop can't be watched. This
// scrolls just far enough to show Drop. The picture has the dropper, the pegs and the cups.
fn expect_all_in_sight(tab: BrowserTab, width: Int, height: Int) {
  tab.resize(width, height)
  tab.scroll_by(css("html"), 0.0, -2000.0)
  button = tab.bounding_box(drop_button)
  below = button.y + button.height - F64(height)
  if below > 0.0 { tab.scroll_by(css("html"), 0.0, below.ceil()) }

  board = tab.bounding_boxes(css("#picture, .order li"))
  expect board.size == 8
  for box in board + [tab.bounding_box(drop_button)] {
    expect box.x >= 0.0 and box.x + box.width <= F64(width)
    expect box.y >= 0.0 and box.y + box.height <= F64(height)
  }

  panels = tab.bounding_boxes(css(".masthead, .recipe-card, .controls"))
  expect board.all(box => panels.all(panel => are_apart(box, panel)))
  expect not tab.overflows_horizontally(css("html"))
}

test "on a phone on its side, a recipe can be watched, won and left" {
  set_time_limit(120s)
  (width, height) = each((640, 360), (667, 375), (844, 390))
  tab = open_slowly("/?recipe=5")
  for drop in [lemon(8, 20), soda(8, 50)] {
    expect_all_in_sight(tab, width, height)
    pour(tab, [drop])
  }

  expect balances(tab) == "0 +4 +4 0 −4 −4 0"
  tab.click("Next recipe")
  expect tab.texts(css("h2")) == ["Back to purple"]
}

test "on a phone on its side, the last recipe, the special and the workshop can be watched" {
  set_time_limit(120s)
  tab = open_slowly(each("/?recipe=18", "/?special", "/?make"))
  for (width, height) in [(640, 360), (667, 375), (844, 390)] {
    expect_all_in_sight(tab, width, height)
  }
}

// These include both sides of each size at which the styles change.
const landscape_widths = [640, 720, 799, 800, 1024, 2560]
const landscape_heights = [360, 450, 543, 544, 639, 798, 1023]

// The first recipe has the longest advice, and the last has the largest tray.
test "in any window that's wider than it is tall, every kind of board fits with its Drop button" {
  set_time_limit(120s)
  tab = open_slowly(each("/?recipe=1", "/?recipe=18", "/?special", "/?make", friends_par_one))

  for width in landscape_widths {
    for height in landscape_heights.filter(it => it < width) {
      expect_all_in_sight(tab, width, height)
    }
  }
}

test "upright phones and large windows keep the board's size and place" {
  tab = open_slowly("/?recipe=5")
  for (width, height, board_width, is_beside) in [
    (390, 800, 371.0, false),
    (700, 700, 544.0, false),
    (768, 1024, 544.0, false),
    (1024, 600, 483.0, true),
    (1366, 660, 534.0, true),
    (1920, 1000, 823.0, true),
  ] {
    tab.resize(width, height)
    board = tab.bounding_box(css("#picture"))
    expect board.width.is_near(board_width, 1.0)
    expect (tab.bounding_box(css(".controls")).x > board.x + board.width) == is_beside
  }
}

test "at 320 px, the size is as far from the panel's right edge as its label is from the left" {
  tab = open_tab("/")
  tab.resize(320, 640)
  tab.type("Size", "12")
  panel = tab.bounding_box(css(".controls"))
  label = tab.bounding_box(css(".size label"))
  size = tab.bounding_box(css(".size b", text: "12 units"))
  expect (panel.x + panel.width - size.x - size.width).is_near(label.x - panel.x, 0.5)
}

// These are on both sides of each width at which the styles change.
const margin_widths = [320, 330, 345, 360, 374, 375, 390, 600, 799, 800, 1366]

fn expect_even_margins(tab: BrowserTab) {
  for (width, height) in margin_widths.map(it => (it, 800)) + [(640, 360), (844, 390)] {
    tab.resize(width, height)
    panel = tab.bounding_box(css(".controls"))
    parts = tab.bounding_boxes(css(".controls *"))
    left = parts.map(part => part.x - panel.x).min() else panic("the panel is empty")
    right = parts.map(part => panel.x + panel.width - part.x - part.width).min()
      else panic("the panel is empty")
    expect left > 8.0 and right.is_near(left, 0.5)
    expect not tab.overflows_horizontally(css(".controls button"))
  }
}

test "from 320 px up, all that's in the panel keeps the same margin on both sides" {
  set_time_limit(120s)
  tab = open_slowly(each("/?recipe=18", "/?make"))
  tab.type("Size", "12")
  expect_even_margins(tab)

  while not tab.is_visible("No drops left") {
    tab.click("Drop")
    wait(3s)
  }

  expect_even_margins(tab)
}

test "the panel's margins stay even with a hint to pour, and with a win" {
  set_time_limit(120s)
  tab = open_slowly(each("/?recipe=18", "/?special", friends_par_one))
  while not tab.is_visible(css(".victory")) {
    ask(tab)
    if tab.has_text(css(".hints"), "1 drop to go") { expect_even_margins(tab) }
    tab.click("Drop")
    wait(3s)
  }

  expect_even_margins(tab)
}

test "the panel's margins stay even with a hint's cross on the last drop of a full tray" {
  set_time_limit(120s)
  tab = open_slowly("/?recipe=18")
  pour(tab, [soda(12, 28); 5])
  ask(tab)
  expect tab.is_visible(css(".tray li:last-child .cross"))
  expect_even_margins(tab)
}

test "from 320 px up, a full tray's drops are in one row, and each is large enough for a finger" {
  set_time_limit(120s)
  tab = open_slowly("/?recipe=18")
  pour(tab, [soda(12, 28); 5])
  for width in [320, 390, 800] {
    tab.resize(width, 800)
    boxes = tab.bounding_boxes(css(".poured button"))
    expect boxes.size == 5 and not tab.overflows_horizontally(css(".poured button"))
    expect boxes.all(box => box.width >= 44.0 and box.height >= 44.0 and box.y == boxes[0].y)
  }
}

test "Undo stays under a finger while the workshop's drops are cleared and brought back" {
  tab = open_slowly("/?make")
  tab.resize(each(320, 390, 1366), 900)
  tab.click("Drop")
  wait(3s)
  place = tab.bounding_box("Undo")
  for label in ["Start over", "Undo"] {
    tab.click(label)
    expect tab.bounding_box("Undo") == place
  }
}
