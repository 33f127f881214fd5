import test_tabs { BrowserTab, css, open_tab, wait }

import ./playing { QuietSpeaker, ask, friends_par_one, open_slowly, pour, soda }
import ./speaker { Speaker }

with test_tabs, Speaker = QuietSpeaker {}

test "at 320 px, the size is as far from the panel's right edge as its label is from the left" {
  tab = open_tab("/")
  tab.resize(320, 640)
  tab.type("Size", "12")
  panel = tab.bounding_box(css(".controls"))
  label = tab.bounding_box(css(".size label"))
  size = tab.bounding_box(css(".size b", text: "12 units"))
  expect (panel.x + panel.width - size.x - size.width).is_near(label.x - panel.x, 0.5)
}

// These are on both sides of each width at which the styles change.
const widths = [320, 330, 345, 360, 374, 375, 390, 600, 799, 800, 1366]

fn expect_even_margins(tab: BrowserTab) {
  for (width, height) in widths.map(it => (it, 800)) + [(640, 360), (844, 390)] {
    tab.resize(width, height)
    panel = tab.bounding_box(css(".controls"))
    parts = tab.bounding_boxes(css(".controls *"))
    left = parts.map(part => part.x - panel.x).min() else panic("the panel is empty")
    right = parts.map(part => panel.x + panel.width - part.x - part.width).min()
      else panic("the panel is empty")
    expect left > 8.0 and right.is_near(left, 0.5)
    expect not tab.overflows_horizontally(css(".controls button"))
  }
}

test "from 320 px up, all that's in the panel keeps the same margin on both sides" {
  set_time_limit(120s)
  tab = open_slowly(each("/?recipe=18", "/?make"))
  tab.type("Size", "12")
  expect_even_margins(tab)

  while not tab.is_visible("No drops left") {
    tab.click("Drop")
    wait(3s)
  }

  expect_even_margins(tab)
}

test "the hints and the way on from a win keep those margins too" {
  set_time_limit(120s)
  tab = open_slowly(each("/?recipe=18", "/?special", friends_par_one))
  while not tab.is_visible(css(".victory")) {
    ask(tab)
    if tab.has_text(css(".hints"), "1 drop to go") { expect_even_margins(tab) }
    tab.click("Drop")
    wait(3s)
  }

  expect_even_margins(tab)
}

test "so does a hint to take out the last drop of a full tray, with its cross" {
  set_time_limit(120s)
  tab = open_slowly("/?recipe=18")
  pour(tab, [soda(12, 28); 5])
  ask(tab)
  expect tab.is_visible(css(".tray li:last-child .cross"))
  expect_even_margins(tab)
}
