import test_tabs { css, open_tab }

import ./playing { QuietSpeaker }
import ./speaker { Speaker }

with test_tabs, Speaker = QuietSpeaker {}

test "at 320 px, the size is as far from the panel's right edge as its label is from the left" {
  tab = open_tab("/")
  tab.resize(320, 640)
  tab.type("Size", "12")
  panel = tab.bounding_box(css(".controls"))
  label = tab.bounding_box(css(".size label"))
  size = tab.bounding_box(css(".size b", text: "12 units"))
  expect (panel.x + panel.width - size.x - size.width).is_near(label.x - panel.x, 0.5)
}
