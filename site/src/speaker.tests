import test_tabs { open_tab }

import ./playing { lemon, pour }

test "a win plays through the browser's own audio without a panic" with test_tabs {
  tab = open_tab("/")
  pour(tab, [lemon(8, 30)])
  expect tab.is_visible("Chef's kiss!")
}
