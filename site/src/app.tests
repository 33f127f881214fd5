import test_tabs { css, open_tab }

with test_tabs

test "the first recipe shows its peg, seven purple cups and the colors to make" {
  tab = open_tab("/")
  expect tab.attribute(css(".peg"), "transform") == "translate(300 360)"
  expect tab.count(css(".cup.purple")) == 7
  expect tab.texts(css(".order b")).join(" ") == "purple purple pink pink purple purple purple"
  expect tab.count(css(".order .tick")) == 5
}
