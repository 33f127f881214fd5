import test_tabs { css, open_tab, wait }

import ./playing { QuietSpeaker, balances, fresh_cups }
import ./speaker { Speaker }

with test_tabs, Speaker = QuietSpeaker {}

test "the help gives each color's balances, and keys do nothing behind it" {
  tab = open_tab("/")
  tab.click("How to play")
  expect tab.texts(css(".scale li"))
    == ["pink ≥ +4", "magenta +1 to +3", "purple 0", "blue −1 to −3", "green ≤ −4"]
  tab.press("d")
  tab.click("Back to the kitchen")
  wait(2s)
  expect balances(tab) == fresh_cups
}

test "the help explains taking a drop out, its keys and the hints" {
  tab = open_tab("/")
  tab.click("How to play")
  for words in ["Press any drop in the tray", "Take out drop 5", "It starts from your drops"] {
    expect tab.has_text(css(".help"), words)
  }
}

test "How to play says that attempts are kept" {
  tab = open_tab("/")
  tab.click("How to play")
  expect tab.has_text(css(".help"), "Your browser keeps your unfinished attempt at each recipe")
}
