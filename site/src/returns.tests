// Plays generated visits to two recipes in two tabs, on the page and in a plain model. Each drop
// has a size of its own, so one that's lost, moved or in the wrong puzzle shows. None of them can
// win.
import test_tabs { BrowserTab, open_tab, wait }

import ./playing {
  QuietSpeaker, ask, lemon, load, open_from_book, open_slowly, pour, poured, soda, stars, tray,
}
import ./speaker { Speaker }

with test_tabs, Speaker = QuietSpeaker {}

table Dish | number: Int | allowed: Int {
  litmus   | 9           | 3
  rose     | 13          | 4
}

type Step = pour | undo | take_out_first | start_over | switch_recipe | reload
data Turn { is_second_tab: Bool, step: Step }
type Turns = List<Turn> where it.size <= 10

data Player { tab: BrowserTab, dish: Dish, tray: List<Text> = [], cleared: List<Text> = [] }

// `kept` has the tray that changed last for each dish.
fn Player.take_step(edit self, step: Step, units: Int, edit kept: Map<Dish, List<Text>>) {
  before = copy @tray
  match step {
    :pour => {
      @tab.type("Size", "{units}")
      @tab.press("d")
      wait(3s)
      if @tray.size < @dish.allowed { @tray.push("+{units}") }
      @cleared = []
    }
    :undo => {
      @tab.press("z")
      if @tray.is_empty() { @tray = replace(edit @cleared, []) } else { _ = @tray.pop() }
    }
    :take_out_first => {
      @tab.press("1")
      if not @tray.is_empty() { _ = @tray.remove(0) }
    }
    :start_over => {
      @tab.press("r")
      if not @tray.is_empty() { @cleared = replace(edit @tray, []) }
    }
    :switch_recipe => {
      @dish = if @dish == :litmus { :rose } else { :litmus }
      open_from_book(@tab, @dish.number)
    }
    :reload => @tab.reload()
  }

  if step is :switch_recipe | :reload {
    @tray = kept.get(@dish) else []
    @cleared = []
  } else if @tray != before {
    kept[@dish] = @tray
  }
}

fn expect_tabs_follow_model(turns: [Turn]) {
  var players = List.filled_by(2, _ => Player { tab: open_slowly("/?recipe=13"), dish: :rose })
  var kept = Map<Dish, List<Text>>()
  for at, turn in turns {
    players[if turn.is_second_tab { 1 } else { 0 }].take_step(turn.step, at + 1, edit kept)
    for player in players { expect poured(player.tab) == player.tray.join(" ") }
  }

  for dish in Dish.all {
    players[0].tab.visit("/?recipe={dish.number}")
    expect poured(players[0].tab) == (kept.get(dish) else []).join(" ")
  }
}

test "each tab has its own drops, and a recipe opens with those that changed last" (turns: Turns) {
  set_time_limit(120s)
  expect_tabs_follow_model(turns)
}

test "a press that changes nothing in one tab leaves the other's attempt saved" {
  expect_tabs_follow_model([
    Turn { is_second_tab: false, step: :pour },
    Turn { is_second_tab: true, step: each(Step.undo, :take_out_first, :start_over, :reload) },
  ])
}

test "a first hint is a change, but asking again isn't, and nor is leaving a win" {
  (first, second) = (open_slowly("/?recipe=5"), open_slowly("/?recipe=5"))
  pour(first, [lemon(8, 20)])
  pour(second, [soda(1, 28)])
  ask(first)
  expect tray(open_tab("/?recipe=5")) == ["+8 at 20"]
  pour(second, [soda(2, 28)])
  ask(first)
  expect tray(open_tab("/?recipe=5")) == ["−1 at 28", "−2 at 28"]

  pour(first, [soda(8, 50)])
  expect stars(first) == 2 and tray(open_tab("/?recipe=5")).is_empty()
  second.click("Undo")
  first.reload()
  expect tray(first) == ["−1 at 28"] and first.is_visible("Hint (costs a star)")
}

test "two tabs whose drops fall together on different recipes both keep them" {
  tabs = [open_slowly("/?recipe=9"), open_slowly("/?recipe=13")]
  load(tabs[1], soda(5, 28))
  for tab in tabs { tab.click("Drop") }
  for tab in tabs { tab.reload() }
  expect tabs.map(tab => poured(tab)) == ["+8", "−5"]
}
