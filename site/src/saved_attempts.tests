// Which attempt stays saved when there are two tabs, when storage is damaged or full, and when the
// day changes. leaving.tests has what one tab finds on coming back.
import test_tabs { BrowserTab, open_tab, role, wait }

import ./playing {
  QuietSpeaker, ask, balances, fresh_cups, lemon, load, open_from_book, open_slowly, pour, poured,
  soda, stars, tray,
}
import ./speaker { Speaker }
import ./storage_keys { attempt_key, not_saved }

with test_tabs, Speaker = QuietSpeaker {}

test "two tabs go on with their own drops, and a third opens with those that changed last" {
  (first, second) = (open_slowly("/?recipe=13"), open_slowly("/?recipe=13"))
  pour(first, [soda(12, 12)])
  pour(second, [soda(9, 56)])
  expect balances(first) == "−7 −2 −3 0 0 0 0" and balances(second) == "0 0 0 0 −2 −1 −6"
  expect tray(open_tab("/?recipe=13")) == ["−9 at 56"]
}

test "a first hint is a change, but asking again isn't, and nor is leaving a win" {
  (first, second) = (open_slowly("/?recipe=5"), open_slowly("/?recipe=5"))
  pour(first, [lemon(8, 20)])
  pour(second, [soda(1, 28)])
  ask(first)
  expect tray(open_tab("/?recipe=5")) == ["+8 at 20"]
  pour(second, [soda(2, 28)])
  ask(first)
  expect tray(open_tab("/?recipe=5")) == ["−1 at 28", "−2 at 28"]

  pour(first, [soda(8, 50)])
  expect stars(first) == 2 and tray(open_tab("/?recipe=5")).is_empty()
  second.click("Undo")
  first.reload()
  expect tray(first) == ["−1 at 28"] and first.is_visible("Hint (costs a star)")
}

test "two tabs whose drops fall together on different recipes both keep them" {
  tabs = [open_slowly("/?recipe=9"), open_slowly("/?recipe=13")]
  load(tabs[1], soda(5, 28))
  for tab in tabs { tab.click("Drop") }
  for tab in tabs { tab.reload() }
  expect tabs.map(tab => poured(tab)) == ["+8", "−5"]
}

test "a damaged attempt opens as fresh cups, and costs the others nothing" {
  tab = open_slowly("/?recipe=13")
  pour(tab, [soda(12, 12)])
  open_from_book(tab, 1)
  drop = `{"liquid":"lemon","units":4,"mark":25}`
  too_many = `{"was_hinted":false,"drops":[` + "{drop},{drop},{drop}]\}"
  tab.store(:local, attempt_key("Half and half"), each("soup", `{"drops":[`, too_many))
  tab.reload()
  expect balances(tab) == fresh_cups and tab.is_disabled("Undo")

  pour(tab, [soda(3, 5)])
  tab.reload()
  expect tray(tab) == ["−3 at 5"]
  open_from_book(tab, 13)
  expect tray(tab) == ["−12 at 12"]
}

test "with full storage, the player is told, and the attempt lasts for the visit" {
  tab = open_slowly("/?recipe=13")
  pour(tab, [soda(12, 12)])
  tab.set_storage_full(true)
  open_from_book(tab, 9)
  tab.back()
  expect not tab.is_visible(not_saved)

  pour(tab, [soda(9, 56)])
  expect tab.is_visible(not_saved)
  open_from_book(tab, 9)
  expect balances(tab) == fresh_cups
  tab.back()
  expect tray(tab) == ["−12 at 12", "−9 at 56"]
  tab.reload()
  expect tray(tab) == ["−12 at 12"]
}

test "an attempt that didn't fit is saved once there's room, by any change or on leaving" {
  tab = open_slowly("/?recipe=13")
  tab.set_storage_full(true)
  pour(tab, [soda(12, 12)])
  open_from_book(tab, 9)
  tab.set_storage_full(false)
  match each("pour", "hide", "reload") {
    "pour" => pour(tab, [lemon(10, 17)])
    "hide" => tab.hide()
    else => tab.reload()
  }

  expect not tab.is_visible(not_saved) and tray(open_tab("/?recipe=13")) == ["−12 at 12"]
}

test "an attempt that didn't fit gives way to another tab's later one" {
  (first, second) = (open_slowly("/?recipe=13"), open_slowly("/?recipe=13"))
  first.set_storage_full(true)
  pour(first, [soda(12, 12)])
  first.set_storage_full(false)
  pour(second, [soda(9, 56)])
  if each(true, false) {
    first.reload()
  } else {
    open_from_book(first, 9)
    first.back()
  }

  expect tray(first) == ["−9 at 56"]
}

test "a win ends its attempt even when storage is full, and one notice says that it's full" {
  tab = open_slowly("/?recipe=5")
  pour(tab, [lemon(8, 20)])
  tab.set_storage_full(true)
  pour(tab, [soda(8, 50)])
  expect stars(tab) == 3 and tab.texts(role(:alert)) == ["{not_saved} Dismiss"]
  tab.reload()
  expect balances(tab) == fresh_cups
}

test "a tab on yesterday's special doesn't disturb today's attempt" {
  yesterday = open_slowly("/?special")
  pour(yesterday, [lemon(1, 28)])
  wait(24h)
  today = open_slowly("/?special")
  pour(today, [soda(2, 28)])
  pour(yesterday, [lemon(3, 28)])
  expect tray(yesterday) == ["+1 at 28", "+3 at 28"]
  for tab in [today, yesterday] {
    tab.reload()
    expect tab.is_visible("March 2") and tray(tab) == ["−2 at 28"]
  }
}

test "opening the special discards the attempts at earlier ones, and nothing else" {
  tab = open_slowly("/?recipe=1")
  pour(tab, [lemon(8, 30)])
  for number in [15, 16] {
    open_from_book(tab, number)
    pour(tab, [lemon(1, 28)])
  }

  others = tab.stored_keys(:local)
  expect others.size == 4
  for day in 1..=3 {
    tab.click("Today's special")
    pour(tab, [lemon(day, 28)])
    expect tab.stored_keys(:local) == (others + [attempt_key("Special of 2027-03-0{day}")]).sorted()
    wait(24h)
  }
}

// The rest plays generated visits to two recipes in two tabs, on the page and in a plain model.
// Each drop has a size of its own, so one that's lost, moved or in the wrong puzzle shows. None of
// them can win.

table Dish | number: Int | allowed: Int {
  litmus   | 9           | 3
  rose     | 13          | 4
}

type Step = pour | undo | take_out_first | start_over | switch_recipe | reload
data Turn { is_second_tab: Bool, step: Step }
type Turns = List<Turn> where it.size <= 10

data Player { tab: BrowserTab, dish: Dish, tray: List<Text> = [], cleared: List<Text> = [] }

// `kept` has the tray that changed last for each dish.
fn Player.take_step(edit self, step: Step, units: Int, edit kept: Map<Dish, List<Text>>) {
  before = copy @tray
  match step {
    :pour => {
      @tab.type("Size", "{units}")
      @tab.press("d")
      wait(3s)
      if @tray.size < @dish.allowed { @tray.push("+{units}") }
      @cleared = []
    }
    :undo => {
      @tab.press("z")
      if @tray.is_empty() { @tray = replace(edit @cleared, []) } else { _ = @tray.pop() }
    }
    :take_out_first => {
      @tab.press("1")
      if not @tray.is_empty() { _ = @tray.remove(0) }
    }
    :start_over => {
      @tab.press("r")
      if not @tray.is_empty() { @cleared = replace(edit @tray, []) }
    }
    :switch_recipe => {
      @dish = if @dish == :litmus { :rose } else { :litmus }
      open_from_book(@tab, @dish.number)
    }
    :reload => @tab.reload()
  }

  if step is :switch_recipe | :reload {
    @tray = kept.get(@dish) else []
    @cleared = []
  } else if @tray != before {
    kept[@dish] = @tray
  }
}

fn expect_tabs_follow_model(turns: [Turn]) {
  var players = List.filled_by(2, _ => Player { tab: open_slowly("/?recipe=13"), dish: :rose })
  var kept = Map<Dish, List<Text>>()
  for at, turn in turns {
    players[if turn.is_second_tab { 1 } else { 0 }].take_step(turn.step, at + 1, edit kept)
    for player in players { expect poured(player.tab) == player.tray.join(" ") }
  }

  for dish in Dish.all {
    players[0].tab.visit("/?recipe={dish.number}")
    expect poured(players[0].tab) == (kept.get(dish) else []).join(" ")
  }
}

test "each tab has its own drops, and a recipe opens with those that changed last" (turns: Turns) {
  set_time_limit(120s)
  expect_tabs_follow_model(turns)
}

test "a press that changes nothing in one tab leaves the other's attempt saved" {
  expect_tabs_follow_model([
    Turn { is_second_tab: false, step: :pour },
    Turn { is_second_tab: true, step: each(Step.undo, :take_out_first, :start_over, :reload) },
  ])
}
