// The workshop's draft, which the browser saves and every tab shares.
import test_tabs { BrowserTab, css, open_tab, wait }

import ./playing {
  QuietSpeaker, balances, fresh_cups, lemon, offers_drops, open_slowly, pour, soda, tray,
}
import ./speaker { Speaker }
import ./storage_keys { draft_key, not_saved, one_peg_draft, open_with }

with test_tabs, Speaker = QuietSpeaker {}

test "a damaged draft gives way to a fresh board" {
  tab = open_with(draft_key, each("soup", "7", `"00ff"`), address: "/?make")
  expect tab.count(css(".peg")) == 10 and balances(tab) == fresh_cups
  pour(tab, [lemon(3, 5)])
  tab.reload()
  expect balances(tab) == "+3 0 0 0 0 0 0"
}

test "a tab that never heard of another's draft shows it, and doesn't save over it" {
  theirs = one_peg_draft
  tab = open_tab("/")
  tab.store(:local, draft_key, theirs, is_heard: false)
  tab.click("Make your own")
  expect tab.stored(:local, draft_key) == theirs

  pour(tab, [soda(1, 65)])
  expect tab.stored(:local, draft_key) == theirs and balances(tab) == "0 0 +5 +5 0 0 0"
}

test "just looking at the workshop saves nothing, so full storage isn't complained of" {
  tab = open_tab("/")
  tab.set_storage_full(each(true, false))
  tab.click("Make your own")
  expect not tab.is_visible(not_saved) and tab.stored_keys(:local).is_empty()
}

test "with full storage, a draft can still be tried, and is saved by an edit once there's room" {
  tab = open_tab("/")
  tab.set_storage_full(true)
  tab.click("Make your own")
  pour(tab, [lemon(3, 5)])
  expect tab.is_visible(not_saved)
  tab.click("Try it")
  tab.back()
  expect balances(tab) == "+3 0 0 0 0 0 0"

  tab.set_storage_full(false)
  pour(tab, [soda(1, 65)])
  tab.reload()
  expect balances(tab) == "+3 0 0 0 0 0 −1"
}

test "a draft is still there after trying it, and after a reload" {
  tab = open_tab("/?make")
  tab.click("Move pegs")
  tab.click("Peg in row 5, hole 1")
  pour(tab, [lemon(8, 10)])
  tab.click("Try it")
  expect tab.texts(css("h2")) == ["Homemade"]
  tab.back()
  expect balances(tab) == "+4 +4 0 0 0 0 0"
  tab.reload()
  expect balances(tab) == "+4 +4 0 0 0 0 0" and tray(tab) == ["+8 at 10"]
}

test "a workshop that was left open doesn't erase the board that another tab made" {
  forgotten = open_tab("/?make")
  tab = open_tab("/?make")
  tab.click("Move pegs")
  tab.click("Peg in row 5, hole 1")
  pour(tab, [lemon(8, 10)])

  pour(forgotten, [soda(1, 65)])
  tab.reload()
  expect balances(tab) == "+4 +4 0 0 0 0 −1"
}

// The rest plays generated visits to the workshop in two tabs. There's one draft, so each tab has
// to show all that has been done to it in either. Only the offer to bring back cleared drops is a
// tab's own.

// Holes in the bottom row, which starts empty. No two of them are neighbors.
table Socket | label: Str              | center: Str {
  left       | "Peg in row 5, hole 1"  | "100 512"
  middle     | "Peg in row 5, hole 6"  | "350 512"
  right      | "Peg in row 5, hole 11" | "600 512"
}

type FewUnits = Int where 1 <= it <= 3
type Key = Int where 1 <= it <= 5
type Step = toggle(Socket) | pour(FewUnits) | undo | take_out(Key) | start_over | look_away | reload
data Turn { is_second_tab: Bool, step: Step }
type Turns = List<Turn> where it.size <= 10

// The drops that were cleared last, and the tab that cleared them.
data Offer { tab: BrowserTab, tray: List<Text> }
data Model { pegs: List<Socket> = [], tray: List<Text> = [], offer: Offer? = none }

fn take_step(tab: BrowserTab, edit model: Model, step: Step) {
  if step is :look_away | :reload and model.offer?.tab == tab { model.offer = none }

  match step {
    :toggle(socket) => {
      for label in ["Move pegs", socket.label, "Move pegs"] { tab.click(label) }
      if model.pegs.has(socket) {
        model.pegs.retain(peg => peg != socket)
      } else {
        model.pegs.push(socket)
      }
    }
    :pour(units) => {
      tab.type("Size", "{units}")
      tab.press("d")
      wait(3s)
      if model.tray.size < 4 { model.tray.push("+{units}") }
      model.offer = none
    }
    :undo => {
      tab.press("z")
      if model.offer is some(offer) and offer.tab == tab {
        model = Model { pegs: model.pegs, tray: offer.tray }
      } else {
        _ = model.tray.pop()
      }
    }
    :take_out(number) => {
      tab.press("{number}")
      if number <= model.tray.size { _ = model.tray.remove(number - 1) }
    }
    :start_over => {
      tab.press("r")
      if not model.tray.is_empty() { model.offer = Offer { tab, tray: model.tray } }
      model.tray.clear()
    }
    :look_away => {
      tab.click("Today's special")
      tab.back()
    }
    :reload => tab.reload()
  }
}

fn expect_tabs_follow_model(turns: [Turn]) {
  tabs = [open_slowly("/?make"), open_slowly("/?make")]
  var model = Model {}
  for turn in turns {
    take_step(tabs[if turn.is_second_tab { 1 } else { 0 }], edit model, turn.step)
    for tab in tabs {
      expect tab.texts(css(".poured b")) == model.tray
      is_offered = model.offer?.tab == tab
      expect offers_drops(tab) == is_offered
      expect tab.is_enabled("Undo") == (is_offered or not model.tray.is_empty())
      for socket in Socket.all {
        is_drawn = tab.count(css(".peg[transform='translate({socket.center})']")) == 1
        expect is_drawn == model.pegs.has(socket)
      }
    }
  }
}

test "whatever is done to the draft in either tab, both show all of it" (turns: Turns) {
  set_time_limit(120s)
  expect_tabs_follow_model(turns)
}

fn in_first(steps: [Step]) -> List<Turn> { steps.map(step => Turn { is_second_tab: false, step }) }

test "whatever either tab does after Start over, Undo brings back just what's still on offer" {
  set_time_limit(120s)
  is_second_tab = each(false, true)
  between: List<Step> = each(
    [:toggle(:middle)],
    [:start_over],
    [:undo],
    [:look_away],
    [:reload],
    [:pour(3), :undo],
    [:pour(3), :take_out(1)],
    [:pour(3), :start_over],
  )

  expect_tabs_follow_model(
    in_first([:pour(1), :pour(2), :start_over])
      + between.map(step => Turn { is_second_tab, step })
      + in_first([:undo, :undo])
  )
}
