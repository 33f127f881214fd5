// Plays generated visits to the first recipe, on the page and in a plain model of README.md's
// rules. Every drop here hits the peg squarely, so the two middle cups share one balance.
import test_tabs { BrowserTab, wait }

import ./playing {
  QuietSpeaker, balances, hint, lemon, load, offers_drops, open_slowly, pour, soda, stars,
  stars_on_card,
}
import ./speaker { Speaker }
import ./storage_keys { progress_key }

with test_tabs, Speaker = QuietSpeaker {}

// Each column says what a drop adds to each of the middle cups.
table Squeeze | adds: Int {
  enough      | 4
  half        | 2
  back        | -2
}

// The last of these is for a place that this recipe's tray doesn't have.
type Key = Int where 1 <= it <= 3

// `pour` waits for its drop to land, and `let_go` doesn't.
type Step =
  | pour(Squeeze)
  | let_go(Squeeze)
  | land
  | undo
  | take_out(Key)
  | start_over
  | hint
  | play_again
  | reload
  | look_away

type Steps = List<Step> where it.size <= 12

data Model {
  poured: List<Int> = [],
  cleared: List<Int> = [],
  is_falling: Bool = false,
  was_hinted: Bool = false,
  shows_hint: Bool = false,
  best: Int = 0,
}

fn Model.stars(self) -> Int {
  if @is_falling or @poured.sum() < 4 { return 0 }
  4 - @poured.size - (if @was_hinted { 1 } else { 0 })
}

fn take_step(tab: BrowserTab, edit model: Model, step: Step) {
  is_won = model.stars() > 0
  before = copy model.poured
  match step {
    :pour(squeeze) => {
      take_step(tab, edit model, :let_go(squeeze))
      take_step(tab, edit model, :land)
    }
    :let_go(squeeze) => {
      units = squeeze.adds.abs() * 2
      if not is_won {
        load(tab, if squeeze.adds > 0 { lemon(units, 30) } else { soda(units, 30) })
      }

      tab.press("d")
      if not is_won and not model.is_falling and model.poured.size < 2 {
        model.poured.push(squeeze.adds)
        model.cleared = []
        model.is_falling = true
      }
    }
    :land => {
      wait(3s)
      model.is_falling = false
    }
    :undo => {
      tab.press("z")
      if model.poured.is_empty() {
        model.poured = replace(edit model.cleared, [])
      } else {
        _ = model.poured.pop()
      }

      model.is_falling = false
    }
    :take_out(number) => {
      tab.press("{number}")
      if number <= model.poured.size {
        _ = model.poured.remove(number - 1)
        model.is_falling = false
      }
    }
    :start_over => {
      tab.press("r")
      if not model.poured.is_empty() { model.cleared = replace(edit model.poured, []) }
      model.is_falling = false
    }
    :hint => if not is_won {
      tab.click(if model.was_hinted { "Another hint" } else { "Hint (costs a star)" })
      if not model.is_falling { (model.was_hinted, model.shows_hint) = (true, true) }
    }
    :play_again => if is_won {
      tab.click("Play again")
      model = Model { best: model.best }
    }
    :reload | :look_away => {
      if step == :reload {
        tab.reload()
      } else {
        tab.click("Make your own")
        tab.back()
      }

      model = if is_won {
        Model { best: model.best }
      } else {
        Model { poured: model.poured, was_hinted: model.was_hinted, best: model.best }
      }
    }
  }

  if model.poured != before { model.shows_hint = false }
  model.best = max(model.best, model.stars())
}

fn expect_page_follows_model(steps: [Step]) {
  tab = open_slowly("/?recipe=1")
  var model = Model {}
  for step in steps {
    take_step(tab, edit model, step)

    landed = model.poured[..model.poured.size - (if model.is_falling { 1 } else { 0 })].sum()
    middle = if landed > 0 { "+{landed}" } else if landed < 0 { "−{-landed}" } else { "0" }
    expect balances(tab) == "0 0 {middle} {middle} 0 0 0"
    expect stars(tab) == model.stars()
    expect stars_on_card(tab) == model.best
    expect offers_drops(tab) == not model.cleared.is_empty()
    expect (hint(tab) != "") == model.shows_hint
    if model.stars() == 0 {
      expect tab.is_disabled("Undo") == (model.poured.is_empty() and model.cleared.is_empty())
    }

    saved = tab.stored(:local, progress_key)
    expect saved
      == if model.best > 0 { "\{\"best\":\{\"Half and half\":{model.best}\}\}" } else { none }
  }
}

test "whatever is pressed, the cups and the saved stars are as a plain model says" (steps: Steps) {
  set_time_limit(120s)
  expect_page_follows_model(steps)
}

test "a winning drop that's stopped in midair saves nothing" {
  expect_page_follows_model([
    :let_go(:enough),
    each(Step.undo, :take_out(1), :start_over),
    :land,
    :reload,
  ])
}

test "a winning drop that's left in midair is a win on coming back, with its hint counted" {
  leave = each(Step.reload, :look_away)
  start: List<Step> = each([], [:hint], [:hint, leave], [:pour(:half), :hint, :start_over, leave])
  expect_page_follows_model(start + [Step.let_go(:enough), leave, leave, :pour(:enough)])
}

test "an attempt that goes on after its win is kept again" {
  expect_page_follows_model([
    :hint,
    :pour(:half),
    :pour(:half),
    each(Step.undo, :take_out(1), :start_over),
    :reload,
    :pour(:enough),
  ])
}

test "the saved stars climb from one to three, and never come back down" {
  expect_page_follows_model([
    :pour(:half), :hint, :let_go(:half), :land, :undo, :undo, :pour(:enough), :play_again,
    :pour(:enough), :reload, :pour(:half), :pour(:half),
  ])
}

test "a hint costs its star, whenever it's given and whatever is cleared or brought back" {
  var steps: List<Step> = [:pour(:half), :start_over, :undo, :let_go(:half), :start_over, :undo]
  steps.insert(each(0..steps.size), :hint)
  expect_page_follows_model(steps + [Step.start_over, :undo])
}
