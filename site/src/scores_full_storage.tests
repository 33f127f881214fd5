// Stars that are won while the browser's storage is full.
import test_tabs { BrowserTab, open_tab }

import ./playing { QuietSpeaker, book_total, lemon, open_slowly, pour, soda, switch_tabs }
import ./progress { Progress }
import ./recipes { book }
import ./speaker { Speaker }
import ./storage_keys { not_saved, open_with, progress_key }

with test_tabs, Speaker = QuietSpeaker {}

test "with full storage, a win counts for this visit, the player is told, and no stars are lost" {
  tab = open_with(progress_key, `{"best":{"Fountain":2}}`)
  tab.set_storage_full(true)
  pour(tab, [lemon(8, 30)])
  expect tab.is_visible("Chef's kiss!") and tab.is_visible(not_saved)
  expect book_total(tab) == "5 of 54 stars"
  tab.reload()
  expect book_total(tab) == "2 of 54 stars"
}

test "a win that didn't fit is saved with the next one, once there's room" {
  tab = open_tab("/")
  tab.set_storage_full(true)
  pour(tab, [lemon(8, 30)])
  expect tab.is_visible(not_saved) and tab.stored(:local, progress_key) is none

  tab.set_storage_full(false)
  tab.click("Next recipe")
  pour(tab, [soda(9, 37)])
  expect not tab.is_visible(not_saved)
  expect tab.stored(:local, progress_key) == `{"best":{"Half and half":3,"Just a shaving":3}}`
}

test "a tab whose win didn't fit goes on saving after another tab has won" {
  tab = open_tab("/")
  tab.set_storage_full(true)
  pour(tab, [lemon(8, 30)])
  tab.set_storage_full(false)
  pour(open_tab("/?recipe=3"), [lemon(7, 32)])

  tab.click("Next recipe")
  pour(tab, [soda(9, 37)])
  expect not tab.is_visible(not_saved)
  tab.reload()
  expect book_total(tab) == "9 of 54 stars"
}

test "a win that didn't fit is saved on leaving, if there's room by then" {
  tab = open_tab("/")
  tab.set_storage_full(true)
  pour(tab, [lemon(8, 30)])
  tab.set_storage_full(false)
  if each(true, false) { tab.hide() } else { tab.reload() }
  expect tab.stored(:local, progress_key) == `{"best":{"Half and half":3}}`
}

// The rest plays generated visits in two tabs, while the storage fills and empties. Whenever a tab
// wins or is left and there's room, its stars must be saved, and none that were saved may be lost.

type Tab = first | second
type Step = win(Tab) | win_with_hint(Tab) | look_away(Tab) | reload(Tab) | fill | make_room
type Steps = List<Step> where it.size <= 6

// A tab stays on one recipe. `earned` is the most stars that it has won since it was loaded.
data Player { tab: BrowserTab, recipe: Int, earned: Int = 0 }

fn Player.new(recipe: Int) -> Player {
  tab = open_slowly("/?recipe={recipe + 1}", frame_rate: 1)
  Player { tab, recipe }
}

fn Player.win(edit self, is_hinted: Bool) {
  if is_hinted { @tab.click("Hint (costs a star)") }
  pour(@tab, book[@recipe].puzzle.solution)
  @tab.click("Play again")
  @earned = max(@earned, if is_hinted { 2 } else { 3 })
}

fn expect_storage_follows_model(is_same_recipe: Bool, steps: [Step]) {
  var players = [Player(0), Player(if is_same_recipe { 0 } else { 2 })]
  var best = [0; 3], is_full = false
  for step in steps {
    (:win(who) | :win_with_hint(who) | :look_away(who) | :reload(who)) = step else {
      is_full = step == :fill
      for player in players { player.tab.set_storage_full(is_full) }
      continue
    }

    edit player = players[Int(who)]
    match step {
      :look_away(_) => switch_tabs(player.tab)
      :reload(_) => player.tab.reload()
      else => player.win(step is :win_with_hint(_))
    }

    if not is_full {
      best[player.recipe] = max(best[player.recipe], player.earned)
    }

    if step is :reload(_) { player.earned = 0 }

    text = player.tab.stored(:local, progress_key) else "\{\}"
    stored = Progress.from_saved(text) else panic("the saved stars can't be read")
    for index, stars in best { expect stored.stars_of(book[index].title) == stars }
  }
}

test "whatever two tabs win, their best stars are saved once there's room" (
  is_same_recipe: Bool,
  starts_full: Bool,
  steps: Steps,
) {
  set_time_limit(120s)
  expect_storage_follows_model(
    is_same_recipe,
    if starts_full { [Step.fill] + steps } else { steps },
  )
}

test "two tabs whose wins both didn't fit end up with the best of each" {
  (early, late) = each((Tab.first, Tab.second), (Tab.second, Tab.first))
  expect_storage_follows_model(each(true, false), [
    :fill,
    :win(:first),
    :win_with_hint(:second),
    :make_room,
    :win_with_hint(early),
    each(Step.win_with_hint(late), :look_away(late), :reload(late)),
  ])
}
