// Plays generated visits to the special over several days. Asking for it must give that day's, and
// nothing else may take away a board that's in use, or its drops.
import test_tabs { css, wait }

import ./playing { QuietSpeaker, open_slowly }
import ./speaker { Speaker }

with test_tabs, Speaker = QuietSpeaker {}

type Step = wait_ten_hours | pour | press_link | go_away_and_back | come_from_workshop | reload
type Steps = List<Step> where it.size <= 8

test "the special is that of the day on which it was last asked for" (steps: Steps) {
  set_time_limit(120s)
  tab = open_slowly("/?special", frame_rate: 1)

  // A test's clock starts on March 1, at 09:00.
  var hour = 9, shown_day = 1, poured = 0
  for step in steps {
    match step {
      :wait_ten_hours => {
        wait(10h)
        hour += 10
      }
      :pour => {
        tab.press("d")
        wait(4s)
        poured = min(poured + 1, 4)
      }
      :press_link => tab.click("Today's special")
      :go_away_and_back => {
        tab.click("Make your own")
        tab.back()
      }
      :come_from_workshop => {
        tab.click("Make your own")
        tab.click("Today's special")
      }
      :reload => tab.reload()
    }

    day = 1 + hour / 24
    if step is not :wait_ten_hours | :pour and day != shown_day {
      shown_day = day
      poured = 0
    }

    expect tab.texts(css("hgroup p")) == ["March {shown_day}"]
    expect tab.count(css(".poured")) == poured
  }
}
