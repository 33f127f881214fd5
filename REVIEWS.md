# Reviews

## January 9, 2027, at f157f37

I found two small bugs. Neither loses anything that's saved, and I found no wrong cup, hint or win.

### What I tried

All of it was on the built page, in Chromium.

- 135 random friends' puzzles, 61 of them with a par of four, against a separate model of the falls
  and the three hint rules. The cups, all 339 hints and the stars agreed.
- About 300 random steps in one tab, over three recipes and the special: pouring, taking out,
  reloading in midair, Back, Forward and leaving the site. No drop was added, lost or moved.
- Storage that was really full, blocked, cleared in mid-play or damaged. Two tabs, a hidden tab, the
  browser's real back/forward cache, and changes of date and time zone.
- Double clicks, double taps, held Enter, keys with a dialog open, odd addresses, damaged links,
  dark mode, and aiming at widths from 320 to 2560 px.

I didn't listen to the sounds, or try a screen reader, a real phone or another browser.

### Bugs

**1. At the site's plain address, a reload swaps an unfinished attempt for another recipe.**

- Input: in a new browser, open the site with nothing after its address, which shows recipe 1. Win
  with lemon 10 at 30, press Play again, pour lemon 3 at 10, and reload.
- Right answer: recipe 1, with "+3 at 10" in the tray. The ticket says that the drops are there after
  a reload, and README.md says that you can carry on. Every new player starts at this address, and
  a win with fewer than three stars invites them to play again.
- What it did: it showed recipe 2 with fresh cups, so the drop seems to be gone. It's still there if
  you open recipe 1 from the book. Back goes wrong in the same way: win recipe 1 at the plain
  address, press Next recipe, reload and press Back, and you get recipe 2 again.

**2. After Back from another site, a friend's puzzle still has its drops, and charges for its hint.**

- Input: open `?puzzle=0020005000a80154000004000205000205010241010241`, pour lemon 5 at 5, and take
  the hint. Load any other page in that tab, and press Back.
- Right answer: fresh cups and "Hint (costs a star)". README.md says that nothing is kept for a
  friend's puzzle, and that leaving one forgets the hint. That's what happens if you leave by Make
  your own and press Back.
- What it did: the tray had "+5 at 5", the hint was showing, and the win gave two stars.
- The workshop does likewise. Pour lemon 12 at 34, start over, load another page and press Back.
  Undo still brings the drop back, though README.md says that leaving the screen ends that offer.

### For the owner to decide

README.md allows each of these, but each can cost a player something.

- **With full storage, an unfinished attempt can take the room that stars needed.** Pour lemon 8 at
  20 on recipe 5, and fill the storage. Pour lemon 10 at 17 on recipe 9, win recipe 5 with soda 8
  at 50, and reload. The room that the win freed went to recipe 9's drop, and the three stars are
  gone, though they take less room. The page did say that it couldn't save.
- **Just looking at an old tab can erase a newer attempt.** On recipe 5, pour lemon 8 at 20, and
  switch tabs while soda 8 at 50 is in the air. In the new tab, open recipe 5, which shows the win.
  Press Play again, and pour lemon 3 at 10. Look at the first tab, where the old drop now lands and
  wins. Reload the second, and its cups are fresh.
- **A date that goes forward and back discards the day's special.** Pour a drop on January 9's
  special. Reload in a time zone where it's January 10, and then in the first one. January 9's cups
  are fresh.
- **The notice about full storage is easy to lose.** On a phone it covers the tray, so it has to be
  dismissed. Later drops that don't fit then bring no new notice.
- **A workshop board that didn't fit isn't tried again on leaving,** as stars and attempts are. Fill
  the storage, pour a drop there, make room, and reload. The drop is gone.

## January 9, 2027, at 0f3f310

I found three more bugs. One loses stars, but rarely. I found no wrong cup, hint or win. The code
hasn't changed since the review above, so its two bugs are still open.

### What I tried

I looked where that review didn't, on the released page in Chromium. Touch, high contrast and the
slow processor were emulated.

- Closing a tab or quitting the browser in midair, killing the browser, restoring a session, and
  two tabs that open at the same moment.
- All 18 recipes, won in a row by their hints. The pegs and colors of 2027's 365 specials are the
  same in the browser as in the native code that the tests run.
- Scrolling, pinching and long presses on the board, a drag that ends outside it, keys with Ctrl,
  Alt, Shift or Caps Lock, the size slider with the focus, and a win behind a dialog.
- High contrast, large text, and phones on their side.
- The tones that reach Web Audio, after muting in another tab and after Back.
- Serving from a folder with spaces and accents, and Copy link with the clipboard allowed, missing
  or refused.
- Hints for full trays on 50 crowded boards. None was slower than README.md's slowest, which took
  0.3 seconds on a processor slowed six times.

I didn't listen to the sounds either, or try a screen reader, a real phone or another browser.

### Bugs

**1. When two tabs open on wins at the same moment, one's stars are lost without a word.**

- Input: in a new browser, drop lemon 10 at 30 on recipe 1, and switch tabs while it's in the air.
  In a second tab, drop lemon 12 at 34 on recipe 7, and switch away again. Then reload both tabs
  together, or quit the browser and restore its session.
- Right answer: 6 of 54 stars. The ticket says of such a win that "its stars are saved then".
- What it did: both tabs showed a win for three stars, but the book had 3 of 54. Both attempts were
  gone too, so the other recipe has to be won again.
- It takes close timing. It happened in 5 of 5 reloads that were sent together, in none of 15 that
  were 20 ms or more apart, and in 1 of 12 restored sessions.

**2. In high contrast, every recipe shows three full stars, whatever it has earned.**

- Input: turn on forced colors, as a Windows contrast theme does. In Chromium's developer tools,
  that's Rendering, and then "forced-colors: active". Open Recipes in a new browser. Then, on recipe
  1, take a hint, and pour lemon 1 at 30 and lemon 10 at 30.
- Right answer: no stars in the book at first, and then one star for that win.
- What it did: all 18 recipes showed three solid stars, under "0 of 54 stars". The win and its card
  showed three as well. So the book doesn't say which recipes are made, or which could be bettered.
  Its color swatches are blank too. The labels for a screen reader are right.

**3. An attempt that didn't fit comes back after another tab has won that recipe.**

- Input: fill the storage, and pour lemon 3 at 10 on recipe 5. The page says that it couldn't save.
  Open recipe 5 in a second tab, make room, and win there with lemon 8 at 20 and soda 8 at 50. Go
  to the first tab and close it, and then reload the second.
- Right answer: fresh cups. The win was the last change, and README.md says that an attempt that
  didn't fit gives way to one that another tab has saved meanwhile.
- What it did: the tray had the older "+3 at 10".

### For the owner to decide

- **A crash can lose the last minute's stars and drops.** I won recipes 1 and 5, poured on recipe
  18, and killed the browser 30 seconds later. Both wins and two of the three drops were gone. After
  70 seconds, or an ordinary quit, all were kept. Chromium writes its storage late, and README.md
  doesn't mention it.
- **On a small phone on its side, you can't watch the drop that you pour.** At 667 by 375 px,
  scrolling down to Drop puts the dropper and all the pegs off the screen. README.md says only that
  the page fits widths from 320 px.
