# Reviews

## January 9, 2027, at f157f37

I found two small bugs. Neither loses anything that's saved, and I found no wrong cup, hint or win.

### What I tried

All of it was on the built page, in Chromium.

- 135 random friends' puzzles, 61 of them with a par of four, against a separate model of the falls
  and the three hint rules. The cups, all 339 hints and the stars agreed.
- About 300 random steps in one tab, over three recipes and the special: pouring, taking out,
  reloading in midair, Back, Forward and leaving the site. No drop was added, lost or moved.
- Storage that was really full, blocked, cleared in mid-play or damaged. Two tabs, a hidden tab, the
  browser's real back/forward cache, and changes of date and time zone.
- Double clicks, double taps, held Enter, keys with a dialog open, odd addresses, damaged links,
  dark mode, and aiming at widths from 320 to 2560 px.

I didn't listen to the sounds, or try a screen reader, a real phone or another browser.

### Bugs

**1. At the site's plain address, a reload swaps an unfinished attempt for another recipe.**

- Input: in a new browser, open the site with nothing after its address, which shows recipe 1. Win
  with lemon 10 at 30, press Play again, pour lemon 3 at 10, and reload.
- Right answer: recipe 1, with "+3 at 10" in the tray. The ticket says that the drops are there after
  a reload, and README.md says that you can carry on. Every new player starts at this address, and
  a win with fewer than three stars invites them to play again.
- What it did: it showed recipe 2 with fresh cups, so the drop seems to be gone. It's still there if
  you open recipe 1 from the book. Back goes wrong in the same way: win recipe 1 at the plain
  address, press Next recipe, reload and press Back, and you get recipe 2 again.

**2. After Back from another site, a friend's puzzle still has its drops, and charges for its hint.**

- Input: open `?puzzle=0020005000a80154000004000205000205010241010241`, pour lemon 5 at 5, and take
  the hint. Load any other page in that tab, and press Back.
- Right answer: fresh cups and "Hint (costs a star)". README.md says that nothing is kept for a
  friend's puzzle, and that leaving one forgets the hint. That's what happens if you leave by Make
  your own and press Back.
- What it did: the tray had "+5 at 5", the hint was showing, and the win gave two stars.
- The workshop does likewise. Pour lemon 12 at 34, start over, load another page and press Back.
  Undo still brings the drop back, though README.md says that leaving the screen ends that offer.

### For the owner to decide

README.md allows each of these, but each can cost a player something.

- **With full storage, an unfinished attempt can take the room that stars needed.** Pour lemon 8 at
  20 on recipe 5, and fill the storage. Pour lemon 10 at 17 on recipe 9, win recipe 5 with soda 8
  at 50, and reload. The room that the win freed went to recipe 9's drop, and the three stars are
  gone, though they take less room. The page did say that it couldn't save.
- **Just looking at an old tab can erase a newer attempt.** On recipe 5, pour lemon 8 at 20, and
  switch tabs while soda 8 at 50 is in the air. In the new tab, open recipe 5, which shows the win.
  Press Play again, and pour lemon 3 at 10. Look at the first tab, where the old drop now lands and
  wins. Reload the second, and its cups are fresh.
- **A date that goes forward and back discards the day's special.** Pour a drop on January 9's
  special. Reload in a time zone where it's January 10, and then in the first one. January 9's cups
  are fresh.
- **The notice about full storage is easy to lose.** On a phone it covers the tray, so it has to be
  dismissed. Later drops that don't fit then bring no new notice.
- **A workshop board that didn't fit isn't tried again on leaving,** as stars and attempts are. Fill
  the storage, pour a drop there, make room, and reload. The drop is gone.
