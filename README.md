# Pink, Purple, Green

A puzzle game in a web page. You drop lemon juice and soda water through pegs that split each drop,
and tint seven cups of red cabbage juice to match the tags that hang below them.

It's written in Stet, whose pages are experimental. It has only been tried in Chromium. It fits screens
that are 320 px wide or more, and may overflow a narrower one. In a window that's wider than it is
tall, from 640 by 360 px up, the whole board, its tags and Drop fit on the screen together. On a
phone on its side, the board stays put while the rest scrolls beside it.

    stet run --watch    # serves it at http://127.0.0.1:8080
    stet prove          # proves the claims
    stet test           # runs the tests, and with --scripts those in test/, which drive Chromium
    stet release        # writes the site to site/dist, which can be served from any folder

## How to play

Pick a liquid and a size, drag across the board to aim, and press **Drop**. A guide shows where the
pieces will go, and the color that each cup will turn. On a keyboard, the arrows aim and size the
drop, L and S pick the liquid, D drops, Z undoes, 1 to 5 take a drop out and R starts over. The space
bar drops too, when the board has the focus. The arrows repeat while they're held, and the others act
once for each press.

The tray shows the size and mark of each drop that you've poured. To repair an attempt, press any of
them, and it goes back in the dropper while the others stay. If you're stuck, press **Hint**. It starts
from your drops, and either loads the next one to pour or marks one to take out with a cross.

You can leave a recipe or today's special and carry on later, since your browser keeps the attempt.

- **Recipes** is a book of 18 puzzles, which can be played in any order.
- **Today's special** is a new puzzle each day, by your own calendar. A date keeps its puzzle in
  every version, since its stars are saved under that date. A board that's open stays put at
  midnight, until you ask for the special again.
- **Make your own** lets you move the pegs, pour freely, and send the result to a friend as a link.
  You have one such board, which is the same in every tab.

## The rules

- A drop holds 1 to 12 whole units.
- A peg splits any drop that touches it, unless it's a single unit, which rolls off. A square hit
  divides it nearly in half, and a glancing hit shaves off a little. The pieces add up to the drop.
- The larger piece stays on its own side of the peg, and the lighter one is thrown further. In a dead
  heat, on a peg or between two cups, the liquid tips toward the middle of the board, and at the very
  middle it tips right. Nothing is left to chance, and pieces never merge.
- A unit of lemon adds 1 to a cup's balance, and a unit of soda takes 1 away. The color depends on
  that alone: pink from +4 up, magenta from +1 to +3, purple at 0, blue from −1 to −3, and green
  from −4 down.
- A puzzle allows the number of drops that it was made with, which is its par, and one spare. Any
  drops that make the colors win, once the last piece has landed.
- A win earns three stars, less one for the spare drop and one for any hints, however many and of
  either kind. Undo and taking a drop out are free. Starting over doesn't forget that you took a
  hint, and nor does Undo, taking a drop out, or leaving and coming back to the same attempt, even
  with an empty tray. Playing again forgets it, as does leaving a win or a friend's puzzle.
- Play again leaves a puzzle just as it first opens, with fresh cups, no hints, nothing for Undo to
  bring back, and 8 units of lemon at mark 28. If you remember a hint's answer and set it up again,
  you earn three stars.
- A special or a friend's puzzle may have an answer that's shorter than its par, and that earns three
  stars too.
- A link holds its maker's drops, which is how the page knows that it can be won. They're the cook's
  drops for its hints. So anyone who decodes it has the answer.
- Pressing a drop in the tray takes it out, and puts it in the dropper. Keys 1 to 5 do the same by its
  place, and nothing for an empty place. The others keep their order, and the cups are as if it had
  never been poured. Any other drop that's in the air lands at once, silently. If the cups now match,
  that's a win with the drops that remain. A double click or a held key takes out just one drop. The
  workshop saves the change, and its other tabs show it. Like Z and R, those keys still work after a
  win.
- A hint gives one step toward a win within par, so it never leads to the spare drop. It uses the
  first of these that applies.
  1. If your drops are all among the cook's, in any order, it gives the first of the cook's that you
     haven't poured. A drop that the cook pours twice counts twice.
  2. If a win within par can keep all your drops, it gives a drop that leads to such a win in the
     fewest more drops. Among those it picks the largest, then lemon before soda, then the lowest mark.
  3. Otherwise it names a drop to take out. Of the ways to take out as few drops as possible, so that
     a win within par can keep the rest, it names the latest drop that any of them takes out.
- A hint to pour loads the dropper, and pressing it loads the dropper again. It says how many drops
  are still to go, counting itself. If the cups would match before the cook's last drop, the count
  stops there. A hint to take out names the drop and marks it in the tray, and leaves the dropper
  alone. Asking never changes the cups. One hint shows at a time, until your drops change, so asking
  again before then gives the same one. While a drop is falling, asking does nothing and costs nothing.
- Undo takes back the last drop in the tray, and puts it in the dropper. After Start over, it brings
  back all the drops that were cleared instead, in their order and already landed, and leaves the
  dropper alone. That's on offer until the next drop is poured, the screen is left or the page is
  reloaded, and the status line says so meanwhile.
- In the workshop, drops that come back fall through the pegs as those are now, and are saved. Only
  the tab that cleared them offers them, and a drop that another tab pours ends the offer too. A tab
  that the browser has frozen can miss a drop that's poured and taken back, and keep its offer. Even
  so, it never replaces another tab's drops.
- Two pegs are never in neighboring holes of a row, so a new peg pushes its neighbors out. Undo
  doesn't move pegs.
- With the sound on, each piece plinks on a peg and plops into a cup. With reduced motion, a drop
  lands at once, with one plop however many cups it reaches. Drops that Undo brings back make no
  sound, though a win still has its fanfare.
- In every theme, an earned star is solid and an unearned one is an outline. With forced colors, the
  cups, the tags and the swatches keep their colors, and the chosen liquid is highlighted.
- The letter keys go by the letter that's typed, so they don't work on a layout such as Cyrillic.
  Each has a button that does.
- An address that names no puzzle opens the first recipe that you haven't made, or recipe 1 if you've
  made them all, and becomes that recipe's address. So a reload, Back or Forward shows the same
  recipe, and leaving by Back takes no extra press. Reloading the special asks for that day's.
- Your browser keeps your best stars, your own board, whether the sound is on, and one unfinished
  attempt for each recipe and for today's special. It keeps nothing for a friend's puzzle. A new
  day's special starts with fresh cups, and opening it discards the attempts at earlier ones, even if
  the date then goes back, as it can with a change of time zone.
- A browser's crash can lose the last minute's saves, both stars and drops.
- An attempt is your drops, in their order, and whether you've taken a hint. However you open the
  puzzle again, they're there, already landed. The dropper has 8 units of lemon at mark 28, no hint
  is showing, and there are no cleared drops to bring back. With one tab, room to save and no crash,
  leaving and coming back never adds, loses or reorders a drop, except at a special that has been
  discarded. One puzzle's drops never show up in another.
- Loading another site is leaving, even if Back then wakes the page from the browser's cache. So a
  friend's puzzle has fresh cups and no hint taken, and the workshop keeps its drops but no longer
  offers cleared ones. Switching tabs ends neither.
- A drop that's in the air when you leave counts as poured. If it makes the colors, the win is there
  when you come back, and its stars are saved then. A puzzle always opens without a sound, so that
  win has no fanfare. If you leave while a win is showing, the puzzle next opens with fresh cups.
- With one puzzle open in two tabs, each goes on with its own drops. With room to save, the puzzle next
  opens with the attempt that changed last, and tabs on different puzzles don't affect each other. An
  attempt changes when its drops do, at its first hint, and when it wins. Opening it or leaving it is
  no change. But a winning drop that's in the air in a hidden tab lands when you look at that tab,
  and so ends any newer attempt.
- With room to save, a win in one tab never takes away stars that were earned in another, however
  close together the wins come. Two wins of one puzzle keep the better. That's because each win is
  saved twice: in one list of all the results, and as a receipt under a key that no other result uses.
  A win with no receipt can still be lost to another that's saved within a few milliseconds. That
  takes storage too full for the receipt, or a tab that's still running a version without receipts.
  Stars that such a version has already saved carry over.
- If the browser's storage is full, the page says so, and carries on. Once that notice is dismissed,
  later drops that don't fit bring no new one. Stars that didn't fit are tried again at the next win,
  and when you leave the tab. They're lost if there's still no room as it closes, even if an attempt
  has taken the room. Your own board is tried again only at its next change, unless another tab has
  saved one meanwhile.
- An attempt that didn't fit lasts for the visit, and is tried again whenever an attempt changes and
  when you leave the tab. It gives way to an unfinished one that another tab has saved for that puzzle
  meanwhile, but it may outlast another tab's win.
- A saved attempt that makes no sense, such as one with more drops than its puzzle allows, opens as
  fresh cups. The other attempts are kept.
- If a saved result makes no sense, the others are kept. If the list of results can't be read at all,
  the book has just the stars that have receipts, and the next win sets that text aside.

## What's proved

These hold for every board and every drop, with three limits that they all share.

- They're about the rules, and not the page. That the page gives the rules the right puzzle, drops
  and hints at the right moment, and then shows and saves their answers, is only tested.
- Most say that an answer is right, and not that one always comes. They don't rule out an error or
  a hang, except where they say so.
- They take as given where each hole is, and how near a drop must pass to touch a peg (its reach).
  Those are only tested.

The proved rules are these.

- **A split keeps the total.** At every peg, the two pieces are whole numbers of units that add up to
  the piece that hit it. A single unit never splits, and anything larger always does.
- **The split follows the hit.** A squarer hit never shaves off less. Within the innermost twelfth of
  a drop's reach, the pieces differ by one unit at most. In the outermost quarter, the shaving is one
  unit, or at most a sixth of the drop. The exact shares in between are only tested.
- **No peg is skipped.** A drop starts whole at its mark, above the top row. It stops at the first
  peg in its way, and so does every piece that comes of it, from the next row down.
- **Each piece takes its side.** The larger piece, or a single unit, stays on its own side of the peg,
  and the shaving goes down the other. The lighter piece is thrown further. A dead heat, on a peg or
  between two cups, tips as the rules say. Just how far a piece is thrown is only tested.
- **Each cup gets what falls into it.** Every piece stays on the board, and a cup holds exactly the
  lemon and the soda of the pieces that came down over it. So nothing is spilled, and the order of
  the drops makes no difference.
- **Only the balance matters.** Two cups with the same balance have the same color, by the bands
  above, and adding equal amounts of both liquids changes neither balance nor color.
- **Drops are limited.** A puzzle allows its par and one spare, and a drop is refused just when those
  are used up. Taking a drop back removes the latest and no other, and clearing removes them all.
  Neither changes how many are allowed.
- **Taking out a drop removes that drop and no other.** The rest keep their order, an empty place
  changes nothing, and as many drops are allowed as before.
- **The hints always win.** On any puzzle, from any drops that haven't won yet, doing as each hint says
  ends in a win within par, for two stars. When a hint says how many drops are to go, that many are
  enough. That the later hints keep to that count is only tested.
- **A hint says to take out a drop only when one has to go,** because no win within par could keep
  them all. That it names the right drop, and spares your good ones, is only tested. So is which drop
  it picks to pour, of those that would lead to a win.
- **Clearing loses nothing.** Bringing drops back straight after clearing them gives exactly the
  drops that there were. Clearing fresh cups keeps the ones that were cleared before. Drops come back
  only to fresh cups, and never more than are allowed. When the offer ends is only tested.
- **Pegs keep their distance.** No two are in neighboring holes of a row. A new peg pushes out its
  neighbors and no others, and pulling one out moves no other.
- **Every puzzle can be won** within its drops, for three stars, and none starts out solved. That
  covers the book, the special and any link that opens. That the controls can set up those drops is
  only tested.
- **Drops win just when all seven colors match** and there are no more of them than are allowed. They
  earn three stars, less one for the spare drop and one for any hints.
- **Recording a result takes a win, and never lowers your stars.** It changes no other puzzle's
  stars, and merging two tabs' stars keeps the better of each.
- **A receipt keeps its stars.** Any result can be written as one, and reading the receipts gives a
  puzzle at least the stars of its best, in any order and whatever the list says. It adds no stars
  that have no receipt. That a win's receipt is written, and that other tabs hear of it, is only
  tested.
- **A saved attempt reads back as it was,** with the same drops in the same order, and remembers any
  hint. Whatever text is saved, it's read whole or as fresh cups, and never with more drops than the
  puzzle allows.
- **Attempts with different names are saved in different places.** That each puzzle has a name of its
  own is only tested.
- **Only six named functions, and what they call, write to the browser's storage.** That doesn't prove
  that what's saved is safe. It's only tested that the stars are read and written correctly, that
  saving the sound or your own board leaves them alone, and that discarding past specials spares your
  other attempts. Stars or attempts that were written into storage by hand are believed.
- **A special is colorful.** It asks for at least four colors, and at most one purple cup. It's made
  with three drops and both liquids, and none of those drops falls wholly into one cup. The search
  checks the colors and the cups on every call, and tries again until they're right. That it ends is
  only tested.
- **No link's code can cause an error as it's read,** however it's damaged. Making a puzzle from it,
  judging a win and finding a hint always finish, with no error unless the browser runs out of stack.

## What's only tested

- The exact shares and throws. The whole fall is compared with a slow model, on generated boards.
- That no recipe in the book can be made in fewer drops than its par, by trying every combination.
- That a puzzle stays the same under its saved stars. The tests pin every recipe, and the special of
  every date from 2027 to 2036.
- That a special is found for every date from 2000 to 2099, and for generated ones. That it's the
  special of the day on which it was asked for, in generated visits over several days.
- That each place in a tab's history keeps its recipe, in generated visits.
- That a link brings back the board that was sent.
- That the animation agrees with the rules: each unit is in the air or in a cup at every frame.
- Saving. The tests start with damaged stars, drafts and settings. They also play generated visits,
  and compare the page with a plain model after each step: to the first recipe, to the workshop in
  two tabs, to two tabs that win while the storage fills and empties, and to tabs that win before
  they've heard of each other.
- Keeping attempts. Generated visits leave and come back to the first recipe, to the special over
  several days, and to two recipes in two tabs. Other tests try damaged attempts and full storage.
- That Back from another site leaves each screen as a reload would. Generated visits imitate the
  browser's cache, and a script tries the real one on a friend's puzzle and the workshop.
- That a hint is the one that the three rules pick, with the right count of drops to go. It's compared
  with a slow model that tries everything, on generated boards up to a par of three, and on boards
  with one peg at a par of four.
- That the page shows the hint for the drops in the tray, until they change. It's in a live region,
  but nobody has tried it with a screen reader.
- That a hint costs its star whatever is cleared or brought back, and that Play again leaves a puzzle
  as it first opens.
- The stars and colors in light and dark, with forced colors and without, by reading the screen's
  pixels. Forced colors are Chromium's imitation, and not a real Windows theme.
- The rest of the page, including that the tray, Undo and Start over call the rules above. Its tests
  win every recipe, read back the cups, the guide and the stars, and try interrupted touches, double
  presses, held keys, Undo in midair and damaged links. They measure the controls' margins at widths
  from 320 px up, and that the board and Drop fit together from 640 by 360 px up, at the usual size
  of text. They check when sounds play, but nobody has listened to them.

A hint's speed was measured by hand, in Chromium, and not on a phone. The slowest that a search over
boards and trays could find, which is the last test in hinting.tests, takes about 0.2 seconds.

## The code

It's all in site/src, where a view's styles and tests are beside it. The scripts in test/ need Node,
and try what a test's browser can't: forced colors, and the back/forward cache.

| Part | Files |
|-|-|
| The rules, with no vars or views | chemistry, splitting, pegboard, falling, pouring, puzzles, progress, attempts |
| Choosing a hint | hinting, solver, and its lemmas in proofs/solver |
| The puzzles | recipes, layouts, special, designs |
| A fall's curves and timing | flight |
| The state | kitchen, scores, shelf, saved, calendar |
| The picture | stage, scenery, dropper, splashes, order |
| The screens and panels | app, game, workshop, frame, masthead, contents, help, card, controls, tray, hints, victory |
| Keys, sound and words | keys, sounds, speaker, wording |

The page uses Stet's look, icons, dialogs, shortcuts, tooltips and toasts. It leaves out extra/undo,
since Undo keeps no history: it hands the last drop back to the dropper, or brings back the one list
of drops that was cleared.
