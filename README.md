# Pink, Purple, Green

This is a puzzle game in a web page. Red cabbage juice turns pink with lemon juice, and blue-green
with soda water. You drop those two liquids through pegs that split each drop, and try to tint seven
cups of the juice to match the tags that hang below them, with only a few drops.

## Start it

The game is written in Stet, whose pages are experimental, and it has only been tried in Chromium.
With Stet and Node installed, run this in the project's folder, and open http://127.0.0.1:8080.

    stet run --watch

## Win your first recipe

A new player starts at recipe 1, "Half and half". It has one peg, and its tags ask for pink in the
third and fourth cups. The dropper starts with 8 units of lemon at mark 28 on the ruler.

1. Slide **Size** up to 10 units.
2. Press the arrow to the right of **Drop** twice. The dropper is now at mark 30, squarely over the
   peg.
3. Press **Drop**. The peg splits the drop in half, and the cups end up like this.

| Cup | 1 | 2 | 3 | 4 | 5 | 6 | 7 |
|-|-|-|-|-|-|-|-|
| Balance | 0 | 0 | +5 | +5 | 0 | 0 | 0 |
| Color | purple | purple | pink | pink | purple | purple | purple |

The page says "Chef's kiss!" and gives you three stars. Press **Next recipe** to go on, and **Hint**
if you get stuck.

## The rules of play

### The controls

Pick a liquid and a size, drag across the board to aim, and press **Drop**. A guide shows where the
pieces will go, and the color that each cup will turn. The tray shows each poured drop's size and
mark.

On a keyboard, the arrows aim and size the drop, L and S pick the liquid, D drops, Z undoes, 1 to 5
take a drop out and R starts over. The space bar drops too, when the board has the focus. Only the
arrows repeat while they're held. Z, R and 1 to 5 still work after a win. The letter keys go by the
letter that's typed, so they don't work on a layout such as Cyrillic, but each has a button that
does.

### Drops, pegs and cups

- A drop holds 1 to 12 whole units.
- A peg splits any drop that touches it, unless it's a single unit, which rolls off. A square hit
  divides it nearly in half, and a glancing hit shaves off a little. The pieces add up to the drop.
- The larger piece stays on its own side of the peg, and the lighter one is thrown further. In a
  dead heat, on a peg or between two cups, the liquid tips toward the middle of the board, and at
  the very middle it tips right. Nothing is left to chance, and pieces never merge.
- A unit of lemon adds 1 to a cup's *balance*, and a unit of soda takes 1 away. The color depends on
  that alone: pink from +4 up, magenta from +1 to +3, purple at 0, blue from −1 to −3, and green
  from −4 down.

### Winning

- Each puzzle was made by pouring *the cook's drops*, and their number is its *par*. You may pour
  that many, and one spare. Any drops that make the colors win, once the last piece has landed.
- A win earns three stars, less one for the spare drop and one for any number of hints. A special or
  a friend's puzzle may have an answer that's shorter than its par, and that earns three stars too.
- **Play again** leaves a puzzle just as it first opens, with fresh cups, no hint taken, nothing for
  Undo to bring back, and 8 units of lemon at mark 28. If you remember a hint's answer and set it up
  again, you earn three stars.

### Taking drops back

Taking drops back is free, but it never wins back a hint's star.

- Pressing a drop in the tray, or the key for its place, takes it out and puts it in the dropper.
  The others keep their order, and the cups are as if it had never been poured. Any other drop
  that's in the air lands at once, silently. If the cups now match, that's a win with the drops that
  remain. A double click takes out just one drop, and the key for an empty place does nothing.
- **Undo** takes back the last drop in the tray, and puts it in the dropper.
- **Start over** clears the tray. Undo then brings back all those drops, in their order and already
  landed, and leaves the dropper alone. The status line offers that until you pour again or leave.

### Hints

A hint gives one step toward a win within par, so it never leads to the spare drop. It uses the
first of these rules that applies.

1. If your drops are all among the cook's, in any order, it gives the first of the cook's that you
   haven't poured. A drop that the cook pours twice counts twice.
2. If a win within par can keep all your drops, it gives a drop that leads to such a win in the
   fewest more drops. Among those it picks the largest, then lemon before soda, then the lowest
   mark.
3. Otherwise it names a drop to take out. Of the ways to take out as few drops as possible, so that
   a win within par can keep the rest, it names the latest drop that any of them takes out.

A hint to pour loads the dropper, and pressing it loads the dropper again. It says how many drops
are still to go, counting itself, and stops counting where the cups would match. A hint to take out
marks its drop in the tray with a cross, and leaves the dropper alone. Either kind costs the star.

Asking never changes the cups. One hint shows until your drops change, and asking again before then
gives the same one. While a drop is falling, asking does nothing and costs nothing.

### The puzzles

- **Recipes** is a book of 18 puzzles, which can be played in any order. An address that names no
  puzzle opens the first recipe that you haven't made, or recipe 1 if you've made them all, and
  becomes that recipe's address. So a reload, Back or Forward shows the same recipe, and leaving by
  Back takes no extra press.
- **Today's special** is a new puzzle each day, by your own calendar. A date keeps its puzzle in
  every version, since its stars are saved under that date. A board that's open stays put at
  midnight, until you reload or ask for the special again, which gives the new day's.
- **Make your own** is a workshop where you move the pegs and pour freely. Two pegs are never in
  neighboring holes of a row, so a new peg pushes its neighbors out. Undo doesn't move pegs, and
  drops that it brings back fall through the pegs as those are now.
- **A friend's puzzle** is a workshop's board that was sent as a link. The link holds its maker's
  drops, which are the cook's, and show that it can be won. So anyone who decodes it has the answer.

### Sound and screens

- With the sound on, each piece plinks on a peg and plops into a cup. With reduced motion, a drop
  lands at once, with one plop however many cups it reaches. Drops that Undo brings back make no
  sound, though a win still has its fanfare.
- In every theme, an earned star is solid and an unearned one is an outline. With forced colors, the
  cups, the tags and the swatches keep their colors, and the chosen liquid is highlighted.
- The page fits screens that are 320 px wide or more, and may overflow a narrower one. In a window
  that's wider than it is tall, from 640 by 360 px up, the board, its tags and Drop fit on the
  screen together. On a phone on its side, the board stays put while the rest scrolls beside it.

## What your browser keeps

It keeps your best stars, whether the sound is on, your one workshop board with its drops, and an
unfinished *attempt* for each recipe and for today's special. An attempt is your drops, in their
order, and whether you've taken a hint, even if the tray is empty. It keeps nothing for a friend's
puzzle.

### Leaving and coming back

Opening another screen, reloading and loading another site all count as leaving, even if Back then
wakes the page from the browser's cache. Switching tabs doesn't count.

- An attempt is there however you open its puzzle again, with its drops already landed. With one
  tab, room to save and no crash, coming back never adds, loses or reorders a drop, except as told
  below. One puzzle's drops never show up in another.
- Leaving forgets the hint that's showing and the drops that Start over cleared, and the dropper
  goes back to 8 units of lemon at mark 28. Leaving a win or a friend's puzzle forgets the whole
  attempt, so it next opens with fresh cups and no hint taken.
- A drop that's in the air when you leave counts as poured. If it makes the colors, the win is there
  when you come back, and its stars are saved then. It has no fanfare, since a puzzle opens
  silently.
- A new day's special starts with fresh cups. Opening it discards the attempts at earlier ones, even
  if the date then goes back, as it can with a change of time zone.

### Several tabs

- With room to save, a win in one tab never takes away stars that were earned in another, and two
  wins of one puzzle keep the better. That's because each win is saved twice: in one *list* of all
  the results, and as a *receipt* under a key that no other result uses. A win with no receipt can
  still be lost to another that's saved within a few milliseconds. That takes storage too full for
  the receipt, or a tab that's running a version without receipts. Stars that such a version has
  already saved carry over.
- Two tabs on one puzzle each go on with their own drops, and tabs on different puzzles don't affect
  each other. With room to save, a puzzle next opens with the attempt that changed last. An attempt
  changes when its drops do, at its first hint and when it wins, but not when it's opened or left. A
  winning drop that's in the air in a hidden tab lands when you look at that tab, and so ends any
  newer attempt.
- Every change to the workshop's pegs or drops is saved, and shows in every tab. Only the tab that
  cleared its drops offers them back, and a drop that another tab pours ends the offer too. A tab
  that the browser has frozen can miss a drop that's poured and taken back, and keep its offer. Even
  so, it never replaces another tab's drops.

### Full storage

If storage is full, the page says so and carries on, and what didn't fit lasts for the visit. Once
the notice is dismissed, later drops that don't fit bring no new one. Stars and attempts are tried
again when you switch away from the tab, reload it or close it.

- Stars are also tried at the next win. They're lost if there's still no room as the tab closes,
  even if an attempt has taken the room.
- An attempt is also tried whenever any attempt changes. It gives way to an unfinished one that
  another tab has saved for that puzzle meanwhile, but it may outlast another tab's win.
- The workshop's board is tried again only at its next change, unless another tab has saved one
  meanwhile.

### Damage

- A browser's crash can lose the last minute's saves, both stars and drops.
- A saved attempt that makes no sense, such as one with more drops than its puzzle allows, opens as
  fresh cups. The other attempts are kept.
- If a saved result makes no sense, the others are kept. If the list can't be read at all, the book
  has just the stars that have receipts, and the next win sets that text aside.
- Stars or attempts that were written into storage by hand are believed.

## What's proved

The proofs hold for every board and every drop, but they're about the rules, and not the page. Most
say that an answer is right, and don't rule out an error or a hang unless they say so. They take as
given where each hole is, and how near a drop must pass to touch a peg (its *reach*).

- **A split keeps the total,** in whole units. A single unit never splits, and anything larger does.
- **A squarer hit never shaves off less.** Within the innermost twelfth of a drop's reach, the
  pieces differ by one unit at most. In the outermost quarter, the shaving is one unit, or at most a
  sixth.
- **No peg is skipped.** A drop starts whole at its mark, above the top row, and stops at the first
  peg in its way. So does each of its pieces, from the next row down.
- **Each piece takes its side** as the rules say, even in a dead heat, and the lighter is thrown
  further.
- **Each cup gets exactly the pieces that came down over it,** so nothing is spilled, and the order
  of the drops makes no difference. Its balance alone gives its color, by the bands above, and equal
  amounts of the two liquids cancel.
- **No two pegs are neighbors.** A new peg pushes out only its neighbors, and pulling one out moves
  no other.
- **A puzzle always allows its par and one spare,** and refuses a drop just when those are used up.
- **Taking back a drop removes that drop and no other.** The rest keep their order, and an empty
  place changes nothing.
- **Clearing loses nothing.** It empties the tray, and bringing the drops straight back gives
  exactly those that there were. Clearing fresh cups keeps the ones that were cleared before. Drops
  come back only to fresh cups, and never more than are allowed.
- **Drops win just when all seven colors match** and there are no more of them than are allowed, and
  they earn the stars that the rules say.
- **The hints always win.** From any drops that haven't won yet, doing as each hint says ends in a
  win within par, for two stars. When a hint says how many drops are to go, that many are enough. It
  says to take one out only when no win within par could keep them all.
- **Every puzzle can be won** for three stars, and none starts out solved. That covers the book, the
  special and any link that opens.
- **A special is colorful.** It asks for at least four colors, and at most one purple cup. It's made
  with three drops and both liquids, and none of those drops falls wholly into one cup. The search
  checks the colors and the cups on every call, and tries again until they're right.
- **No link's code can cause an error as it's read,** however it's damaged. Making a puzzle from it,
  judging a win and finding a hint always finish, with no error unless the browser runs out of
  stack.
- **Recording a result takes a win, and never lowers your stars.** It changes no other puzzle's, and
  merging two tabs' stars keeps the better of each.
- **Any result can be written as a receipt.** Reading the receipts gives a puzzle at least the stars
  of its best, in any order and whatever the list says, and adds no stars that have no receipt.
- **A saved attempt reads back as it was,** with its drops in order and any hint. Whatever text is
  saved, it's read whole or as fresh cups, and never with more drops than the puzzle allows.
  Attempts with different names are saved in different places.
- **Only six named functions, and what they call, write to storage.** That doesn't prove that what
  they save is safe.

## What's only tested

- **The holes, the reach, and the exact shares and throws** are tested, and whole falls are compared
  with a slow model. At every frame of the animation, each unit has to be in the air or in a cup.
- **Which drop a hint picks, and its exact count,** are compared with a slow model that tries
  everything, on generated boards up to a par of three, and on boards with one peg at a par of four.
  Other tests check that later hints keep to the count.
- **The puzzles** are pinned, each under a name of its own, for every recipe and for the specials
  from 2027 to 2036. No combination of drops makes a recipe in less than its par. The search for a
  special ends on every date from 2000 to 2099, and on generated ones. A link brings back the board
  that was sent.
- **Everything that the page does with the rules** is tested by playing it, which covers giving them
  the right puzzle, drops and hints, and showing their answers. The tests win every recipe by the
  controls, and read back the cups, the guide, the hints and the stars. They try the tray, Undo and
  the end of its offer, Play again, interrupted touches, double presses, held keys and damaged
  links.
- **Saving** is tested with damaged stars, attempts, boards and settings, and with full storage. The
  tests check that a win leaves its receipt, that other tabs hear of it, that saving the sound or
  the workshop leaves the stars alone, and that discarding past specials spares your other attempts.
- **Generated visits** compare the page with a plain model after each step. They play and leave the
  first recipe, ask for the special over several days, move through a tab's history, and use the
  workshop or two recipes in two tabs. Others win while storage fills and empties, or before the
  tabs have heard of each other.
- **Back from another site** has to leave each screen as a reload would. Generated visits imitate
  the browser's cache, and a script tries the real one on a friend's puzzle and the workshop.
- **The screens** are measured from 320 px up, at the usual size of text. The stars and colors are
  read from their pixels, in light and dark, and in Chromium's imitation of forced colors, though
  not in a real Windows theme.

The tests check when sounds play, but nobody has listened to them. Hints are in a live region, but
nobody has tried a screen reader. A hint's speed was measured by hand, in Chromium and not on a
phone. The slowest that a search could find, on the crowded board in hinting.tests, takes about 0.2
seconds.

## The code

    stet prove      # proves the claims
    stet test       # runs the tests, and with --scripts those in test/
    stet release    # writes the site to site/dist, which can be served from any folder

The code is in site/src, where a file's styles and tests are beside it, under the same name. The
colors are in site/style.css, and the three layouts are in site/page_layout.css.

| Part | Files |
|-|-|
| The rules, with no vars or views | chemistry, splitting, pegboard, falling, pouring, puzzles, attempts, progress, receipts |
| Choosing a hint | hinting, solver, and its lemmas in proofs/solver |
| The puzzles and their pegboards | recipes, layouts, special, designs |
| A fall's curves and timing | flight |
| The state of a screen | workbench (the dropper and its fall), play (the attempt, its hint and its win), calendar |
| What's saved | scores (the stars), saved_attempts, saved_draft (the workshop), and the switch in sounds |
| The screens | app, game, saved_game (which connects a game to what's saved), workshop |
| The panels | frame, masthead, contents, help, card, controls, tray, hints, victory, star_row |
| The picture | stage, scenery, dropper, splashes, order |
| Keys, sound and words | keys, sounds, speaker, wording |

The tests that span several files are named for their subject: addresses, clearing, taking_out,
leaving, page_layout, game_model, scores_full_storage and scores_races. Their shared helpers are in
playing.tests and storage_keys.tests. The scripts in test/ drive a real Chromium from Node, to try
forced colors and the back/forward cache.

The page uses Stet's look, icons, dialogs, shortcuts, tooltips and toasts. It leaves out extra/undo,
since Undo keeps no history: it hands the last drop back to the dropper, or brings back the one list
of drops that was cleared.
