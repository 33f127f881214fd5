# Pink, Purple, Green

A puzzle game in a web page. You drop lemon juice and soda water through pegs that split each drop,
and tint seven cups of red cabbage juice to match the tags that hang below them.

It's written in Stet, whose pages are experimental. It has only been tried in Chromium.

    stet run --watch    # serves it at http://127.0.0.1:8080
    stet prove          # proves the claims
    stet test           # runs the tests
    stet release        # writes the site to site/dist, which can be served from any folder

## How to play

Pick a liquid and a size, drag across the board to aim, and press **Drop**. A guide shows where the
pieces will go, and the color that each cup will turn. On a keyboard, the arrows aim and size the
drop, L and S pick the liquid, D drops, Z undoes and R starts over.

- **Recipes** is a book of 18 puzzles, which can be played in any order.
- **Today's special** is a new puzzle each day, by your own calendar.
- **Make your own** lets you move the pegs, pour freely, and send the result to a friend as a link.
  The link holds your drops, so a determined friend could read the answer out of it.

Your browser keeps your best stars, your own board and whether the sound is on. It doesn't keep a
half-finished attempt, or the stars for a friend's puzzle.

## The rules

- A drop holds 1 to 12 whole units.
- A peg splits any drop that touches it, unless it's a single unit, which rolls off. A square hit
  divides it nearly in half, and a glancing hit shaves off a little. The pieces add up to the drop.
- The larger piece stays on its own side of the peg, and the lighter one is thrown further. In a dead
  heat, on a peg or between two cups, the liquid tips toward the middle of the board, and at the very
  middle it tips right. Nothing is left to chance, and pieces never merge.
- A unit of lemon adds 1 to a cup's balance, and a unit of soda takes 1 away. The color depends on
  that alone: pink from +4 up, magenta from +1 to +3, purple at 0, blue from −1 to −3, and green
  from −4 down.
- A puzzle allows the number of drops that it was made with, which is its par, and one spare. Any
  drops that make the colors win, once the last piece has landed.
- A win earns three stars, less one for the spare drop and one for any hints. Undo is free. Starting
  over doesn't forget that you took a hint, but playing again or reopening the puzzle does.
- Two pegs are never in neighboring holes of a row, so a new peg pushes its neighbors out.

## What's proved

These hold for every board and every drop. They're about the rules' code, and not about what the
page draws. Most are proved for calls that return, which leaves out a panic, such as the one for a
cup that holds more than 2^56 units.

- **A split keeps the total.** At every peg, the two pieces are whole numbers of units that add up to
  the piece that hit it. A single unit never splits, and anything larger always does.
- **The split follows the hit.** A squarer hit never shaves off less. Within the innermost twelfth of
  a drop's reach, the pieces differ by one unit at most. In the outermost quarter, the shaving is one
  unit, or at most a sixth of the drop.
- **Nothing is spilled.** Each piece stops at the first peg in its way, stays on the board, and lands
  in the cup below it. After any drops, the cups hold exactly the lemon and the soda that were poured.
- **Only the balance matters.** Two cups with the same balance have the same color, by the bands
  above, and adding equal amounts of both liquids changes neither balance nor color.
- **Drops are limited.** No more can be poured than are allowed.
- **Every puzzle can be won** within its drops, for three stars, and none starts out solved. That
  covers the book, the special and any link. Stars are given just when all seven colors match.
- **Recording a result** never lowers a recipe's stars, or changes another's.
- **Reading a link's code** never panics.

## What's only tested

- How far each piece is thrown, which way a dead heat goes, and that a piece is counted in the cup
  that it landed in. The whole fall is compared with a slow model, on generated boards.
- That the order of the drops makes no difference, and what the spare drop and hints each cost.
- That no recipe in the book can be made in fewer drops than its par, by trying every combination.
  A special or a friend's puzzle may have a shorter answer.
- That the search for a day's special ends, and that a link brings back the board that was sent.
- That the animation agrees with the rules: each unit is in the air or in a cup at every frame.
- The page itself. Its tests win every recipe, read back the cups, the guide and the stars, and try
  interrupted touches, double presses, Undo in midair, damaged links and narrow screens. They check
  when sounds play, but nobody has listened to them.

## The code

It's all in site/src, where a view's styles and tests are beside it.

| Part | Files |
|-|-|
| The rules, with no vars or views | chemistry, splitting, pegboard, falling, pouring, puzzles, progress |
| The puzzles | recipes, layouts, special, designs |
| A fall's curves and timing | flight |
| The state | kitchen, saved |
| The picture | stage, scenery, dropper, splashes, order |
| The screens and panels | app, game, workshop, frame, masthead, contents, help, card, controls, tray, hints, victory |
| Keys, sound and words | keys, sounds, speaker, wording |

The page uses Stet's look, icons, dialogs, shortcuts, tooltips and toasts. It leaves out extra/undo,
since Undo only takes the last drop off a list, and has to hand that drop back to the dropper.
