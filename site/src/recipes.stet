// The recipe book, which is the game's puzzles in the order that they're meant to be played.
import ./layouts
import ./pegboard { Pegboard }
import ./pouring { Drop, Mark }
import ./puzzles { Puzzle }
import ./splitting { Units }

pub data Recipe { title: Text, advice: Text, puzzle: Puzzle }

pub const chapter_size = 6
pub const chapter_titles: List<Text> = ["First squeezes", "Getting the knack", "Showpieces"]

pub const book: List<Recipe> = [
  recipe(
    "Half and half",
    "Lemon turns red cabbage juice pink. Drag the dropper until it would hit the peg squarely, and press Drop.",
    layouts.left_peg,
    [lemon(10, 30)],
  ),
  recipe(
    "Just a shaving",
    "Switch to soda water. A glancing hit only shaves a little off, and sends it down the far side.",
    layouts.right_peg,
    [soda(9, 37)],
  ),
  recipe(
    "Three ways",
    "The pieces split again on the pegs below. Change the drop's size, and they take other paths.",
    layouts.three_pegs,
    [lemon(7, 32)],
  ),
  recipe(
    "Down the stairs",
    "A single unit is too small to split, so it rolls off a peg whole.",
    layouts.stairs,
    [lemon(8, 17)],
  ),
  recipe(
    "Sweet and sour",
    "This one takes a drop of each liquid. The order never matters.",
    layouts.two_pegs,
    [lemon(8, 20), soda(8, 50)],
  ),
  recipe(
    "Back to purple",
    "One unit of soda cancels one of lemon. Spill both into the same cup, and nobody will know.",
    layouts.comb,
    [lemon(10, 26), soda(10, 42)],
  ),
  recipe("Fountain", "One good drop can reach five cups.", layouts.pyramid, [lemon(12, 34)]),
  recipe("Blueberry jam", "A single unit is enough to turn a cup blue.", layouts.sieve, [
    soda(3, 13), soda(6, 47),
  ]),
  recipe(
    "Litmus test",
    "All five colors, in order, just as a chemist would have them.",
    layouts.funnel,
    [lemon(10, 16), soda(10, 54)],
  ),
  recipe("Picnic blanket", "Lay down one color, and then pour the other over it.", layouts.cross, [
    lemon(3, 33), soda(6, 35),
  ]),
  recipe(
    "Dusk and dawn",
    "The middle cup catches both liquids, so make sure that it's a draw.",
    layouts.roof,
    [lemon(10, 26), soda(10, 42)],
  ),
  recipe(
    "Berry tart",
    "Two drops that are nearly alike leave only their difference.",
    layouts.diamond,
    [lemon(10, 28), soda(10, 26)],
  ),
  recipe(
    "Cabbage rose",
    "Start with the heart of the flower, and then add the leaves.",
    layouts.hourglass,
    [lemon(12, 34), soda(9, 10), soda(9, 56)],
  ),
  recipe("Watermelon", "It has a very thick rind.", layouts.twin_peaks, [
    lemon(4, 33), soda(12, 12), soda(12, 57),
  ]),
  recipe("Clown's nose", "Paint the nose generously, and tidy up afterward.", layouts.smile, [
    lemon(12, 24), soda(3, 53), soda(12, 18),
  ]),
  recipe("Sweetheart", "The two purple cups don't have to stay dry.", layouts.heart, [
    soda(12, 34), lemon(10, 16), lemon(10, 53),
  ]),
  recipe("Gingham", "Look for a drop that skips a cup.", layouts.sieve, [
    lemon(1, 3), lemon(8, 43), soda(9, 39),
  ]),
  recipe(
    "Candy stripe",
    "This is the head cook's party trick, and nothing pale will do.",
    layouts.comb,
    [soda(10, 26), lemon(10, 12), soda(11, 41), lemon(12, 56)],
  ),
]

fn recipe(title: Str, advice: Str, board: Pegboard, solution: [Drop]) -> Recipe {
  Recipe { title, advice, puzzle: Puzzle.of(board, solution) else panic("{title} isn't a puzzle") }
}

fn lemon(units: Units, mark: Mark) -> Drop { Drop { liquid: :lemon, units, mark } }
fn soda(units: Units, mark: Mark) -> Drop { Drop { liquid: :soda, units, mark } }
