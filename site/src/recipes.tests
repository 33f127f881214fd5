import ./chemistry { Cup, Liquid, Shade }
import ./designs { Design }
import ./pouring { Cups, cups_after, first_mark, last_mark }
import ./puzzles { Pattern }

table letter(shade: Shade) -> Str {
  :pink    => "P"
  :magenta => "m"
  :purple  => "."
  :blue    => "b"
  :green   => "G"
}

test "the recipes ask for the patterns that they're named after" {
  expect book.size == chapter_size * chapter_titles.size
  expect book.map(it => "{it.title}: {it.puzzle.pattern.map(shade => letter(shade)).join("")}") == [
    "Half and half: ..PP...",
    "Just a shaving: ...Gb..",
    "Three ways: ..mPm..",
    "Down the stairs: mPmm...",
    "Sweet and sour: .PP.GG.",
    "Back to purple: .P...G.",
    "Fountain: .mmPmm.",
    "Blueberry jam: bbbbbbb",
    "Litmus test: PPm.bGG",
    "Picnic blanket: .bmbmb.",
    "Dusk and dawn: mmm.bbb",
    "Berry tart: ..bPb..",
    "Cabbage rose: GbmPmbG",
    "Watermelon: GGbPbGG",
    "Clown's nose: bbbPbbb",
    "Sweetheart: Pm.G.mP",
    "Gingham: mbmbmbm",
    "Candy stripe: PGPGPGP",
  ]
}

// Stars are saved under a recipe's title, so a recipe that gets other pegs or another par needs a
// new title too. These are the codes that links would have, which have to stay the same as well.
test "each recipe keeps its pegs and its drops" {
  expect book.map(it => Design { board: it.puzzle.board, drops: it.puzzle.solution }.code()) == [
    "0000000000100000000001000a1e",
    "0000000000400000000001010925",
    "0000002000000050000001000720",
    "0002000400080010002001000811",
    "0000010400000000000002000814010832",
    "00000555000002aa000002000a1a010a2a",
    "0020005000a80154000001000c22",
    "055502aa055502aa05550201030d01062f",
    "0401020201040088005002000a10010a36",
    "0088005000200050008802000321010623",
    "0020005000880104020202000a1a010a2a",
    "0020005000880050002002000a1c010a1a",
    "0555028a005000a8015403000c2201090a010938",
    "0104028a05550000000003000421010c0c010c39",
    "0088000002220104005003000c18010335010c12",
    "0104028a02220104005003010c22000a10000a35",
    "055502aa055502aa05550300010300082b010927",
    "00000555000002aa000004010a1a000a0c010b29000c38",
  ]
}

// Each different way that one drop can fill the cups.
fn outcomes(board: Pegboard) -> List<Cups> {
  var found = List<Cups>()
  for liquid in Liquid.all {
    for units in 1..=splitting.max_units {
      for mark in first_mark..=last_mark {
        cups = cups_after(board, [Drop { liquid, units, mark }])
        if not found.has(cups) { found.push(cups) }
      }
    }
  }

  found
}

// Whether adding exactly `drops` of the choices to these cups can make the pattern.
fn can_make(pattern: Pattern, cups: Cups, choices: [Cups], drops: Int) -> Bool {
  if drops == 0 { return puzzles.shows(cups, pattern) }
  for at, choice in choices {
    var mixed = cups
    for place, cup in choice {
      mixed[place] = Cup { lemon: cups[place].lemon + cup.lemon, soda: cups[place].soda + cup.soda }
    }

    if can_make(pattern, mixed, choices[at..], drops - 1) { return true }
  }

  false
}

test "no recipe can be made in fewer drops than its par" {
  set_time_limit(120s)
  for recipe in book {
    choices = outcomes(recipe.puzzle.board)
    for drops in 1..recipe.puzzle.par() {
      expect not can_make(recipe.puzzle.pattern, [Cup {}; 7], choices, drops)
    }
  }
}

test "trying every combination of drops finds a recipe at its par" {
  puzzle = book[5].puzzle
  expect can_make(puzzle.pattern, [Cup {}; 7], outcomes(puzzle.board), 2)
}
