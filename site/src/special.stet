// Today's special is a puzzle that's made up from the date, so everyone gets the same one. Of a
// generator's methods it uses `below` and `float`, since Stet promises that those won't change.
import random { Rng }
import time { Date }

import ./chemistry { Liquid }
import ./falling { cup_count }
import ./pegboard { Hole, Pegboard, column_count }
import ./pouring { Drop }
import ./puzzles { Puzzle }
import ./splitting

const name_prefix = "Special of "

// The name that a special's stars and attempt are saved under.
pub fn name_for(date: Date) -> Text { "{name_prefix}{date}" }

// This is none if the name isn't a special's.
pub fn date_of(name: Str) -> Date? { Date.parse(try name.strip_prefix(name_prefix)) }

pub fn puzzle_for(date: Date) -> Puzzle {
  // It's colorful: it asks for at least four colors, and leaves at most one cup purple.
  claim Set.of(result.pattern).size >= 4
  claim result.pattern.count(shade => shade == :purple) <= 1

  // It's made with three drops and both liquids, and no drop just falls into one cup.
  claim result.solution.size == 3
  claim result.solution[0].liquid != result.solution[1].liquid
  claim every drop in result.solution {
    every place in 0..cup_count { drop.course(result.board).units_into(place) < drop.units }
  }

  var rng = random.new(date.day_number())
  loop {
    board = mirrored_board(edit rng)
    third = if rng.float() < 0.5 { Liquid.lemon } else { Liquid.soda }
    drops = [large_drop(edit rng, :lemon), large_drop(edit rng, :soda), large_drop(edit rng, third)]
    if Puzzle.of(board, drops) is some(puzzle) and is_worth_serving(puzzle) { return puzzle }
  }
}

fn mirrored_board(edit rng: Rng) -> Pegboard {
  var board = Pegboard()
  for hole in pegboard.all_holes() {
    if hole.column <= column_count / 2 and rng.float() < 0.3 {
      board.add(hole)
      board.add(Hole { ..hole, column: column_count - 1 - hole.column })
    }
  }

  board
}

fn large_drop(edit rng: Rng, liquid: Liquid) -> Drop {
  Drop { liquid, units: between(edit rng, 6, splitting.max_units), mark: between(edit rng, 10, 60) }
}

fn between(edit rng: Rng, low: Int, high: Int) -> Int { low + rng.below(high - low + 1) }

// A good puzzle is colorful, and has no drop that just falls into one cup.
fn is_worth_serving(puzzle: Puzzle) -> Bool {
  Set.of(puzzle.pattern).size >= 4
    and puzzle.pattern.count(shade => shade == :purple) <= 1
    and puzzle.solution.all(drop => cups_reached(puzzle.board, drop) > 1)
}

fn cups_reached(board: Pegboard, drop: Drop) -> Size {
  claim if result > 1 {
    every place in 0..cup_count { drop.course(board).units_into(place) < drop.units }
  }

  cups = pouring.cups_after(board, [drop])
  prove every place in 0..cup_count {
    cups[place].lemon + cups[place].soda == drop.course(board).units_into(place)
  }

  cups.count(cup => cup.balance() != 0)
}
