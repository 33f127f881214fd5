// Why the search loses nothing by the drops that it skips.
part of solver

spec fn are_balances(balances: Balances, board: Pegboard, drops: [Drop]) -> Bool {
  every place in 0..cup_count { balances[place] == balance_of(board, drops, place) }
}

spec fn has_choice(board: Pegboard, choices: [Choice], drop: Drop) -> Bool {
  any choice in choices { are_balances(choice.adds, board, [drop]) }
}

// Each choice adds what it says, and every drop does the same as one of them.
spec fn are_complete(board: Pegboard, choices: [Choice]) -> Bool {
  (every choice in choices { are_balances(choice.adds, board, [choice.drop]) })
    and every drop: Drop { has_choice(board, choices, drop) }
}

spec fn gives(amount: Int, share: Int) -> Bool {
  if share > 0 { amount >= share } else { amount <= share }
}

spec fn are_givers(givers: [Choice], choices: [Choice], place: Place, share: Int) -> Bool {
  (every giver in givers { choices.has(giver) }) and every choice in choices {
    if gives(choice.adds[place], share) { givers.has(choice) }
  }
}

spec fn exact_gap(shade: Shade, balance: Int) -> Int {
  claim (result == 0) == (shade_at(balance) == shade)

  match shade {
    :pink => max(4 - balance, 0)
    :magenta => max(1 - balance, 0) + min(3 - balance, 0)
    :purple => -balance
    :blue => max(-3 - balance, 0) + min(-1 - balance, 0)
    :green => min(-4 - balance, 0)
  }
}

spec fn gap_after(puzzle: Puzzle, drops: [Drop], place: Place) -> Int {
  exact_gap(puzzle.pattern[place], balance_of(puzzle.board, drops, place))
}

// If each of `count` drops gave less than this share, they wouldn't close the gap.
spec fn is_share(share: Int, gap: Int, count: Int) -> Bool {
  if share > 0 { (share - 1) * count < gap } else { share < 0 and (share + 1) * count > gap }
}

proof fn balances_add_up(board: Pegboard, drops: [Drop], more: [Drop]) {
  claim every place in 0..cup_count {
    balance_of(board, drops + more, place)
      == balance_of(board, drops, place) + balance_of(board, more, place)
  }
}

pub proof fn no_more_drops(puzzle: Puzzle, drops: [Drop]) {
  claim can_be_won(puzzle, drops, 0) == makes_colors(puzzle, drops)

  if makes_colors(puzzle, drops) { wins_with(puzzle, drops, [], 0) }
}

pub proof fn wins_with(puzzle: Puzzle, drops: [Drop], more: List<Drop>, count: Int) {
  require more.size <= count <= max_par and makes_colors(puzzle, drops + more)
  claim can_be_won(puzzle, drops, count)
}

proof fn one_more_drop(puzzle: Puzzle, drops: [Drop], drop: Drop, count: Count) {
  claim if can_be_won(puzzle, drops + [drop], count - 1) { can_be_won(puzzle, drops, count) }

  prove every more: List<Drop> {
    if more.size < count and makes_colors(puzzle, drops + [drop] + more) {
      can_be_won(puzzle, drops, count)
    }
  } by {
    wins_with(puzzle, drops, [drop] + more, count)
  }
}

proof fn some_choice_does_as_well(
  puzzle: Puzzle,
  choices: [Choice],
  drops: [Drop],
  drop: Drop,
  count: Int,
) {
  require are_complete(puzzle.board, choices)
  claim if can_be_won(puzzle, drops + [drop], count) {
    any choice in choices {
      are_balances(choice.adds, puzzle.board, [drop])
        and can_be_won(puzzle, drops + [choice.drop], count)
    }
  }

  prove every choice in choices {
    if are_balances(choice.adds, puzzle.board, [drop])
        and can_be_won(puzzle, drops + [drop], count) {
      can_be_won(puzzle, drops + [choice.drop], count)
    }
  } by {
    balances_add_up(puzzle.board, drops, [drop])
    balances_add_up(puzzle.board, drops, [choice.drop])
    only_balances_matter(puzzle, drops + [drop], drops + [choice.drop], count)
  }
}

proof fn only_balances_matter(puzzle: Puzzle, one: [Drop], other: [Drop], count: Int) {
  require every place in 0..cup_count {
    balance_of(puzzle.board, one, place) == balance_of(puzzle.board, other, place)
  }

  claim if can_be_won(puzzle, one, count) { can_be_won(puzzle, other, count) }
}

proof fn some_giver_wins(
  puzzle: Puzzle,
  choices: [Choice],
  givers: [Choice],
  drops: [Drop],
  count: Count,
  place: Place,
  share: Int,
) {
  require are_complete(puzzle.board, choices) and are_givers(givers, choices, place, share)
  require is_share(share, gap_after(puzzle, drops, place), count)
  require every giver in givers { not can_be_won(puzzle, drops + [giver.drop], count - 1) }
  claim not can_be_won(puzzle, drops, count)

  prove every more: List<Drop> {
    if more.size <= count { not makes_colors(puzzle, drops + more) }
  } by {
    if makes_colors(puzzle, drops + more) {
      prove every at in 0..more.size {
        not gives(balance_of(puzzle.board, [more[at]], place), share)
      } by {
        any_drop_can_go_first(puzzle, drops, more, at, count)
        some_choice_does_as_well(puzzle, choices, drops, more[at], count - 1)
      }

      small_shares_fall_short(puzzle.board, more, place, share, count)
    }
  }
}

pub proof fn any_drop_can_go_first(
  puzzle: Puzzle,
  drops: [Drop],
  more: List<Drop>,
  at: Int,
  count: Int,
) {
  require 0 <= at < more.size <= count <= max_par and makes_colors(puzzle, drops + more)
  claim can_be_won(puzzle, drops + [more[at]], count - 1)

  prove every place in 0..cup_count {
    balance_of(puzzle.board, drops + [more[at]] + more.without(at), place)
      == balance_of(puzzle.board, drops + more, place)
  }
}

proof fn small_shares_fall_short(
  board: Pegboard,
  more: [Drop],
  place: Place,
  share: Int,
  count: Int,
) {
  require share != 0 and more.size <= count
  require every drop in more { not gives(balance_of(board, [drop], place), share) }
  claim if share > 0 {
    balance_of(board, more, place) <= (share - 1) * count
  } else {
    balance_of(board, more, place) >= (share + 1) * count
  }

  if more.size > 0 {
    small_shares_fall_short(board, more[1..], place, share, count - 1)
  }
}

proof fn gaps_take_drops(
  puzzle: Puzzle,
  drops: [Drop],
  more: List<Drop>,
  lemon_needed: Int,
  soda_needed: Int,
) {
  require makes_colors(puzzle, drops + more)
  require lemon_needed
    == range_list(0, cup_count).sum(place => max(gap_after(puzzle, drops, place), 0))
  require soda_needed
    == range_list(0, cup_count).sum(place => max(-gap_after(puzzle, drops, place), 0))
  claim lemon_needed.ceil_div(max_units) + soda_needed.ceil_div(max_units) <= more.size

  balances_add_up(puzzle.board, drops, more)
  prove every place in 0..cup_count {
    max(gap_after(puzzle, drops, place), 0) <= units_landed(puzzle.board, more, :lemon, place)
      and max(-gap_after(puzzle, drops, place), 0) <= units_landed(puzzle.board, more, :soda, place)
  }

  prove lemon_needed <= all_landed(puzzle.board, more, :lemon)
  prove soda_needed <= all_landed(puzzle.board, more, :soda)
  drops_hold_no_more(puzzle.board, more, :lemon)
  drops_hold_no_more(puzzle.board, more, :soda)
  prove more.count(drop => drop.liquid == :lemon) + more.count(drop => drop.liquid == :soda)
    == more.size
}

spec fn all_landed(board: Pegboard, drops: [Drop], liquid: Liquid) -> Int {
  range_list(0, cup_count).sum(place => units_landed(board, drops, liquid, place))
}

proof fn drops_hold_no_more(board: Pegboard, drops: [Drop], liquid: Liquid) {
  claim all_landed(board, drops, liquid) <= max_units * drops.count(drop => drop.liquid == liquid)

  if drops.size > 0 {
    drops_hold_no_more(board, drops[1..], liquid)
    prove every place in 0..cup_count {
      units_landed(board, drops, liquid, place)
        == units_landed(board, [drops[0]], liquid, place)
          + units_landed(board, drops[1..], liquid, place)
    }

    prove all_landed(board, drops, liquid)
      == all_landed(board, [drops[0]], liquid) + all_landed(board, drops[1..], liquid)
    one_drop_holds_no_more(board, drops[0], liquid)
  }
}

proof fn one_drop_holds_no_more(board: Pegboard, drop: Drop, liquid: Liquid) {
  claim all_landed(board, [drop], liquid) == if drop.liquid == liquid { drop.units } else { 0 }

  falling.nothing_is_spilled(drop.course(board))
  prove every place in 0..cup_count {
    units_landed(board, [drop], liquid, place)
      == if drop.liquid == liquid { drop.course(board).units_into(place) } else { 0 }
  }
}

pub proof fn wins_take_a_drop(puzzle: Puzzle, drops: [Drop], count: Int) {
  require count <= max_par and not makes_colors(puzzle, drops)
  claim if can_be_won(puzzle, drops, count) {
    any drop: Drop { can_be_won(puzzle, drops + [drop], count - 1) }
  }

  prove every more: List<Drop> {
    if more.size <= count and makes_colors(puzzle, drops + more) {
      more.size > 0 and can_be_won(puzzle, drops + [more[0]], count - 1)
    }
  } by {
    any_drop_can_go_first(puzzle, drops, more, 0, count)
  }
}
