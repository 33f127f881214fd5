// Finds out whether more drops can finish a puzzle. There are 1,560 drops to choose from, so trying
// every three of them would take far too long. The search skips those that can't make a difference.
import ./chemistry { Liquid, Shade, shade_at, strong_balance }
import ./falling { Place, cup_count }
import ./pegboard { Pegboard }
import ./pouring { Drop, balance_of, cups_after, first_mark, last_mark, units_landed }
import ./puzzles { Puzzle, can_be_won, makes_colors, max_par }
import ./splitting { Units, max_units }

part proofs/solver

// The search adds at most a par of drops to at most a par of the player's.
const max_drops = 2 * max_par
const max_balance = max_drops * max_units

type Balance = Int where -max_balance <= it <= max_balance
type Balances = [Balance; cup_count]

// How many more drops may be poured.
type Count = Int where 0 <= it <= max_par

// A drop, and what it adds to each cup's balance.
data Choice { drop: Drop, adds: Balances }

// At least this much in one cup. It's positive for lemon, and negative for soda.
type Share = Int where -max_units <= it <= max_units

pub type Solver {
  pub readonly puzzle: Puzzle,
  // Drops that add the same to every cup have one choice between them, with the preferred drop.
  choices: List<Choice>,
  // For each cup, and each share from the lowest up, the choices that give it.
  givers: List<List<List<Choice>>>,
}
  claim are_complete(@puzzle.board, @choices)
  claim @givers.size == cup_count
  claim every place in 0..cup_count {
    @givers[place].size == 2 * max_units + 1 and every at in 0..=2 * max_units {
      are_givers(@givers[place][at], @choices, place, at - max_units)
    }
  }

pub fn Solver.new(puzzle: Puzzle) -> Solver {
  claim result.puzzle == puzzle
  claim never panics except ["deep recursion"]

  choices = find_choices(puzzle.board)
  givers = List.filled_by(cup_count, place => {
    List.filled_by(2 * max_units + 1, at => find_givers(choices, place, at - max_units))
  })

  Solver { puzzle, choices, givers }
}

fn find_choices(board: Pegboard) -> List<Choice> {
  claim are_complete(board, result)

  var choices = List<Choice>(), seen = Set<Balances>()
  drops = drops_by_preference()
  for at, drop in drops {
    invariant every adds in seen {
      any choice in choices { choice.adds == adds }
    }

    invariant every done in drops[..at] { has_choice(board, choices, done) }

    adds = balances_after(board, [drop])
    if seen.add(adds) { choices.push(Choice { drop, adds }) }
  }

  choices
}

// The largest first, then lemon before soda, and then the lowest mark.
fn drops_by_preference() -> List<Drop> {
  claim every drop: Drop { result.has(drop) }

  var drops = List<Drop>()
  for units in reverse 1..max_units + 1 {
    invariant every drop: Drop { drop.units < units or drops.has(drop) }

    drops.extend(at_each_mark(:lemon, units))
    drops.extend(at_each_mark(:soda, units))
  }

  drops
}

fn at_each_mark(liquid: Liquid, units: Units) -> List<Drop> {
  claim every drop: Drop {
    if drop.liquid == liquid and drop.units == units { result.has(drop) }
  }

  var drops = List<Drop>()
  for mark in first_mark..last_mark + 1 {
    invariant every drop: Drop {
      if drop.liquid == liquid and drop.units == units and drop.mark < mark { drops.has(drop) }
    }

    drops.push(Drop { liquid, units, mark })
  }

  drops
}

fn find_givers(choices: [Choice], place: Place, share: Share) -> List<Choice> {
  claim are_givers(result, choices, place, share)

  choices.filter(choice => if share > 0 {
    choice.adds[place] >= share
  } else {
    choice.adds[place] <= share
  })
}

// Whether these drops and at most `count` more can make the puzzle's colors.
pub fn Solver.can_win(self, drops: [Drop], count: Count) -> Bool {
  require drops.size <= max_par
  claim result == can_be_won(@puzzle, drops, count)

  @can_finish(balances_after(@puzzle.board, drops), count, proof_only(drops))
}

// The preferred drop to pour next, of those that lead to a win with at most `count` more after it.
pub fn Solver.next_drop(self, drops: [Drop], count: Count) -> Drop? {
  require drops.size < max_par
  claim if result is some(drop) { can_be_won(@puzzle, drops + [drop], count) }
  claim if result is none {
    every drop: Drop { not can_be_won(@puzzle, drops + [drop], count) }
  }

  balances = balances_after(@puzzle.board, drops)
  for at, choice in @choices {
    invariant every tried in @choices[..at] { not can_be_won(@puzzle, drops + [tried.drop], count) }

    if @can_finish(plus(balances, choice.adds), count, proof_only(drops + [choice.drop])) {
      return choice.drop
    }
  }

  prove every drop: Drop { not can_be_won(@puzzle, drops + [drop], count) } by {
    some_choice_does_as_well(@puzzle, @choices, drops, drop, count)
  }

  none
}

// `drops` are those that left these balances.
fn Solver.can_finish(self, balances: Balances, count: Count, drops: ProofOnly<List<Drop>>) -> Bool {
  proved require are_balances(balances, @puzzle.board, drops) and drops.size + count <= max_drops
  claim result == can_be_won(@puzzle, drops, count)
  claim never panics except ["deep recursion"]

  proof no_more_drops(@puzzle, drops)
  fewest = fewest_drops(@puzzle, balances, drops)
  if fewest == 0 { return true }
  if fewest > count { return false }

  // Some drop has to give a cup that's off its share of the gap, and order makes no difference. So
  // it's enough to start with the drops that do.
  (place, share) = @hardest_share(balances, count)
  givers = @givers_of(place, share)
  for at, choice in givers {
    invariant every tried in givers[..at] {
      not can_be_won(@puzzle, drops + [tried.drop], count - 1)
    }

    proof one_more_drop(@puzzle, drops, choice.drop, count)

    // Nearly all the time goes on the last drop, which is usually ruled out by the first cup or
    // two.
    wins = if count == 1 {
      @is_finished_by(balances, choice.adds, proof_only(drops + [choice.drop]))
    } else {
      @can_finish(plus(balances, choice.adds), count - 1, proof_only(drops + [choice.drop]))
    }

    if wins { return true }
  }

  proof some_giver_wins(@puzzle, @choices, givers, drops, count, place, share)
  false
}

// No fewer drops than this hold enough of each liquid to close the gaps.
fn fewest_drops(puzzle: Puzzle, balances: Balances, drops: ProofOnly<List<Drop>>) -> Int {
  proved require are_balances(balances, puzzle.board, drops)
  claim every place in 0..cup_count { gap_after(puzzle, drops, place).abs() <= result * max_units }
  claim result >= 0 and (result == 0) == makes_colors(puzzle, drops)
  claim not can_be_won(puzzle, drops, result - 1)
  claim never panics

  var lemon_needed = 0, soda_needed = 0
  for place in 0..cup_count {
    gap = gap_to(puzzle.pattern[place], balances[place])
    if gap > 0 { lemon_needed += gap } else { soda_needed -= gap }
  }

  prove every more: List<Drop> {
    if makes_colors(puzzle, drops + more) {
      lemon_needed.ceil_div(max_units) + soda_needed.ceil_div(max_units) <= more.size
    }
  } by {
    gaps_take_drops(puzzle, drops, more, lemon_needed, soda_needed)
  }

  lemon_needed.ceil_div(max_units) + soda_needed.ceil_div(max_units)
}

// Of the cups that are off, the one whose share of its gap the fewest choices give.
fn Solver.hardest_share(self, balances: Balances, count: Count) -> (Place, Share) {
  proved require any place in 0..cup_count {
    exact_gap(@puzzle.pattern[place], balances[place]) != 0
  }

  proved require every place in 0..cup_count {
    exact_gap(@puzzle.pattern[place], balances[place]).abs() <= count * max_units
  }

  claim is_share(result.1, exact_gap(@puzzle.pattern[result.0], balances[result.0]), count)

  var hardest: (Place, Share)? = none
  for place in 0..cup_count {
    invariant hardest is not none
      or every done in 0..place { exact_gap(@puzzle.pattern[done], balances[done]) == 0 }

    gap = gap_to(@puzzle.pattern[place], balances[place])
    if gap == 0 { continue }
    share = if gap > 0 { gap.ceil_div(count) } else { gap.floor_div(count) }
    if hardest is some((other, its_share))
        and @givers_of(other, its_share).size <= @givers_of(place, share).size {
      continue
    }

    hardest = (place, share)
  }

  hardest else panic("no cup is off")
}

fn Solver.givers_of(self, place: Place, share: Share) -> [Choice] {
  claim are_givers(result, @choices, place, share)

  @givers[place][share + max_units]
}

fn Solver.is_finished_by(
  self,
  balances: Balances,
  adds: Balances,
  drops: ProofOnly<List<Drop>>,
) -> Bool {
  proved require every place in 0..cup_count {
    balances[place] + adds[place] == balance_of(@puzzle.board, drops, place)
  }

  proved require drops.size <= max_drops
  claim result == can_be_won(@puzzle, drops, 0)
  claim never panics

  proof no_more_drops(@puzzle, drops)
  for place in 0..cup_count {
    if gap_to(@puzzle.pattern[place], balances[place] + adds[place]) != 0 { return false }
  }

  true
}

// The least that has to be added to a cup's balance to give it this color.
fn gap_to(shade: Shade, balance: Balance) -> Int {
  claim result == exact_gap(shade, balance)

  nearest = match shade {
    :pink => max(balance, strong_balance)
    :magenta => balance.clamp(1, strong_balance - 1)
    :purple => 0
    :blue => balance.clamp(1 - strong_balance, -1)
    :green => min(balance, -strong_balance)
  }

  nearest - balance
}

fn balances_after(board: Pegboard, drops: [Drop]) -> Balances {
  proved require drops.size <= max_par
  claim are_balances(result, board, drops)
  claim never panics except ["deep recursion"]

  var balances: Balances = [0; cup_count]
  for place, cup in cups_after(board, drops) { balances[place] = cup.balance() }

  balances
}

fn plus(balances: Balances, adds: Balances) -> Balances {
  proved require every place in 0..cup_count {
    (balances[place] + adds[place]).abs() <= max_balance
  }

  claim every place in 0..cup_count { result[place] == balances[place] + adds[place] }
  claim never panics

  var sums = balances
  for place in 0..cup_count { sums[place] += adds[place] }

  sums
}
