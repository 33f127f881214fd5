// Finds out whether more drops can finish a puzzle. There are 1,560 drops to choose from, so trying
// every three of them would take far too long. The search skips those that can't make a difference.
import ./chemistry { Liquid, Shade, strong_balance }
import ./falling { Place, cup_count }
import ./pegboard { Pegboard }
import ./pouring { Drop, cups_after, first_mark, last_mark }
import ./puzzles { Puzzle }
import ./splitting { max_units }

type Balances = [Int; cup_count]

// A drop, and what it adds to each cup's balance.
data Choice { drop: Drop, adds: Balances }

// At least this much in one cup. It's positive for lemon, and negative for soda.
type Share = Int where -max_units <= it <= max_units

pub type Solver {
  pub readonly puzzle: Puzzle,
  // Drops that add the same to every cup have one choice between them, with the preferred drop.
  choices: List<Choice>,
  // For each cup and each share from the lowest up, what the choices that give it would add.
  givers: List<List<List<Balances>>>,
}

pub fn Solver.new(puzzle: Puzzle) -> Solver {
  var choices = List<Choice>(), seen = Set<Balances>()
  for drop in drops_by_preference() {
    adds = balances_after(puzzle.board, [drop])
    if seen.add(adds) { choices.push(Choice { drop, adds }) }
  }

  givers = List.filled_by(cup_count, place => {
    List.filled_by(2 * max_units + 1, at => find_givers(choices, place, at - max_units))
  })

  Solver { puzzle, choices, givers }
}

// Every drop: the largest first, then lemon before soda, and then the lowest mark.
fn drops_by_preference() -> List<Drop> {
  var drops = List<Drop>()
  for units in reverse 1..=max_units {
    for liquid in [Liquid.lemon, :soda] {
      for mark in first_mark..=last_mark { drops.push(Drop { liquid, units, mark }) }
    }
  }

  drops
}

fn find_givers(choices: [Choice], place: Place, share: Share) -> List<Balances> {
  var givers = List<Balances>()
  for choice in choices {
    if gives(choice.adds[place], share) { givers.push(choice.adds) }
  }

  givers
}

fn gives(amount: Int, share: Share) -> Bool {
  if share > 0 { amount >= share } else { amount <= share }
}

// Whether these drops and at most `count` more can make the puzzle's colors.
pub fn Solver.can_win(self, drops: [Drop], count: Size) -> Bool {
  @can_finish(balances_after(@puzzle.board, drops), count)
}

// The preferred drop to pour next, of those that lead to a win with at most `count` more after it.
pub fn Solver.next_drop(self, drops: [Drop], count: Size) -> Drop? {
  balances = balances_after(@puzzle.board, drops)
  for choice in @choices {
    if @can_finish(plus(balances, choice.adds), count) { return choice.drop }
  }

  none
}

fn Solver.can_finish(self, balances: Balances, count: Size) -> Bool {
  var lemon_needed = 0, soda_needed = 0
  for place in 0..cup_count {
    gap = gap_to(@puzzle.pattern[place], balances[place])
    if gap > 0 { lemon_needed += gap } else { soda_needed -= gap }
  }

  if lemon_needed == 0 and soda_needed == 0 { return true }
  if lemon_needed.ceil_div(max_units) + soda_needed.ceil_div(max_units) > count { return false }

  // Some drop has to give a cup that's off its share of the gap, and order makes no difference. So
  // it's enough to start with those drops, for whichever cup has the fewest of them.
  var hardest: (Place, Share)? = none
  for place in 0..cup_count {
    gap = gap_to(@puzzle.pattern[place], balances[place])
    if gap == 0 { continue }
    share = if gap > 0 { gap.ceil_div(count) } else { gap.floor_div(count) }
    if hardest is some((p, s)) and @givers_of(p, s).size <= @givers_of(place, share).size {
      continue
    }

    hardest = (place, share)
  }

  (place, share) = hardest else panic("some cup is off")

  // Nearly all the time goes on the last drop, which is usually ruled out by the first cup or two.
  if count == 1 {
    return @givers_of(place, share).any(adds => @is_finished_by(balances, adds))
  }

  for adds in @givers_of(place, share) {
    if @can_finish(plus(balances, adds), count - 1) { return true }
  }

  false
}

fn Solver.is_finished_by(self, balances: Balances, adds: Balances) -> Bool {
  for place in 0..cup_count {
    if gap_to(@puzzle.pattern[place], balances[place] + adds[place]) != 0 { return false }
  }

  true
}

fn Solver.givers_of(self, place: Place, share: Share) -> [Balances] {
  @givers[place][share + max_units]
}

// The least that has to be added to a cup's balance to give it this color.
fn gap_to(shade: Shade, balance: Int) -> Int {
  nearest = match shade {
    :pink => max(balance, strong_balance)
    :magenta => balance.clamp(1, strong_balance - 1)
    :purple => 0
    :blue => balance.clamp(1 - strong_balance, -1)
    :green => min(balance, -strong_balance)
  }

  nearest - balance
}

fn balances_after(board: Pegboard, drops: [Drop]) -> Balances {
  var balances = [0; cup_count]
  for place, cup in cups_after(board, drops) { balances[place] = cup.balance() }

  balances
}

fn plus(balances: Balances, adds: Balances) -> Balances {
  var sums = balances
  for place in 0..cup_count { sums[place] += adds[place] }

  sums
}
