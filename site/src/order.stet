// The row of colors that a puzzle asks for, with each one under its cup.
import icons { Icon }

import ./pouring { Cups }
import ./puzzles { Pattern }
import ./wording { balances_for, signed }

// If there are `cups` to compare, each color that has been made gets a tick.
pub view Order(pattern: Pattern, cups: Cups?) {
  <ol class="order" aria-label="The colors to make">
    for place, shade in pattern key place {
      is_met = cups is some(row) and row[place].shade() == shade
      <li class="{shade.name}" class.met={is_met}>
        <b>{shade.name}</b>
        <small>{balances_for(shade)}</small>
        if cups is some(row) {
          <span class="sr-only">
            "The cup is {row[place].shade().name}, at {signed(row[place].balance())}."
          </span>
        }
        if is_met {
          <span class="tick" role="img" aria-label="done"><Icon name={icons.check}/></span>
        }
      </li>
    }
  </ol>
}
