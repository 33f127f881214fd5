// The words and figures that the page uses for the rules' values.
import ./chemistry { Shade, strong_balance }

pub fn signed(number: Int) -> Text {
  if number > 0 { "+{number}" } else if number < 0 { "−{-number}" } else { "0" }
}

// The balances at which a cup has this color.
pub fn balances_for(shade: Shade) -> Text {
  match shade {
    :pink => "≥ {signed(strong_balance)}"
    :magenta => "+1 to {signed(strong_balance - 1)}"
    :purple => "0"
    :blue => "−1 to {signed(1 - strong_balance)}"
    :green => "≤ {signed(-strong_balance)}"
  }
}
