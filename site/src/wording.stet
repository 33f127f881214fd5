// The words and figures that the page uses for the rules' values.
import ./chemistry { Liquid, Shade, strong_balance }
import ./falling { cup_count }
import ./pegboard { Pegboard }
import ./pouring { Drop }

pub const undo_offer = "Undo brings the drops back."

// The places in the largest tray.
pub const ordinals: List<Text> = ["first", "second", "third", "fourth", "fifth"]

pub fn signed(number: Int) -> Text {
  if number > 0 { "+{number}" } else if number < 0 { "−{-number}" } else { "0" }
}

// The balances at which a cup has this color.
pub fn balances_for(shade: Shade) -> Text {
  match shade {
    :pink => "≥ {signed(strong_balance)}"
    :magenta => "+1 to {signed(strong_balance - 1)}"
    :purple => "0"
    :blue => "−1 to {signed(1 - strong_balance)}"
    :green => "≤ {signed(-strong_balance)}"
  }
}

pub table name_of(liquid: Liquid) -> Str {
  :lemon => "Lemon juice"
  :soda  => "Soda water"
}

// What these units do to a cup's balance, such as "+3".
pub fn effect_of(liquid: Liquid, units: Int) -> Text {
  signed(if liquid == :lemon { units } else { -units })
}

pub fn describe(drop: Drop) -> Text {
  "{name_of(drop.liquid)}, {drop.units.with_noun("unit", "units")} at mark {drop.mark}"
}

// Where a drop would land, for someone who can't see its path.
pub fn describe_aim(board: Pegboard, drop: Drop) -> Text {
  course = drop.course(board)
  var landings = List<Text>()
  for place in 0..cup_count {
    units = course.units_into(place)
    if units > 0 {
      landings.push("{effect_of(drop.liquid, units)} in cup {place + 1}")
    }
  }

  "Mark {drop.mark}: {landings.join(", ")}"
}
