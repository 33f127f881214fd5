// The kitchen's chemistry: two liquids, and what they do to a cup of red cabbage juice.
import json { Json }

pub type Liquid = lemon | soda

pub Liquid is Json

// The colors of the juice, from the most acidic to the least.
pub type Shade = pink | magenta | purple | blue | green

// A cup turns fully pink or green once this many units are left uncanceled.
pub const strong_balance = 4

// The units of each liquid that have fallen into a cup.
pub data Cup { lemon: Size = 0, soda: Size = 0 }

pub fn Cup.units_of(self, liquid: Liquid) -> Size {
  match liquid {
    :lemon => @lemon
    :soda => @soda
  }
}

pub fn Cup.add(edit self, liquid: Liquid, units: Size) {
  match liquid {
    :lemon => @lemon += units
    :soda => @soda += units
  }
}

// What's left after acid and soda have canceled. It's positive if the cup is acidic.
pub fn Cup.balance(self) -> Int { Int(@lemon) - Int(@soda) }

pub spec fn shade_at(balance: Int) -> Shade {
  if balance >= 4 { return :pink }
  if balance <= -4 { return :green }
  if balance > 0 { :magenta } else if balance < 0 { :blue } else { :purple }
}

pub fn Cup.shade(self) -> Shade {
  claim result == shade_at(@lemon - @soda)
  claim (result == :purple) == (@lemon == @soda)
  claim (result is :pink | :magenta) == (@lemon > @soda)
  claim (result == :pink) == (@lemon >= @soda + 4)
  claim (result == :green) == (@soda >= @lemon + 4)

  balance = @balance()
  if balance >= strong_balance { return :pink }
  if balance <= -strong_balance { return :green }
  if balance > 0 { :magenta } else if balance < 0 { :blue } else { :purple }
}

// However full two cups are, they look alike if the same amount is left over in each.
pub proof fn color_depends_only_on_balance(a: Cup, b: Cup) {
  claim if a.lemon - a.soda == b.lemon - b.soda { a.shade() == b.shade() }
}

// Adding as much of one liquid as of the other leaves a cup's balance and its color as they were.
pub proof fn acid_cancels_soda(before: Cup, after: Cup, units: Size) {
  require after.lemon == before.lemon + units and after.soda == before.soda + units
  claim after.balance() == before.balance() and after.shade() == before.shade()
}
