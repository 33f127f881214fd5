// The state of one pegboard that's in use: how the dropper is set, and what has been poured.
import ./chemistry { Liquid }
import ./pegboard { Pegboard }
import ./pouring { Drop, Pours, cups_after, first_mark, last_mark }
import ./splitting { max_units }

pub helper workbench(pegs: Pegboard, fresh_pours: Pours) {
  pub live board = pegs
  pub var pours = fresh_pours

  // The drop that hangs from the dropper.
  pub var loaded = Drop { liquid: :lemon, units: 8, mark: 15 }

  pub live cups = cups_after(pegs, @pours.drops)

  pub fn choose(liquid: Liquid) { @loaded.liquid = liquid }
  pub fn resize(units: Int) { @loaded.units = units.clamp(1, max_units) }
  pub fn aim(mark: Int) { @loaded.mark = mark.clamp(first_mark, last_mark) }
}
