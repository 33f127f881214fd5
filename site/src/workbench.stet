// The state of one pegboard that's in use: how the dropper is set, and what has been poured.
import ./chemistry { Liquid }
import ./flight { Flight }
import ./pegboard { Pegboard }
import ./pouring { Cups, Drop, Pours, cups_after, first_mark, last_mark }
import ./puzzles { Pattern }
import ./sounds
import ./splitting { max_units }

// The longest gap between the halves of a double click. Every fall takes longer than this.
const double_press = 500ms

// This glances off the first recipe's peg.
const first_drop = Drop { liquid: :lemon, units: 8, mark: 28 }

// The latest drop, the cups as they were before it, and how long ago it was let go.
pub data Fall { flight: Flight, before: Cups, seconds: F64 = 0.0 }

// The owner keeps the drops that have been poured, and is told what they should change to. Pouring
// stops once the cups show `goal`, if there is one.
pub helper workbench(pegs: Pegboard, poured: Pours, goal: Pattern?, on.change: Pours) {
  // The drop that hangs from the dropper.
  pub var loaded = first_drop
  pub var has_aimed = false
  pub var fall: Fall? = none

  // The drops that Start over cleared. They aren't saved, so only this screen can bring them back.
  var cleared: List<Drop> = []

  pub live board = pegs
  pub live pours = poured
  pub live is_falling = @fall is some(fall) and fall.seconds < fall.flight.seconds()

  pub live cups = match @fall {
    some(fall) if @is_falling => fall.flight.cups_at(fall.before, fall.seconds)
    else => cups_after(pegs, @pours.drops)
  }

  pub live is_solved = not @is_falling and goal is some(pattern) and puzzles.shows(@cups, pattern)
  pub live can_pour = not @is_falling and not @is_solved and @pours.left() > 0
  pub live can_bring_back = @pours.can_bring_back(@cleared)

  // This watches the drops themselves, since the next one may be poured in another tab.
  task forget_cleared {
    run while not @cleared.is_empty() and not @pours.drops.is_empty()

    @cleared = []
  }

  pub fn load(drop: Drop) { @loaded = drop }
  pub fn choose(liquid: Liquid) { @loaded.liquid = liquid }
  pub fn resize(units: Int) { @loaded.units = units.clamp(1, max_units) }

  pub fn aim(mark: Int) {
    @loaded.mark = mark.clamp(first_mark, last_mark)
    @has_aimed = true
  }

  pub fn pour() {
    var after = copy @pours
    if animate.running or not @can_pour or not after.add(@loaded) { return }
    @fall = Fall { flight: Flight(pegs, @loaded), before: @cups }
    on.change(after)
    animate(@loaded)
  }

  // Brings back the cleared drops, or else puts the last drop in the dropper, ready to be adjusted.
  pub fn undo() {
    var after = copy @pours
    if not after.bring_back(@cleared) { @loaded = after.take_back() else return }
    on.change(after)
    end_fall()
  }

  // Puts the drop at this place in the tray back in the dropper, if there is one.
  pub fn take_out(place: Size) {
    var after = copy @pours
    @loaded = after.take_out(place) else return
    on.change(after)
    end_fall()
  }

  pub fn start_over() {
    var after = copy @pours
    after.clear(edit @cleared)
    on.change(after)
    end_fall()
  }

  // Leaves nothing to bring back, and the dropper as it first was. The drops are the owner's to
  // clear.
  pub fn reset() {
    end_fall()
    @cleared = []
    @loaded = first_drop
    @has_aimed = false
  }

  // Skips the rest of the fall, so that the cups show all that has been poured.
  pub fn end_fall() {
    animate.stop()
    @fall = none
  }

  action animate(drop: Drop) {
    restart if running

    is_instant = Window.matches_media("(prefers-reduced-motion: reduce)")
    let_go_at = await Window.next_frame()
    while @is_falling {
      now = await Window.next_frame()
      advance_to(if is_instant { F64.infinity() } else { (now - let_go_at) / 1000.0 })
    }

    if is_instant {
      // Every impact was skipped, so one plop stands for them all.
      sounds.play_plop(drop.units)

      // With no fall to hold it off, the rest of a double press would pour another drop.
      await sleep(double_press)
    }
  }

  fn advance_to(seconds: F64) {
    latest = @fall else return

    // After a long gap between frames, the impacts that were skipped stay silent.
    since = max(latest.seconds, seconds - 0.1)
    for leg in latest.flight.legs {
      if since < leg.ends() <= seconds { sounds.play_impact(leg) }
    }

    @fall = Fall { ..latest, seconds }
  }
}
