// The drops that have been poured and those that are left, with the buttons that take them back.
import icons { Icon }

import ./wording
import ./workbench { workbench }

// If `has_spare`, the last drop is marked as one that shouldn't be needed. `marked` is the place of
// the drop that a hint says to take out.
pub view Tray(bench: workbench, has_spare: Bool, marked: Size? = none) {
  live is_fresh = bench.pours.drops.is_empty()

  <div class="tray">
    <ol aria-label="Your drops" tabindex="-1">
      for slot in 0..bench.pours.allowed {
        if bench.pours.drops.get(slot) is some(drop) {
          // The key gives each place a new button once a drop is out. The page then ignores the
          // rest of a double click, which would take out the drop that has moved up.
          <li class="poured {drop.liquid.name}" key={bench.pours.drops.size}>
            <button
              class="plain"
              class.marked={marked == slot}
              aria-label="Take out drop {slot + 1}: {wording.describe(drop)}"
              aria-description={if marked == slot { "The hint names this one." } else { none }}
              on.click={bench.take_out(slot)}
            >
              <b>{wording.effect_of(drop.liquid, drop.units)}</b>
              <small>" at {drop.mark}"</small>
              if marked == slot { <span class="cross"><Icon name={icons.x}/></span> }
            </button>
          </li>
        } else if has_spare and slot + 1 == bench.pours.allowed {
          <li class="spare" aria-label="A spare drop"><small>"spare"</small></li>
        } else {
          <li aria-label="A drop to pour"><Icon name={icons.droplet}/></li>
        }
      }
    </ol>
    <div class="undoing">
      <button
        class="ghost"
        disabled={@is_fresh and not bench.can_bring_back}
        on.click={bench.undo()}
      >
        <Icon name={icons.undo_2}/>"Undo"
      </button>
      <button
        class="ghost icon"
        aria-label="Start over"
        data-tip="Start over"
        disabled={@is_fresh}
        on.click={bench.start_over()}
      >
        <Icon name={icons.refresh_ccw}/>
      </button>
    </div>
  </div>
}
