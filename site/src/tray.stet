// The drops that have been poured and those that are left, with the buttons that take them back.
import icons { Icon }

import ./kitchen { workbench }
import ./wording

// If `has_spare`, the last drop is marked as one that shouldn't be needed.
pub view Tray(bench: workbench, has_spare: Bool) {
  live is_fresh = bench.pours.drops.is_empty()

  <div class="tray">
    <ol aria-label="Your drops">
      for slot in 0..bench.pours.allowed {
        if bench.pours.drops.get(slot) is some(drop) {
          <li class="poured {drop.liquid.name}" aria-label={wording.describe(drop)}>
            {wording.effect_of(drop.liquid, drop.units)}
          </li>
        } else if has_spare and slot + 1 == bench.pours.allowed {
          <li class="spare" aria-label="A spare drop"><small>"spare"</small></li>
        } else {
          <li aria-label="A drop to pour"><Icon name={icons.droplet}/></li>
        }
      }
    </ol>
    <button class="ghost" disabled={@is_fresh and not bench.can_bring_back} on.click={bench.undo()}>
      <Icon name={icons.undo_2}/>"Undo"
    </button>
    <button
      class="ghost icon"
      aria-label="Start over"
      data-tip="Start over"
      disabled={@is_fresh}
      on.click={bench.start_over()}
    >
      <Icon name={icons.refresh_ccw}/>
    </button>
  </div>
}
