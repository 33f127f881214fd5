// The panel that fills, nudges and squeezes the dropper.
import icons { Icon }

import ./chemistry { Liquid }
import ./splitting { max_units }
import ./wording
import ./workbench { workbench }

pub view Controls(bench: workbench) {
  <div class="dials {bench.loaded.liquid.name}">
    <div class="liquids" role="group" aria-label="Liquid">
      for liquid in Liquid.all { <Bottle bench={bench} liquid={liquid}/> }
    </div>
    <div class="size">
      <label for="size">"Size"</label>
      <input
        type="range"
        id="size"
        min="1"
        max={max_units}
        value={Int(bench.loaded.units)}
        on.input={bench.resize(value)}
        on.keydown={if event.key.starts_with("Arrow") { event.stop_propagation() }}
      />
      <b>{bench.loaded.units.with_noun("unit", "units")}</b>
    </div>
    <div class="trigger">
      <button aria-label="Aim left" on.click={bench.aim(bench.loaded.mark - 1)}>
        <Icon name={icons.chevron_left}/>
      </button>
      <button class="primary" disabled={bench.pours.left() == 0} on.click={bench.pour()}>
        <Icon name={icons.pipette}/>
        if bench.pours.left() == 0 { "No drops left" } else { "Drop" }
      </button>
      <button aria-label="Aim right" on.click={bench.aim(bench.loaded.mark + 1)}>
        <Icon name={icons.chevron_right}/>
      </button>
    </div>
  </div>
}

view Bottle(bench: workbench, liquid: Liquid) {
  <button
    class="bottle {liquid.name}"
    aria-label={wording.name_of(liquid)}
    aria-pressed={bench.loaded.liquid == liquid}
    on.click={bench.choose(liquid)}
  >
    <Icon name={if liquid == :lemon { icons.citrus } else { icons.bubbles }}/>
    <span>
      {wording.name_of(liquid)}
      <small>
        if liquid == :lemon { "+ toward pink" } else { "− toward green" }
      </small>
    </span>
  </button>
}
