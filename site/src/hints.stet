// The hint that's showing, if there is one, and the button that asks for it.
import icons { Icon }

import ./hinting { Hint }
import ./wording
import ./workbench { workbench }

pub view Hints(bench: workbench, hint: Hint?, was_hinted: Bool, on.ask) {
  <div class="hints">
    // This is there even while it's empty, or a screen reader might not announce what comes into
    // it.
    <div class="advice" aria-live="polite" aria-atomic="true">
      match hint {
        some(:pour(drop, to_go)) => {
          <button class="hint {drop.liquid.name}" on.click={bench.load(drop)}>
            {wording.describe(drop)}
          </button>
          <p>"{to_go.with_noun("drop", "drops")} to go, counting this one."</p>
        }
        some(:take_out(place)) => if bench.pours.drops.get(place) is some(drop) {
          <p>
            <b>"Take out the {wording.ordinals[place]} drop."</b>
            <span>" {wording.describe(drop)}"</span>
          </p>
        }
        none => {}
      }
    </div>
    <button class="ghost" on.click={on.ask()}>
      <Icon name={icons.lightbulb}/>
      if was_hinted { "Another hint" } else { "Hint (costs a star)" }
    </button>
  </div>
}
