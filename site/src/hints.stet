// Gives away the drops that a puzzle was made with, one at a time.
import icons { Icon }

import ./kitchen { workbench }
import ./pouring { Drop }
import ./wording

pub view Hints(bench: workbench, solution: [Drop], edit shown: Size) {
  fn show_next() {
    drop = solution.get(@shown) else return
    @shown += 1
    bench.load(drop)
  }

  <div class="hints">
    if @shown > 0 { <p>"Starting from fresh cups, the cook pours:"</p> }
    for i, drop in solution[..@shown] key i {
      <button
        class="small hint {drop.liquid.name}"
        aria-label={wording.describe(drop)}
        on.click={bench.load(drop)}
      >
        "{wording.effect_of(drop.liquid, drop.units)} at mark {drop.mark}"
      </button>
    }
    if @shown < solution.size {
      <button class="small ghost" on.click={show_next()}>
        <Icon name={icons.lightbulb}/>
        if @shown == 0 { "Hint (costs a star)" } else { "Another hint" }
      </button>
    }
  </div>
}
