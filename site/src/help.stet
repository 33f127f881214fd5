// The rules of the game, and its keys.
import widgets/dialog
import widgets/shortcuts

import ./chemistry { Shade }
import ./keys
import ./wording

pub view Help(on.close) {
  <dialog.Dialog class="help" aria-label="How to play" on.close={on.close()}>
    <h2 tabindex="-1" autofocus>"How to play"</h2>
    <p>
      "Red cabbage juice turns pink with acid, and blue-green with baking soda. Give each cup the"
      " color of the tag that hangs below it."
    </p>
    <ul class="scale">
      for shade in Shade.all {
        <li class="{shade.name}"><b>{shade.name}</b>{wording.balances_for(shade)}</li>
      }
    </ul>
    <ol>
      <li>
        <b>"Pick a liquid and a size."</b>
        " Each unit of lemon juice adds 1 to a cup, and each unit of soda water takes 1 away."
      </li>
      <li>
        <b>"Drag across the board to aim."</b>
        " A square hit on a peg splits a drop nearly in half, and a glancing hit shaves off a"
        " little. A single unit never splits, and nothing is ever spilled."
      </li>
      <li>
        <b>"Check the labels over the cups, and drop."</b>
        " Each shows what its cup will get, in the color that the cup will turn."
      </li>
      <li>
        <b>"Press any drop in the tray to take it out."</b>
        " It goes back in the dropper."
      </li>
      <li>
        <b>"Stuck? Ask for a hint."</b>
        " It starts from your drops, and gives the next one to pour, or names one to take out."
        " Hints never need the spare drop."
      </li>
    </ol>
    <p>
      "A win earns three stars, less one for the spare drop and one for any number of hints. Undo"
      " and taking a drop out are free. Your browser keeps your unfinished attempt at each recipe"
      " and today's special, and remembers if you took a hint."
    </p>
    <shortcuts.Sheet class="wide-only" commands={keys.commands}/>
    <button class="primary" on.click={on.close()}>"Back to the kitchen"</button>
  </dialog.Dialog>
}
