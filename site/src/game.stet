// Plays one puzzle.
import ./kitchen { workbench }
import ./controls { Controls }
import ./order { Order }
import ./recipes { Recipe }
import ./stage { Picture }
import ./tray { Tray }

pub view Game(recipe: Recipe) {
  live bench = workbench(recipe.puzzle.board, recipe.puzzle.fresh_pours(), recipe.puzzle.pattern)

  <section class="recipe-card panel">
    <h2>{recipe.title}</h2>
    <p>{recipe.advice}</p>
  </section>
  <div class="stage">
    <Picture bench={@bench}/>
    <Order pattern={recipe.puzzle.pattern} cups={@bench.cups}/>
  </div>
  <section class="controls panel">
    <Controls bench={@bench}/>
    <Tray bench={@bench} has_spare={true}/>
  </section>
}
