// A game whose unfinished attempt and stars the browser keeps.
import ./attempts
import ./game { Game }
import ./puzzles { Win }
import ./recipes { Recipe }
import ./saved_attempts
import ./scores

// Both are saved under `name`.
pub view SavedGame(series: Str, recipe: Recipe, name: Str, children: view()) {
  var opened = saved_attempts.open(name, recipe.puzzle)

  fn save_win(win: Win) {
    // The attempt goes first, which may make room for the stars.
    saved_attempts.keep(name, attempts.fresh)
    scores.record_win(name, win)
  }

  <Game
    series={series}
    recipe={recipe}
    opened={@opened}
    best={scores.results.stars_of(name)}
    on.change={saved_attempts.keep(name, value)}
    on.win={save_win(value)}
  >
    children()
  </Game>
}
