// The screen on which one puzzle is played.
import ./attempts { Attempt }
import ./card { Card }
import ./controls { Controls }
import ./falling { cup_count }
import ./frame { Frame }
import ./hints { Hints }
import ./order { Order }
import ./play { play }
import ./puzzles { Puzzle, Win }
import ./recipes { Recipe }
import ./stage { Picture }
import ./tray { Tray }
import ./victory { Victory }
import ./wording
import ./workbench { workbench }

// This saves nothing, which is left to SavedGame. `best` is the most stars earned so far, and
// `children` is the way on, which is shown after a win.
pub view Game(
  series: Str,
  recipe: Recipe,
  opened: Attempt = attempts.fresh,
  best: Int = 0,
  children: view(),
  on.change: Attempt,
  on.win: Win,
) {
  live playing = play(recipe.puzzle, opened, on.change: on.change(value), on.win: on.win(value))

  fn replay() {
    @playing.replay()
    Window.focus("picture")
  }

  <Frame bench={@playing.bench}>
    <Card series={series} title={recipe.title} stars={best}>
      <p>{recipe.advice}</p>
      <Status bench={@playing.bench} puzzle={recipe.puzzle}/>
    </Card>
    <div class="stage" class.solved={@playing.bench.is_solved}>
      <Picture bench={@playing.bench}/>
      <Order pattern={recipe.puzzle.pattern} cups={@playing.bench.cups}/>
    </div>
    <section class="controls panel">
      if @playing.win is some(win) {
        <Victory
          stars={win.stars}
          drops_used={win.drops.size}
          par={recipe.puzzle.par()}
          on.replay={replay()}
        >
          children()
        </Victory>
      } else {
        <Controls bench={@playing.bench}/>
        <Tray
          bench={@playing.bench}
          has_spare={true}
          marked={if @playing.hint is some(:take_out(place)) { place } else { none }}
        />
        <Hints
          bench={@playing.bench}
          hint={@playing.hint}
          was_hinted={@playing.attempt.was_hinted}
          on.ask={@playing.ask_for_hint()}
        />
      }
    </section>
  </Frame>
}

view Status(bench: workbench, puzzle: Puzzle) {
  live matches = puzzles.count_matches(bench.cups, puzzle.pattern)

  <p class="verdict" role="status">
    if bench.is_falling {
      "Falling…"
    } else if bench.is_solved {
      "All {cup_count} cups match their tags."
    } else if bench.can_bring_back {
      "Cleared. {wording.undo_offer}"
    } else if bench.pours.drops.is_empty() {
      "Match the cups to their tags in {puzzle.par().with_noun("drop", "drops")}."
    } else if bench.pours.left() == 0 {
      "{@matches} of {cup_count} match. Undo a drop, or start over."
    } else {
      "{@matches} of {cup_count} match, with {bench.pours.left().with_noun("drop", "drops")} left."
    }
  </p>
}
