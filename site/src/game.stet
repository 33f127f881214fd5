// Plays one puzzle.
import ./attempts { Attempt }
import ./card { Card }
import ./controls { Controls }
import ./falling { cup_count }
import ./frame { Frame }
import ./hinting { Hint, hint_for }
import ./hints { Hints }
import ./order { Order }
import ./pouring { Pours }
import ./puzzles { Puzzle, Win }
import ./recipes { Recipe }
import ./saved_attempts
import ./scores
import ./sounds
import ./stage { Picture }
import ./tray { Tray }
import ./victory { Victory }
import ./wording
import ./workbench { workbench }

// `saved_as` is the name under which a win and an unfinished attempt are remembered, if they're to
// be. `children` is the way on, which is shown after a win.
pub view Game(series: Str, recipe: Recipe, saved_as: Text?, children: view()) {
  var opened = saved_as.map(name => saved_attempts.open(name, recipe.puzzle)) else attempts.fresh
  var pours = @opened.pours(recipe.puzzle)
  var hint: Hint? = none
  var was_hinted = @opened.was_hinted

  // A puzzle opens without a sound, even if it opens on a win.
  var is_as_opened = true

  live puzzle = recipe.puzzle
  live bench = workbench(@puzzle.board, @pours, @puzzle.pattern, on.change: keep_pours(value))
  live win = if @bench.is_falling { none } else { Win.of(@puzzle, @pours.drops, @was_hinted) }

  live best = saved_as.map(name => scores.results.stars_of(name)) else 0

  task celebrate {
    restart on @win

    if @win is some(win) {
      if saved_as is some(name) {
        // The attempt goes first, which may make room for the stars.
        saved_attempts.keep(name, attempts.fresh)
        scores.record_win(name, win)
      }

      if not @is_as_opened { sounds.play_win(win.stars) }
    }
  }

  // Call this only for a change, since it replaces whatever another tab has saved.
  fn keep_attempt() {
    name = saved_as else return
    saved_attempts.keep(name, Attempt { drops: @pours.drops, was_hinted: @was_hinted })
  }

  fn keep_pours(pours: Pours) {
    if pours == @pours { return }
    @pours = pours
    @is_as_opened = false
    keep_attempt()

    // A hint is only good for the drops that it was given for.
    @hint = none
  }

  fn ask_for_hint() {
    if @bench.is_falling { return }
    given = hint_for(@puzzle, @pours.drops) else return
    @hint = given
    if given is :pour(drop, _) { @bench.load(drop) }
    if not @was_hinted {
      @was_hinted = true
      keep_attempt()
    }
  }

  fn replay() {
    // The hint is forgotten first, since emptying the cups saves the attempt.
    @was_hinted = false
    @bench.reset()
    Window.focus("picture")
  }

  <Frame bench={@bench}>
    <Card series={series} title={recipe.title} stars={@best}>
      <p>{recipe.advice}</p>
      <Status bench={@bench} puzzle={@puzzle}/>
    </Card>
    <div class="stage" class.solved={@bench.is_solved}>
      <Picture bench={@bench}/>
      <Order pattern={@puzzle.pattern} cups={@bench.cups}/>
    </div>
    <section class="controls panel">
      if @win is some(win) {
        <Victory
          stars={win.stars}
          drops_used={win.drops.size}
          par={@puzzle.par()}
          on.replay={replay()}
        >
          children()
        </Victory>
      } else {
        <Controls bench={@bench}/>
        <Tray
          bench={@bench}
          has_spare={true}
          marked={if @hint is some(:take_out(place)) { place } else { none }}
        />
        <Hints bench={@bench} hint={@hint} was_hinted={@was_hinted} on.ask={ask_for_hint()}/>
      }
    </section>
  </Frame>
}

view Status(bench: workbench, puzzle: Puzzle) {
  live matches = puzzles.count_matches(bench.cups, puzzle.pattern)

  <p class="verdict" role="status">
    if bench.is_falling {
      "Falling…"
    } else if bench.is_solved {
      "All {cup_count} cups match their tags."
    } else if bench.can_bring_back {
      "Cleared. {wording.undo_offer}"
    } else if bench.pours.drops.is_empty() {
      "Match the cups to their tags in {puzzle.par().with_noun("drop", "drops")}."
    } else if bench.pours.left() == 0 {
      "{@matches} of {cup_count} match. Undo a drop, or start over."
    } else {
      "{@matches} of {cup_count} match, with {bench.pours.left().with_noun("drop", "drops")} left."
    }
  </p>
}
