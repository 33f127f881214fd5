// The state of one puzzle that's being played: the attempt, its hint and its win.
import ./attempts { Attempt }
import ./hinting { Hint, hint_for }
import ./pouring { Drop }
import ./puzzles { Puzzle, Win }
import ./sounds
import ./workbench { workbench }

// Play starts from `opened`. The owner is told of each change to the attempt, and of each win.
pub helper play(puzzle: Puzzle, opened: Attempt, on.change: Attempt, on.win: Win) {
  pub var attempt = opened
  pub var hint: Hint? = none

  // A puzzle opens without a sound, even if it opens on a win.
  var is_as_opened = true

  pub live bench = workbench(
    puzzle.board,
    @attempt.pours(puzzle),
    puzzle.pattern,
    on.change: keep_drops(value.drops),
  )

  pub live win = if @bench.is_falling {
    none
  } else {
    Win.of(puzzle, @attempt.drops, @attempt.was_hinted)
  }

  task celebrate {
    restart on @win

    if @win is some(win) {
      on.win(win)
      if not @is_as_opened { sounds.play_win(win.stars) }
    }
  }

  pub fn ask_for_hint() {
    if @bench.is_falling { return }
    given = hint_for(puzzle, @attempt.drops) else return
    @hint = given
    if given is :pour(drop, _) { @bench.load(drop) }
    change_to(Attempt { ..@attempt, was_hinted: true })
  }

  pub fn replay() {
    change_to(attempts.fresh)
    @bench.reset()
  }

  fn keep_drops(drops: [Drop]) { change_to(Attempt { ..@attempt, drops }) }

  // The owner hears only of a real change, since saving one replaces what another tab has saved.
  fn change_to(changed: Attempt) {
    if changed == @attempt { return }

    // A hint is only good for the drops that it was given for.
    if changed.drops != @attempt.drops { @hint = none }
    @attempt = changed
    @is_as_opened = false
    on.change(changed)
  }
}
