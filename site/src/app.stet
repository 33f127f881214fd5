// The page, whose address says which puzzle it shows.
import icons { Icon }
import router
import site
import time

import ./calendar
import ./designs { Design }
import ./game { Game }
import ./progress { Progress }
import ./puzzles { Puzzle }
import ./recipes { Recipe, book }
import ./saved_attempts
import ./saved_draft
import ./saved_game { SavedGame }
import ./scores
import ./sounds
import ./speaker { Speaker, WebAudio }
import ./special
import ./workshop { Workshop }

with Speaker = WebAudio {}

const config = site.Config { base: "./" }

// These cover every handler and task, including any that's added later. Only these functions write
// to the browser's storage. Stars are recorded only by the one that takes a Win, and only in a
// saved game. They're merged only by the one that finishes a save, and receipts are redeemed only
// where the saved stars are read.
claim never uses Storage.set except [
  scores.record_win,
  scores.finish_saving,
  sounds.toggle_mute,
  saved_draft.keep,
  saved_attempts.write,
  saved_attempts.hold,
]

claim never uses Progress.record except [scores.record_win]
claim never uses Progress.merge except [scores.finish_saving]
claim never uses Progress.redeem except [scores.list_with_receipts]
claim never uses scores.record_win except [SavedGame]

view Page() {
  // Back can wake this page from the browser's cache, with all that leaving should have ended, and
  // with drops that are older than the saved ones. So each waking opens the screen again.
  var wakings = 0

  task count_wakings {
    loop {
      await Window.wait_for(["pagehide"])
      await Window.wait_for(["pageshow"])
      @wakings += 1
    }
  }

  <Screen key={@wakings}/>
}

view Screen() {
  if router.query("special") is not none {
    <TodaysSpecial/>
  } else if router.query("make") is not none {
    <Workshop/>
  } else if router.query("puzzle") is some(code) {
    <FriendsPuzzle key={code} code={code}/>
  } else if requested_recipe() is some(index) {
    <BookRecipe key={index} index={index}/>
  } else {
    <Bookmark/>
  }
}

// An address that names no puzzle gives its place in the history to one that does. So a recipe is
// shown only at its own address, and no later win can change what a reload or Back finds there.
view Bookmark() {
  task turn_to_recipe { router.replace(first_unmade_recipe()) }
}

fn requested_recipe() -> Int? {
  number = try router.query("recipe")?.to_int()
  if 1 <= number <= book.size { number - 1 } else { none }
}

view BookRecipe(index: Int) {
  <SavedGame
    series="Recipe {index + 1} of {book.size}"
    recipe={book[index]}
    name={book[index].title}
  >
    if index + 1 < book.size {
      <WayOn to="?recipe={index + 2}" label="Next recipe"/>
    } else {
      <WayOn to="?special" label="Try the special"/>
    }
  </SavedGame>
}

view TodaysSpecial() {
  live today = calendar.today
  live recipe = Recipe {
    title: "Today's special",
    advice: "Everyone gets the same board today, and there will be a new one tomorrow.",
    puzzle: special.puzzle_for(@today),
  }

  task check_date { calendar.look_again() }

  task tidy_up {
    restart on @today

    saved_attempts.discard_specials_before(@today)
  }

  <SavedGame
    key={@today}
    series="{time.month_names[@today.month - 1]} {@today.day}"
    recipe={@recipe}
    name={special.name_for(@today)}
  >
    <WayOn to={first_unmade_recipe()} label="Back to the book"/>
  </SavedGame>
}

view FriendsPuzzle(code: Str) {
  if Design.from_code(code) is some(design)
      and Puzzle.of(design.board, design.drops) is some(puzzle) {
    advice = "Someone poured these colors on this very board, so it can be done."
    <Game series="From a friend" recipe={Recipe { title: "Homemade", advice, puzzle }}>
      <WayOn to={first_unmade_recipe()} label="Try the recipes"/>
    </Game>
  } else {
    <main class="mishap panel">
      <h1>"That link has been spilled"</h1>
      <p>"It doesn't hold a whole puzzle. Ask whoever made it to send it again."</p>
      <WayOn to={first_unmade_recipe()} label="Try the recipes"/>
    </main>
  }
}

// Where a new player starts, and where anyone goes back to the book. If every recipe has been made,
// it's the first.
fn first_unmade_recipe() -> Href { "?recipe={(scores.results.first_unmade() else 0) + 1}" }

view WayOn(to: Href, label: Str) {
  <a class="button primary" href={to} autofocus>{label}<Icon name={icons.arrow_right}/></a>
}
