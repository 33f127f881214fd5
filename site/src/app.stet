// The page, whose address says which puzzle it shows.
import icons { Icon }
import router
import site

import ./game { Game }
import ./recipes { book }
import ./saved

const config = site.Config { base: "./" }

view Page() {
  // This is fixed when the page opens, or a win would snatch the board away.
  var bookmark = saved.results.first_unmade() else 0

  <BookRecipe key={router.url} index={requested_recipe() else @bookmark}/>
}

fn requested_recipe() -> Int? {
  number = try router.query("recipe")?.to_int()
  if 1 <= number <= book.size { number - 1 } else { none }
}

view BookRecipe(index: Int) {
  <Game
    series="Recipe {index + 1} of {book.size}"
    recipe={book[index]}
    on.win={saved.record_win(book[index].title, value)}
  >
    if index + 1 < book.size {
      <a class="button primary" href="?recipe={index + 2}" autofocus>
        "Next recipe"<Icon name={icons.arrow_right}/>
      </a>
    }
  </Game>
}
