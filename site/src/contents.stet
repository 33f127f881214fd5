// The recipe book's table of contents, with each recipe's colors and the stars that it has earned.
import icons { Icon }
import widgets/dialog

import ./recipes { book, chapter_size, chapter_titles }
import ./scores
import ./star_row { StarRow }

pub view Contents(on.close) {
  <dialog.Dialog class="book" aria-label="The recipe book" on.close={on.close()}>
    <header>
      <h2>"The recipe book"</h2>
      <p class="total">"{scores.results.stars_in_book()} of {book.size * 3} stars"</p>
      <button class="ghost icon" aria-label="Close" on.click={on.close()}>
        <Icon name={icons.x}/>
      </button>
    </header>
    for chapter, title in chapter_titles key chapter {
      <h3>{title}</h3>
      <ol>
        for index in chapter * chapter_size..(chapter + 1) * chapter_size {
          <li><Entry index={index} on.open={on.close()}/></li>
        }
      </ol>
    }
  </dialog.Dialog>
}

view Entry(index: Int, on.open) {
  live recipe = book[index]

  <a href="?recipe={index + 1}" on.click={on.open()}>
    <span class="swatches" aria-hidden="true">
      for place, shade in @recipe.puzzle.pattern key place { <i class="{shade.name}"></i> }
    </span>
    <b>"{index + 1}. {@recipe.title}"</b>
    <small>{@recipe.puzzle.par().with_noun("drop", "drops")}</small>
    <StarRow stars={scores.results.stars_of(@recipe.title)}/>
  </a>
}
