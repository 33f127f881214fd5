// The page's name, and the ways to get to each kind of puzzle.
import icons { Icon }

import ./contents { Contents }

pub view Masthead() {
  var is_book_open = false

  <header class="masthead">
    <img src="cabbage.svg" alt=""/>
    <h1>
      <span class="acid">"Pink,"</span>" "
      <span class="neutral">"Purple,"</span>" "
      <span class="base">"Green"</span>
    </h1>
    <nav>
      <button on.click={@is_book_open = true}><Icon name={icons.book_open}/>"Recipes"</button>
    </nav>
    if @is_book_open { <Contents on.close={@is_book_open = false}/> }
  </header>
}
