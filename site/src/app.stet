import site

import ./chemistry { Cup }
import ./order { Order }
import ./recipes
import ./scenery
import ./pegboard

const config = site.Config { base: "./" }

view Page() {
  live puzzle = recipes.book[0].puzzle

  <div class="kitchen">
    <main>
      <div class="stage">
        <svg viewBox="0 0 {pegboard.width} {scenery.height}" role="img" aria-label="The pegboard">
          <scenery.Backboard/>
          <scenery.Pegs board={@puzzle.board}/>
          <scenery.Shelf cups={[Cup {}; 7]}/>
        </svg>
        <Order pattern={@puzzle.pattern} cups={[Cup {}; 7]}/>
      </div>
    </main>
  </div>
}
