import site

import ./game { Game }
import ./recipes

const config = site.Config { base: "./" }

view Page() {
  <div class="kitchen">
    <main><Game recipe={recipes.book[0]}/></main>
  </div>
}
