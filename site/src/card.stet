// The recipe card, which says what the board beside it is for.
import ./star_row { StarRow }

// `series` is the small line above the title, and `stars` is the best result so far.
pub view Card(series: Str, title: Str, stars: Int = 0, children: view()) {
  <section class="recipe-card panel">
    <title>"{title} · Pink, Purple, Green"</title>
    <hgroup>
      <p>
        {series}
        if stars > 0 { <StarRow stars={stars}/> }
      </p>
      <h2>{title}</h2>
    </hgroup>
    children()
  </section>
}
