// The recipe card, which says what the board beside it is for.

// `series` is the small line above the title.
pub view Card(series: Str, title: Str, children: view()) {
  <section class="recipe-card panel">
    <title>"{title} · Pink, Purple, Green"</title>
    <hgroup><p>{series}</p><h2>{title}</h2></hgroup>
    children()
  </section>
}
