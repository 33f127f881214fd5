// What's shown in place of the controls once the cups match.
import ./puzzles { Stars }
import ./star_row { StarRow }

// `children` is the way on to the next puzzle.
pub view Victory(stars: Stars, drops_used: Size, par: Size, children: view(), on.replay) {
  <div class="victory">
    <StarRow stars={stars}/>
    <h3>{praise(stars)}</h3>
    <p>
      "You made it in {drops_used.with_noun("drop", "drops")}."
      if stars < 3 { " For three stars, make it in {par} with no hints." }
    </p>
    <div class="onward">
      <button on.click={on.replay()}>"Play again"</button>
      children()
    </div>
  </div>
}

table praise(stars: Stars) -> Str {
  3    => "Chef's kiss!"
  2    => "Nicely mixed!"
  else => "That's the one!"
}
