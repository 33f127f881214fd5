// What's shown in place of the controls once the cups match.
import icons { Icon }

import ./puzzles { Stars }

// `children` is the way on to the next puzzle.
pub view Victory(stars: Stars, drops_used: Size, par: Size, children: view(), on.replay) {
  <div class="victory">
    <StarRow stars={stars}/>
    <h3>{praise(stars)}</h3>
    <p>
      "You made it in {drops_used.with_noun("drop", "drops")}."
      if stars < 3 { " For three stars, make it in {par} with no hints." }
    </p>
    <div class="onward">
      <button on.click={on.replay()}>"Play again"</button>
      children()
    </div>
  </div>
}

table praise(stars: Stars) -> Str {
  3    => "Chef's kiss!"
  2    => "Nicely mixed!"
  else => "That's the one!"
}

pub view StarRow(stars: Int) {
  <span class="stars" role="img" aria-label="{stars} of 3 stars">
    for star in 0..3 {
      <span class.earned={star < stars} style.animation-delay="{star * 150}ms">
        <Icon name={icons.star}/>
      </span>
    }
  </span>
}
