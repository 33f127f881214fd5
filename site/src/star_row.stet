// Three stars, of which some are earned, as a win, a recipe's card and the book all show them.
import icons { Icon }

pub view StarRow(stars: Int) {
  <span class="stars" role="img" aria-label="{stars} of 3 stars">
    for star in 0..3 {
      <span class.earned={star < stars} style.animation-delay="{star * 150}ms">
        <Icon name={icons.star}/>
      </span>
    }
  </span>
}
