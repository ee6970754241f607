// Up to three stars.
import icons { Icon }

import ../rules/score { Stars }

pub view StarRow(stars: Stars) {
  <span class="stars" role="img" aria-label="{stars} of 3 stars">
    for place in 0..3 {
      <span class.earned={place < stars}><Icon name={icons.star}/></span>
    }
  </span>
}
