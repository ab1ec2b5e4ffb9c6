// A row of three stars, of which some are lit.
import icons { Icon }
import ./attempt { Stars }

pub view StarRow(earned: Stars) {
  <span class="stars" role="img" aria-label={earned.with_noun("star", "stars")}>
    for star in 1..=3 {
      <span class.earned={star <= earned}><Icon name={icons.star}/></span>
    }
  </span>
}
