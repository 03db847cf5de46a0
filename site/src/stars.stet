import icons { Icon }
import ./rules/score { Star }

pub view Stars(count: Int) {
  <span class="rating" role="img" aria-label={count.with_noun("star", "stars")}>
    for index in 0..Star.all.size { <Icon name={icons.star} class.earned={index < count}/> }
  </span>
}
