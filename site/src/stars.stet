// The stars that a leaf has earned.
import ./rules/grade { most_stars }

pub view Stars(count: Int) {
  <span class="stars" role="img" aria-label="{count} of {most_stars} stars">
    for star in 0..most_stars { <span class.is-earned={star < count}>"★"</span> }
  </span>
}
