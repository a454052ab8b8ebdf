// The row of levels, with the stars that have been won at each.
import ../opening { open_level }
import ../play
import ../rules/day { levels }
import ../scores

pub view Timetable() {
  <nav aria-label="Levels">
    for index, level in levels key index {
      <button
        class="plain"
        aria-label="{index + 1}. {level.name}"
        aria-describedby="stars-{index}"
        aria-current={index == play.level_index}
        on.click={open_level(index)}
      >
        <span>"{index + 1}"</span>
        <Stars id="stars-{index}" count={scores.stars_at(level)}/>
      </button>
    }
  </nav>
}

pub view Stars(count: Int, ...span) {
  <span class="stars" role="img" aria-label="{count} of 3 stars" ...>
    for star in 1..=3 { <span class.earned={star <= count}>"★"</span> }
  </span>
}
