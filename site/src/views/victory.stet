// What takes the place of the controls once a round is won, and while the keeper plays.
import icons { Icon }
import ../commands { run }
import ../opening { open_level }
import ../play
import ../rules/day { levels }
import ../rules/field { longest_par }
import ../rules/progress { stars }
import ../scores
import ../wording { against_par, outcome }
import ./timetable { Stars }

live next_level = if play.level_index is some(index) { scores.level_after(index) } else { none }
live saves_day = play.level is not none and scores.is_day_saved

// Whose round there is to watch.
live champion = if play.level is none { "maker" } else { "keeper" }

pub view Victory() {
  // The page follows the focus to the main button, and can go further than it needs to. In a window
  // that's too short for both, the result comes before the field.
  task show_field_and_result {
    await next_draw()
    Window.scroll_into_view("field")
    Window.scroll_into_view("victory-title")
    Window.scroll_into_view(if @next_level is none { "play-again" } else { "next-level" })
  }

  <section class="victory" aria-labelledby="victory-title">
    <h2 id="victory-title">
      if @saves_day { "The day is saved!" } else { "The tower is lit!" }
      if play.par is some(par) {
        <Stars class="prize" count={stars(play.round.shots, par)}/>
      }
    </h2>
    <p id="verdict">
      if play.par is some(par) {
        {against_par(play.round.shots, par)}
      } else {
        "That took {play.round.shots} shots, and a par needs {longest_par} or fewer."
      }
      if play.best is some(best) and best < play.round.shots { " Your best is {best}." }
      if @saves_day {
        " You have {scores.total_stars} of the day's {3 * levels.size} stars."
      }
    </p>
    <div class="choices">
      <NextLevel/>
      <button id="play-again" autofocus={@next_level is none} on.click={run(:restart)}>
        <Icon name={icons.rotate_ccw}/>"Play again"
      </button>
      if not play.record.is_empty() {
        <button on.click={run(:watch_keeper)}>
          <Icon name={icons.eye}/>"Watch the {@champion}"
        </button>
      }
    </div>
  </section>
}

pub view KeepersRound() {
  <section class="victory" aria-labelledby="keeper-title">
    <h2 id="keeper-title">"The {@champion}'s round"</h2>
    <p id="verdict" aria-live="polite">
      "The {@champion} does this one in {play.record.size.with_noun("shot", "shots")}."
      if not play.is_moving and play.shot is some(shot) { " {outcome(shot.bumps)}" }
    </p>
    <div class="choices">
      <NextLevel/>
      <button autofocus={@next_level is none} on.click={run(:restart)}>
        <Icon name={icons.rotate_ccw}/>"Try it yourself"
      </button>
    </div>
  </section>
}

view NextLevel() {
  index = @next_level else return

  <button
    id="next-level"
    class="primary"
    autofocus
    aria-describedby="verdict"
    on.click={open_level(index)}
  >
    "Next: {levels[index].name}"<Icon name={icons.arrow_right}/>
  </button>
}
