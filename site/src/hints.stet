// The help that a player can ask for.
import ./play
import ./rules/course { Course }
import ./rules/day { levels }
import ./scores

pub var shows_help = false

// The chart is asked for a level at a time, so that it doesn't give the next one away.
var charted: Course? = none

pub live chart = if @charted == play.course { play.chart } else { none }
pub live shows_chart = @chart is not none

pub live is_newcomer =
  play.round.shots == 0 and play.best is none and levels.all(level => scores.best_at(level) is none)

pub fn toggle_chart() {
  @charted = if @shows_chart or play.chart is none { none } else { play.course }
}

pub fn set_help(is_shown: Bool) { @shows_help = is_shown }
