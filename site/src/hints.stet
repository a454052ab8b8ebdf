// The help that a player can ask for.
import ./play
import ./rules/day { levels }
import ./saved

pub var shows_help = false

// The chart is asked for a level at a time, so that it doesn't give the next one away.
var charted_level: Int? = none

pub live shows_chart = @charted_level == play.level_index
pub live is_newcomer = play.round.shots == 0 and levels.all(level => saved.best_at(level) is none)

pub fn toggle_chart() {
  @charted_level = if @shows_chart { none } else { play.level_index }
}

pub fn set_help(is_shown: Bool) { @shows_help = is_shown }
