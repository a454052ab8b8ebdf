// The best score on each of the day's levels, which the browser keeps, and the stars that it earns.
import storage
import ./rules/course { LevelIndex }
import ./rules/day { levels }
import ./rules/game { Game }
import ./rules/level { Level }
import ./rules/progress { Progress, Shots, stars }

live progress = storage.slot("progress", Progress())

pub live total_stars = levels.sum(level => stars_at(level))
pub live first_unfinished = levels.find_where(level => best_at(level) is none)
pub live is_day_saved = @progress.value.is_day_saved()

pub fn level_after(index: LevelIndex) -> LevelIndex? { @progress.value.level_after(index) }

pub fn best_at(level: Level) -> Shots? { @progress.value.best.get(level.name) }

pub fn stars_at(level: Level) -> Int { best_at(level).map(shots => stars(shots, level.par)) else 0 }

pub fn record_win(game: Game) { @progress.change(it => it.record_win(game)) }
