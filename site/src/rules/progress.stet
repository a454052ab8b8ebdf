// A player's best round at each level, and the stars that it earns.
import json { Json }
import ./course { LevelIndex }
import ./day { levels }
import ./game { Game }

pub type Shots = Int where it >= 1

// Levels are known by name, so that what's saved still fits if they're reordered. Other
// files can only change this by handing over a game.
pub type Progress { pub readonly best: Map<Text, Shots> = Map() }
pub Progress is Json

pub fn Progress.new() -> Progress { Progress {} }

pub fn Progress.record_win(edit self, game: Game) {
  claim if game.course is :level(index)
      and game.shooter == :player
      and game.round.is_won()
      and game.round.shots > 0 {
    level = levels[index].name
    @best.get(level) == min(game.round.shots, (old @best).get(level) else game.round.shots)
      and every name: Text { name == level or @best.get(name) == (old @best).get(name) }
  } else {
    identical(self, old self)
  }

  :level(index) = game.course else return
  if game.is_players_win() and Shots.of(game.round.shots) is some(shots) {
    @record(levels[index].name, shots)
  }
}

fn Progress.record(edit self, level: Str, shots: Shots) {
  claim @best.get(level) == min(shots, (old @best).get(level) else shots)

  // A win never costs a player anything that they had.
  claim every name, before in old @best {
    @best.get(name) is some(after) and (after == before or (name == level and after < before))
  }

  @best[level] = min(shots, @best.get(level) else shots)
}

pub fn Progress.is_day_saved(self) -> Bool {
  claim result == every level in levels { @best.has(level.name) }

  levels.all(level => @best.has(level.name))
}

// How many levels on `to` is, going round from the last to the first. A level is a whole day on
// from itself.
spec fn levels_on(from: Int, to: Int) -> Int {
  if to > from { to - from } else { to + levels.size - from }
}

// The level that Next offers.
pub fn Progress.level_after(self, index: LevelIndex) -> LevelIndex? {
  claim if @is_day_saved() {
    if result is some(next) { next == index + 1 } else { index == levels.size - 1 }
  } else {
    result is some(next) and not @best.has(levels[next].name) and every other, level in levels {
      if levels_on(index, other) < levels_on(index, next) { @best.has(level.name) }
    }
  }

  for later in index + 1..levels.size {
    if not @best.has(levels[later].name) { return later }
  }

  for earlier in 0..=index {
    if not @best.has(levels[earlier].name) { return earlier }
  }

  LevelIndex.of(index + 1)
}

pub fn stars(shots: Int, par: Int) -> Int {
  if shots <= par { 3 } else if shots <= 2 * par { 2 } else { 1 }
}
