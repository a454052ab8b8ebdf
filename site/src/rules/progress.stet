// A player's best round at each level, and the stars that it earns.
import json { Json }

pub type Shots = Int where it >= 1

// Levels are known by name, so that what's saved still fits if they're reordered.
pub data Progress { best: Map<Text, Shots> = Map() }
pub Progress is Json

pub fn Progress.record(edit self, level: Str, shots: Shots) {
  claim @best.get(level) == min(shots, (old @best).get(level) else shots)

  // A win never costs a player anything that they had.
  claim every name, before in old @best {
    @best.get(name) is some(after) and (after == before or (name == level and after < before))
  }

  @best[level] = min(shots, @best.get(level) else shots)
}

pub fn stars(shots: Int, par: Int) -> Int {
  if shots <= par { 3 } else if shots <= 2 * par { 2 } else { 1 }
}
