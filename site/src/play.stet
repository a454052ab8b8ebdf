// The round that's being played.
import ./rules/day { levels }
import ./rules/light { Light }

pub var level_index = 0
pub var round = levels[0].start()

pub live level = levels[@level_index]
pub live plant = @round.plant
pub live light = Light(@plant)

pub fn open_level(index: Int) {
  @level_index = index
  @round = levels[index].start()
}
