import ./course { LevelIndex }
import ./day { levels }
import ./level { Level }

// Lets the shot run until everything is still.
pub fn settle(edit game: Game) {
  while game.round.is_moving() { _ = game.tick() }
}

type Step = shoot(Shooter, Aim) | wait(ticks: u8) | settle | take_back
type Steps = List<Step> where it.size <= 12

// The model keeps only the shots that stand, and plays them again from the tee.
fn replayed(level: Level, aims: [Aim], last_ticks: Int) -> (Round, List<Bump>) {
  var round = level.start(), bumps = List<Bump>()
  for count, aim in aims {
    expect round.shoot(aim)
    bumps.clear()
    for _ in 0..if count == aims.size - 1 { last_ticks } else { 4 * 240 } {
      if round.is_moving() and round.tick() is some(bump) { bumps.push(bump) }
    }
  }

  (round, bumps)
}

fn wait(edit game: Game, ticks: Int) {
  for _ in 0..ticks {
    if game.round.is_moving() { _ = game.tick() }
  }
}

test "after any shots and Undos, the round is as if only the shots that stand had been played" (
  index: LevelIndex,
  steps: Steps,
) {
  var game = Game(:level(index)), aims = List<Aim>(), ticks = 0
  for step in steps {
    match step {
      :shoot(shooter, aim) => if game.shoot(shooter, aim) {
        aims.push(aim)
        ticks = 0
      }
      :wait(more) => {
        wait(edit game, more)
        ticks += more
      }
      :settle => {
        wait(edit game, 4 * 240)
        ticks += 4 * 240
      }
      :take_back => {
        game.take_back()
        _ = aims.pop()
        ticks = 4 * 240
        expect game.shot is none
      }
    }

    (round, bumps) = replayed(levels[index], aims, ticks)
    expect game.round == round and game.aims == aims
    if game.shot is some(shot) { expect shot.bumps == bumps }
  }
}

test "Undo goes all the way back to the tee, after more than a thousand shots" {
  var game = Game(:level(0))
  for count in 0..1002 {
    expect game.shoot(:player, Aim { bearing: 180 + 360 * (count % 2), power: 5 })
    wait(edit game, 240)
  }

  for _ in 0..1002 { game.take_back() }
  expect game.round == levels[0].start()
}

test "a record wins for whoever plays it, but only the player's win is the player's" {
  (index, shooter) = (each(0..9), each(Shooter.player, Shooter.keeper))
  var game = Game(:level(index), shooter: shooter)
  for aim in levels[index].record {
    expect not game.is_players_win() and game.shoot(shooter, aim)
    wait(edit game, 4 * 240)
  }

  expect game.round.is_won() and game.is_players_win() == (shooter == :player)
}
