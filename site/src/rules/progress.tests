import ./course { course_of }
import ./game { Shooter, settle }
import ./layout { first_light }

expect [2, 3, 4, 6, 7, 50].map(shots => stars(shots, 3)) == [3, 3, 2, 2, 1, 1]

test "only a better round replaces a level's best" {
  var progress = Progress {}
  for shots in [5, 3, 4] { progress.record("Siesta", shots) }
  progress.record("High Noon", 9)
  expect progress.best.get("Siesta") == 3 and progress.best.get("High Noon") == 9
}

test "a game is recorded once it's won and still, and only if it's the player's" {
  shooter = each(Shooter.player, Shooter.keeper)
  var progress = Progress(), game = Game(:level(1), shooter: shooter)
  for aim in levels[1].record {
    expect game.shoot(shooter, aim)
    while game.round.is_moving() {
      progress.record_win(game)
      expect progress.best.is_empty()
      _ = game.tick()
    }
  }

  progress.record_win(game)
  expect json.encode(progress)
    == if shooter == :player { `{"best":{"Two to Turn":2}}` } else { `{"best":{}}` }
}

test "whichever levels are won, Next is the nearest that isn't, and only all nine save the day" {
  for won in 0..512 {
    is_won = List.filled_by(9, index => (won >> index) % 2 == 1)

    // A score for a level that the day doesn't have counts for nothing.
    var progress = Progress {}
    progress.record("Midnight", 1)
    for index, level in levels {
      if is_won[index] { progress.record(level.name, 30) }
    }

    expect progress.is_day_saved() == (won == 511)
    for index in 0..9 {
      unwon = List.filled_by(9, step => (index + step + 1) % 9).filter(other => not is_won[other])
      following: Int? = if index < 8 { index + 1 } else { none }
      expect progress.level_after(index) == if won == 511 { following } else { unwon.first() }
    }
  }
}

test "a win on a field isn't recorded, even if that's laid out as a level is" {
  var progress = Progress(), game = Game(course_of(first_light(), id: :own("First Light")))
  expect game.shoot(:player, levels[0].record[0])
  settle(edit game)
  progress.record_win(game)
  expect game.is_players_win() and progress.best.is_empty()
}
