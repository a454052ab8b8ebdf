import ./game { Shooter }

expect [2, 3, 4, 6, 7, 50].map(shots => stars(shots, 3)) == [3, 3, 2, 2, 1, 1]

test "only a better round replaces a level's best" {
  var progress = Progress {}
  for shots in [5, 3, 4] { progress.record("Siesta", shots) }
  progress.record("High Noon", 9)
  expect progress.best.get("Siesta") == 3 and progress.best.get("High Noon") == 9
}

test "a game is recorded once it's won and still, and only if it's the player's" {
  shooter = each(Shooter.player, Shooter.keeper)
  var progress = Progress(), game = Game(1, shooter: shooter)
  for aim in game.level().record {
    expect game.shoot(shooter, aim)
    while game.round.is_moving() {
      progress.record_win(game)
      expect progress.best.is_empty()
      _ = game.tick()
    }
  }

  progress.record_win(game)
  expect json.encode(progress)
    == if shooter == :player { `{"best":{"Two to Turn":2}}` } else { `{"best":{}}` }
}
