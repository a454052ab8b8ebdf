import ./day { levels }
import ./game { Game }

test "the forecast has the notch that the first blow leads to" {
  forecast = Forecast(levels[0].start(), Aim { bearing: 20, power: 55 })
  expect forecast.plant.mirrors[0].notch == 9 and forecast.bumps.size == 1
  expect forecast.trail.size == 3 and not forecast.comes_to_rest
}

test "a shot that meets no mirror is followed to its third cushion, or until it stops" {
  hard = Forecast(Round(levels[0].plant(), Vector { x: 660.0, y: 660.0 }), Aim {
    bearing: 264,
    power: 100,
  })

  expect hard.bumps.size == 3 and not hard.comes_to_rest
  soft = Forecast(levels[0].start(), Aim { bearing: 180, power: 10 })
  expect soft.bumps.is_empty() and soft.comes_to_rest and soft.trail[1].x.is_near(270.0, 1.0)
}

test "the real shot begins just as its forecast does" (aim: Aim) {
  var round = levels[each(1, 4, 8)].start(), bumps = List<Bump>()
  forecast = Forecast(round, aim)
  expect round.shoot(aim)
  while round.is_moving() and bumps.size < forecast.bumps.size {
    if round.tick() is some(bump) { bumps.push(bump) }
  }

  expect bumps == forecast.bumps
  expect round.plant.mirrors.map(it => it.final_notch())
    == forecast.plant.mirrors.map(it => it.notch)
}

// One tick of a real shot.
data Frame { round: Round, bump: Bump? }

fn film(edit game: Game, aim: Aim) -> List<Frame> {
  var frames = List<Frame>()
  expect game.shoot(:player, aim)
  while game.round.is_moving() {
    bump = game.tick()
    frames.push(Frame { round: game.round, bump })
  }

  frames
}

// README.md: until just after the first mirror, or to the third bounce if the ball meets none.
fn ticks_foreseen(frames: [Frame]) -> Int {
  bounces = List.filled_by(frames.size, i => i).filter(i => frames[i].bump is not none)
  if bounces[..min(3, bounces.size)].first_where(i => frames[i].bump?.target is some(:mirror(_, _)))
      is some(first) {
    return min(first + 50, frames.size)
  }

  bounces.get(2).map(third => third + 1) else frames.size
}

// Takes the shot, and expects all that its forecast said.
fn shoot_as_forecast(edit game: Game, aim: Aim) {
  (forecast, lie) = (Forecast(game.round, aim), game.round.ball.position)
  frames = film(edit game, aim)
  seen = frames[..ticks_foreseen(frames)]
  end = seen[seen.size - 1].round
  bounces = seen.filter(frame => frame.bump is not none).map(frame => frame.round.ball.position)

  expect forecast.trail == [lie] + bounces + [end.ball.position]
  expect forecast.bumps == seen.filter_map(frame => frame.bump)
  expect forecast.comes_to_rest == (seen.size == frames.size)
  expect forecast.plant.mirrors
    == end.plant.mirrors.map(mirror => Mirror(mirror.pivot, mirror.final_notch()))

  // If the ball strikes no mirror later, the field ends just as it was shown.
  if frames[seen.size..].all(frame => frame.bump?.target is not some(:mirror(_, _))) {
    expect forecast.plant == game.round.plant
  }
}

test "on every level, and from wherever the ball has stopped, a shot goes as it was forecast" (
  aims: [Aim; 4],
) {
  for index in 0..levels.size {
    var game = Game(:level(index))
    for aim in aims {
      if game.round.can_shoot() { shoot_as_forecast(edit game, aim) }
    }
  }
}

test "each shot of the keeper's goes as it was forecast, and so does any other from the same lie" {
  index = each(0..9)
  var game = Game(:level(index))
  for aim in levels[index].record {
    for bearing in 0..720 by 30 {
      shoot_as_forecast(edit game, Aim { bearing, power: aim.power })
      game.take_back()
    }

    shoot_as_forecast(edit game, aim)
  }
}
