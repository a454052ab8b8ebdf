import ./day { levels }

test "the forecast has the notch that the first blow leads to" {
  forecast = Forecast(levels[0].start(), Aim { bearing: 20, power: 55 })
  expect forecast.plant.mirrors[0].notch == 9 and forecast.bumps.size == 1
  expect forecast.trail.size == 3 and not forecast.comes_to_rest
}

test "a shot that meets no mirror is followed to its third cushion, or until it stops" {
  hard = Forecast(Round(levels[0].plant(), Vector { x: 660.0, y: 660.0 }), Aim {
    bearing: 264,
    power: 100,
  })

  expect hard.bumps.size == 3 and not hard.comes_to_rest
  soft = Forecast(levels[0].start(), Aim { bearing: 180, power: 10 })
  expect soft.bumps.is_empty() and soft.comes_to_rest and soft.trail[1].x.is_near(270.0, 1.0)
}

test "the real shot begins just as its forecast does" (aim: Aim) {
  var round = levels[each(1, 4, 8)].start(), bumps = List<Bump>()
  forecast = Forecast(round, aim)
  expect round.shoot(aim)
  while round.is_moving() and bumps.size < forecast.bumps.size {
    if round.tick() is some(bump) { bumps.push(bump) }
  }

  expect bumps == forecast.bumps
  expect round.plant.mirrors.map(it => it.final_notch())
    == forecast.plant.mirrors.map(it => it.notch)
}
