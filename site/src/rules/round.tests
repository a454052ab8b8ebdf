import ./aim { Power }
import ./compass { at }
import ./mirror { Notch }
import ./plant { tower }

// The beam reaches the tower from notch 9. The ball starts 100 paces below the mirror.
fn yard(notch: Notch, ball_x: F64) -> Round {
  plant = Plant {
    sun: 12,
    sunbeams: [at(200, 1)],
    mirrors: [Mirror(at(200, 300), notch)],
    props: [tower(600, 300)],
  }

  Round(plant, Vector { x: ball_x, y: 400.0 })
}

pub fn play_out(edit round: Round, aim: Aim) {
  expect round.shoot(aim)
  while round.is_moving() { _ = round.tick() }
}

fn notch_after_shot(ball_x: F64, power: Power) -> Notch {
  var round = yard(6, ball_x)
  play_out(edit round, Aim { bearing: 0, power })
  round.plant.mirrors[0].notch
}

test "how far a mirror turns depends on where it's hit, and how hard" {
  expect notch_after_shot(160.0, 30) == 7
  expect notch_after_shot(160.0, 45) == 8
  expect notch_after_shot(180.0, 45) == 7
  expect notch_after_shot(240.0, 45) == 4
}

test "no shot at the pivot turns the mirror" (power: Power) {
  expect notch_after_shot(200.0, power) == 6
}

test "the round is won only once everything has stopped, and then takes no more shots" {
  var round = yard(6, 160.0)
  expect round.shoot(Aim { bearing: 0, power: 60 })
  while round.plant.mirrors[0].notch != 9 { _ = round.tick() }
  expect Light(round.plant).is_complete() and not round.is_won()
  expect not round.shoot(Aim { bearing: 0, power: 60 })

  while round.is_moving() { _ = round.tick() }
  expect round.is_won() and round.shots == 1
  expect not round.shoot(Aim { bearing: 0, power: 60 })
}

test "a beam that sweeps across the tower and off again wins nothing" {
  var round = yard(6, 160.0), was_lit = false
  expect round.shoot(Aim { bearing: 0, power: 75 })
  while round.is_moving() {
    _ = round.tick()
    was_lit = was_lit or Light(round.plant).is_complete()
  }

  expect was_lit and round.plant.mirrors[0].notch == 10 and not round.is_won()
}
