// What a player is shown while aiming. It's the start of the real shot, played ahead of time, and
// it stops soon after the first mirror so that the rebound is left to their judgment.
import ./aim { Aim }
import ./ball { Bump }
import ./mirror { Mirror }
import ./plant { Plant }
import ./round { Round }
import ./vector { Vector }

const most_banks = 2
const ticks_after_mirror = 50

// `trail` has the ball's start, each place where it bounces, and where the forecast ends.
// `plant` has each mirror on the notch that these bumps would leave it on.
pub data Forecast { trail: List<Vector>, bumps: List<Bump>, plant: Plant, comes_to_rest: Bool }

pub fn Forecast.new(start: Round, aim: Aim) -> Forecast {
  var round = start, trail: List<Vector> = [start.ball.position], bumps = List<Bump>()
  _ = round.shoot(aim)

  var ticks_left = ticks_after_mirror
  while round.is_moving() and ticks_left > 0 {
    if round.tick() is some(bump) {
      trail.push(round.ball.position)
      bumps.push(bump)
    }

    has_met_mirror = bumps.any(bump => bump.target is :mirror(_, _))
    if has_met_mirror { ticks_left -= 1 } else if bumps.size > most_banks { break }
  }

  trail.push(round.ball.position)
  mirrors = round.plant.mirrors.map(mirror => Mirror(mirror.pivot, mirror.final_notch()))
  Forecast {
    trail,
    bumps,
    plant: Plant { ..round.plant, mirrors },
    comes_to_rest: not round.is_moving(),
  }
}
