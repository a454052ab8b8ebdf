// What a player is shown while aiming. It's the start of the real shot, played ahead of time, and
// it stops soon after the first mirror so that the rebound is left to their judgment.
import ./aim { Aim }
import ./ball { Bump }
import ./mirror { Mirror }
import ./plant { Plant }
import ./round { Round, has_same_layout }
import ./vector { Vector }

const most_banks = 2
const ticks_after_mirror = 50

// `trail` has the ball's start, each place where it bounces, and where the forecast ends.
// `plant` has each mirror on the notch that these bumps would leave it on.
pub data Forecast { trail: List<Vector>, bumps: List<Bump>, plant: Plant, comes_to_rest: Bool }

// Some ticks of play: the round before each one and after the last, and what the ball hit in each.
spec data Replay { rounds: List<Round>, hits: List<Bump?> }

spec fn is_start_of_shot(replay: Replay, start: Round, aim: Aim) -> Bool {
  opaque

  replay.rounds.size == replay.hits.size + 1
    and identical(replay.rounds[0], start.after_shot(aim))
    and every i, hit in replay.hits {
      identical(replay.rounds[i].after_tick(), (replay.rounds[i + 1], hit))
    }
}

spec fn tells_of(forecast: Forecast, replay: Replay) -> Bool {
  opaque

  end = replay.rounds.last() else return false
  identical(forecast.bumps, replay.hits.filter_map(hit => hit))
    and identical(forecast.trail.last(), some(end.ball.position))
    and forecast.comes_to_rest == not end.is_moving()
    and forecast.plant.mirrors.size == end.plant.mirrors.size
    and every i, mirror in end.plant.mirrors {
      forecast.plant.mirrors[i].notch == mirror.final_notch()
    }
}

pub fn Forecast.new(start: Round, aim: Aim) -> Forecast {
  claim any replay: Replay {
    is_start_of_shot(replay, start, aim) and tells_of(result, replay)
  }

  claim has_same_layout(result.plant, start.plant)

  var round = start, trail: List<Vector> = [start.ball.position], bumps = List<Bump>()
  _ = round.shoot(aim)

  spec var replay = Replay { rounds: [round], hits: [] }
  var ticks_left = ticks_after_mirror
  while round.is_moving() and ticks_left > 0 {
    invariant is_start_of_shot(replay, start, aim) and identical(replay.rounds.last(), some(round))
    invariant identical(bumps, replay.hits.filter_map(hit => hit))
    invariant has_same_layout(round.plant, start.plant)

    hit = round.tick()
    spec replay = Replay { rounds: replay.rounds + [round], hits: replay.hits + [hit] }
    if hit is some(bump) {
      trail.push(round.ball.position)
      bumps.push(bump)
    }

    has_met_mirror = bumps.any(bump => bump.target is :mirror(_, _))
    if has_met_mirror { ticks_left -= 1 } else if bumps.size > most_banks { break }
  }

  trail.push(round.ball.position)
  mirrors = round.plant.mirrors.map(mirror => Mirror(mirror.pivot, mirror.final_notch()))
  forecast = Forecast {
    trail,
    bumps,
    plant: Plant { ..round.plant, mirrors },
    comes_to_rest: not round.is_moving(),
  }

  proof is_witness(replay, forecast, start, aim)
  forecast
}

proof fn is_witness(witness: Replay, forecast: Forecast, start: Round, aim: Aim) {
  require is_start_of_shot(witness, start, aim), tells_of(forecast, witness)
  claim any replay: Replay {
    is_start_of_shot(replay, start, aim) and tells_of(forecast, replay)
  }
}
