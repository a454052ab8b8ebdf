import ./light { Light }
import ./mirror { Mirror, Notch }
import ./model { is_in_prop, is_solid, paces }
import ./plant { Plant }
import ./round { Round, play_out, tick_beside_model }
import ./vector { Vector }

type LevelIndex = Int where 0 <= it < 9
expect levels.size == 9

fn with_notches(level: Level, notches: [Notch]) -> Plant {
  plant = level.plant()
  Plant {
    ..plant,
    mirrors: List.filled_by(plant.mirrors.size, i => Mirror(plant.mirrors[i].pivot, notches[i])),
  }
}

test "a level starts unsolved, and its chart solves it" {
  level = levels[each(0..9)]
  expect level.start().can_shoot()
  light = Light(with_notches(level, level.posts.map(post => post.charted)))
  expect light.credited.size == level.beam_count() and light.is_complete()
}

test "every mirror matters, and has just one right notch while the others are on theirs" {
  level = levels[each(0..9)]
  for index, post in level.posts {
    var notches = level.posts.map(other => other.charted)
    for notch in 1..=12 {
      notches[index] = notch
      expect Light(with_notches(level, notches)).is_complete() == (notch == post.charted)
    }
  }
}

test "the keeper's record wins each level within par" {
  level = levels[each(0..9)]
  var round = level.start()
  for aim in level.record { play_out(edit round, aim) }
  expect round.is_won() and round.shots <= level.par
}

test "no two sunbeams of a level come in at the same place" {
  entries = levels[each(0..9)].plant().sunbeams.map(entry => Vector.from_point(entry))
  for i, entry in entries {
    expect entries[..i].all(other => (other - entry).length() > 60.0)
  }
}

// A mirror sweeps 53 paces, and the ball is 24 across.
test "a turning mirror has room to push the ball aside" {
  plant = levels[each(0..9)].plant()
  for i, mirror in plant.mirrors {
    pivot = Vector.from_point(mirror.pivot)
    expect plant.mirrors[..i].all(
      other => (Vector.from_point(other.pivot) - pivot).length() > 130.0
    )
    for degrees in 0..360 {
      edge = pivot + Vector.from_degrees(F64(degrees)) * 77.0
      expect not is_solid(plant, edge.x, edge.y)
    }
  }
}

test "on any notches, a beam crosses only open ground, and counts just if it ends at the tower" (
  index: LevelIndex,
  notches: [Notch; 5],
) {
  plant = with_notches(levels[index], notches)
  light = Light(plant)
  for number, beam in light.beams {
    for leg in beam.legs {
      for step in 0..=leg.paces {
        place = leg.from.moved(leg.toward, step)
        expect not is_solid(plant, paces(place.x), paces(place.y))
      }
    }

    last = beam.legs.last() else panic("a beam has no legs")
    expect last.lands_on is not :glass(_, _)
    beyond = last.end().moved(last.toward, 2)
    is_at_tower = is_in_prop(plant.props[0], paces(beyond.x), paces(beyond.y))
    expect light.credited.has(number) == is_at_tower
  }
}

test "any shot stops within four seconds, with the ball on open ground all the way" (
  index: LevelIndex,
  aims: [Aim; 4],
) {
  var round = levels[index].start()
  for aim in aims {
    if not round.shoot(aim) { break }
    for _ in 0..4 * 240 {
      _ = round.tick()
      expect not is_solid(round.plant, round.ball.position.x, round.ball.position.y)
    }

    expect not round.is_moving()
  }
}

test "on every level, shot after shot, each blow is as the plain model measures it" (
  aims: [Aim; 3],
) {
  for level in levels {
    var round = level.start()
    for aim in level.record[..1] + aims[..] {
      _ = round.shoot(aim)
      while round.is_moving() { tick_beside_model(edit round) }
    }
  }
}
