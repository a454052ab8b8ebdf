import ./aim { Power }
import ./compass { at }
import ./mirror { Blow, Notch }
import ./model {
  along_and_out, distance_from_glass, has_passed_through, is_against_brass, lever_and_force,
}
import ./plant { tower }

// The beam reaches the tower from notch 9. The ball starts 100 paces below the mirror.
fn yard(notch: Notch, ball_x: F64) -> Round {
  plant = Plant {
    sun: 12,
    sunbeams: [at(200, 1)],
    mirrors: [Mirror(at(200, 300), notch)],
    props: [tower(600, 300)],
  }

  Round(plant, Vector { x: ball_x, y: 400.0 })
}

fn settle_round(edit round: Round) {
  while round.is_moving() { _ = round.tick() }
}

pub fn play_out(edit round: Round, aim: Aim) {
  expect round.shoot(aim)
  settle_round(edit round)
}

fn notch_after_shot(ball_x: F64, power: Power) -> Notch {
  var round = yard(6, ball_x)
  play_out(edit round, Aim { bearing: 0, power })
  round.plant.mirrors[0].notch
}

test "how far a mirror turns depends on where it's hit, and how hard" {
  expect notch_after_shot(160.0, 30) == 7
  expect notch_after_shot(160.0, 45) == 8
  expect notch_after_shot(180.0, 45) == 7
  expect notch_after_shot(240.0, 45) == 4
}

test "no shot at the pivot turns the mirror" (power: Power) {
  expect notch_after_shot(200.0, power) == 6
}

type Clicks = Int where -4 <= it <= 4
type TicksSinceClick = Int where 0 <= it < ticks_per_click

const pivot = Vector { x: 360.0, y: 360.0 }

// The middle of a shot, on a field that has just one mirror.
fn in_flight(ball: Ball, notch: Notch, owed: Clicks, ticks: TicksSinceClick) -> Round {
  var mirror = Mirror(at(360, 360), notch)
  mirror.strike(Blow.on_glass(50, i16(130 * owed)))
  expect mirror.owed == owed
  Round { plant: Plant { sun: 12, sunbeams: [], mirrors: [mirror], props: [] }, ball, ticks }
}

test "from any side, a mirror holds if the ball is against its brass, and gives on an outer half" (
  notch: Notch,
  owed: Clicks,
  ticks: TicksSinceClick,
  aim: Aim,
) {
  sideways = Vector.from_degrees(aim.degrees() + 90.0)
  for offset in -60..=60 {
    position = pivot - aim.direction() * 66.0 + sideways * F64(offset)
    var round = in_flight(Ball { position, velocity: aim.velocity() }, notch, owed, ticks)
    while round.ball.is_rolling() and (round.ball.position - pivot).length() < 90.0 {
      (from, bound_for) = (round.ball.position, round.plant.mirrors[0].final_notch())
      bump = round.tick() else continue
      :mirror(_, blow) = bump.target else panic("there's only a mirror to hit")
      (mirror, to) = (round.plant.mirrors[0], round.ball.position)

      is_on_brass = is_against_brass(mirror, from.x, from.y) or is_against_brass(mirror, to.x, to.y)
      expect blow.is_on_pivot() == is_on_brass
      if is_on_brass { expect mirror.final_notch() == bound_for }

      (along, _) = along_and_out(mirror, to.x, to.y)
      if 25.0 <= along.abs() <= 50.0 and bump.speed >= 300.0 {
        expect mirror.final_notch() != bound_for
      }
    }
  }
}

// Moves the round on by a tick, and checks what happens at each mirror against the plain model.
pub fn tick_beside_model(edit round: Round) {
  (before, mirrors_before) = (round.ball, copy round.plant.mirrors)
  coasted = before.coasted()
  bump = round.tick()

  // The claims about blows are for a ball that's no faster than a full shot.
  expect round.ball.velocity.length() <= before.velocity.length() <= 1000.001

  for index, mirror in round.plant.mirrors {
    expect distance_from_glass(mirror, round.ball) > 14.9
    expect not has_passed_through(mirrors_before[index], before, mirror, round.ball)
    (lever, force) = lever_and_force(mirror, coasted)
    (_, out) = along_and_out(mirror, coasted.position.x, coasted.position.y)

    // The rules round their sines, which bends a push by more the deeper the ball has sunk.
    slack = 1.0 + 25.0 / distance_from_glass(mirror, coasted)
    if bump?.target is some(:mirror(struck, blow)) and struck == index {
      expect distance_from_glass(mirror, coasted) < 15.1
      expect blow.is_on_pivot() == [before, round.ball].any(
        ball => is_against_brass(mirror, ball.position.x, ball.position.y)
      )
      if blow is :on_glass(its_lever, its_force) {
        expect F64(its_lever).is_near(lever, 0.55) and F64(its_force).is_near(force, slack)
      }
    } else if distance_from_glass(mirror, coasted) < 14.9 {
      // The mirror has swung into a ball that was already leaving.
      expect if out > 0.0 { force > -slack } else { force < slack }
    }
  }
}

fn throw_across_mirror(notch: Notch, owed: Clicks, ticks: TicksSinceClick, aim: Aim) {
  sideways = Vector.from_degrees(aim.degrees() + 90.0)
  for offset in -66..=66 by 3 {
    position = pivot - aim.direction() * 66.0 + sideways * F64(offset)
    var round = in_flight(Ball { position, velocity: aim.velocity() }, notch, owed, ticks)
    while round.ball.is_rolling() and (round.ball.position - pivot).length() < 100.0 {
      tick_beside_model(edit round)
    }
  }
}

test "on any notch, from any side and at the tips, a blow is as the plain model measures it" (
  notch: Notch,
  owed: Clicks,
  ticks: TicksSinceClick,
  aim: Aim,
) {
  throw_across_mirror(notch, owed, ticks, aim)
}

// The mirror is level, and its right arm is about to swing down at the ball.
test "a mirror doesn't swing through a ball that's coming to meet it, and still comes to rest" {
  position = pivot + Vector { x: F64(each(40..=50)), y: 15.1 }
  ball = Ball { position, velocity: Vector { y: -each(600.0, 800.0, 1000.0) } }
  var round = in_flight(ball, 6, 2, ticks_per_click - 1)
  for _ in 0..4 * 240 { tick_beside_model(edit round) }
  expect not round.is_moving()
}

// A generated input found that this left the ball sunk in the glass.
test "a mirror that clicks as the ball reaches its middle line doesn't swallow the ball" {
  throw_across_mirror(3, 1, 5, Aim { bearing: 210, power: 100 })
}

// The mirror is level, and clicks on the next tick. The ball is 23 paces from its pivot.
test "a mirror that swings into a ball that's against its brass holds, though it shoves it clear" {
  ball = Ball { position: pivot + Vector { x: 17.0, y: 15.5 }, velocity: Vector { y: -600.0 } }
  var round = in_flight(ball, 6, 2, ticks_per_click - 1)
  expect round.tick()?.target is some(:mirror(0, blow)) and blow.is_on_pivot()
  expect (round.ball.position - pivot).length() > 24.0
  settle_round(edit round)
  expect round.plant.mirrors[0].notch == 8
}

test "the round is won only once everything has stopped, and then takes no more shots" {
  var round = yard(6, 160.0)
  expect round.shoot(Aim { bearing: 0, power: 60 })
  while round.plant.mirrors[0].notch != 9 { _ = round.tick() }
  expect Light(round.plant).is_complete() and not round.is_won()
  expect not round.shoot(Aim { bearing: 0, power: 60 })

  settle_round(edit round)
  expect round.is_won() and round.shots == 1
  expect not round.shoot(Aim { bearing: 0, power: 60 })
}

test "a beam that sweeps across the tower and off again wins nothing" {
  var round = yard(6, 160.0), was_lit = false
  expect round.shoot(Aim { bearing: 0, power: 75 })
  while round.is_moving() {
    _ = round.tick()
    was_lit = was_lit or Light(round.plant).is_complete()
  }

  expect was_lit and round.plant.mirrors[0].notch == 10 and not round.is_won()
}
