import ./compass { at }
import ./mirror { Notch }
import ./plant { shed }

// A level mirror in the middle of the field, and a shed in the bottom right.
fn yard(notch: Notch = 6) -> Plant {
  Plant { sun: 12, sunbeams: [], mirrors: [Mirror(at(360, 360), notch)], props: [shed(600, 600)] }
}

fn thrown(from: Vector, degrees: F64, speed: F64) -> Ball {
  Ball { position: from, velocity: Vector.from_degrees(degrees) * speed }
}

fn first_bump(edit ball: Ball, plant: Plant) -> Bump? {
  while ball.is_rolling() {
    if ball.roll(plant) is some(bump) { return bump }
  }

  none
}

fn blow_from(x: F64, y: F64, degrees: F64) -> Blow {
  var ball = thrown(Vector { x, y }, degrees, 500.0)
  bump = first_bump(edit ball, yard()) else panic("the ball hit nothing")
  :mirror(_, blow) = bump.target else panic("the ball missed the mirror")
  blow
}

fn force_from(x: F64, y: F64, degrees: F64) -> i16 {
  :on_glass(_, force) = blow_from(x, y, degrees) else panic("the ball hit the pivot")
  force
}

test "each arm of a mirror swings away from the ball, on either side" {
  expect blow_from(320.0, 400.0, 0.0).clicks() == 2
  expect blow_from(400.0, 400.0, 0.0).clicks() == -2
  expect blow_from(320.0, 320.0, 180.0).clicks() == -2
  expect blow_from(400.0, 320.0, 180.0).clicks() == 2
}

test "a glancing blow has less force than a square one, and one on the tip has none" {
  expect force_from(400.0, 400.0, 0.0).abs() is 475..=485
  expect force_from(350.0, 400.0, 60.0).abs() is 225..=235
  expect force_from(260.0, 360.0, 90.0) == 0
}

test "a ball that lands on the hub is on the pivot, from any direction" (notch: Notch) {
  degrees = each(-60, -25, 0, 40, 150, 180, 235)
  across = 15.0 * F64(notch) + 90.0
  side = Vector.from_degrees(if degrees < 90 { across } else { across + 180.0 })
  approach = across + F64(degrees)
  start = Vector { x: 360.0, y: 360.0 } + side * 15.0 + Vector.from_degrees(approach) * 100.0
  var ball = thrown(start, approach + 180.0, 1000.0)
  expect first_bump(edit ball, yard(notch))?.target is some(:mirror(0, blow)) and blow.is_on_pivot()
}

test "the fence sends the ball back at a slant, a little slower" {
  var ball = thrown(Vector { x: 20.0, y: 200.0 }, 315.0, 500.0)
  expect first_bump(edit ball, yard())?.target == some(Target.fence)
  expect ball.position.x == 12.0 and ball.velocity.y < 0.0
  expect (ball.velocity.x / ball.velocity.y).is_near(-0.82, 0.001)
}

test "a shed is a cushion too" {
  var ball = thrown(Vector { x: 400.0, y: 600.0 }, 90.0, 500.0)
  expect first_bump(edit ball, yard())?.target == some(Target.prop(:shed))
  expect ball.position.x.is_near(540.0, 0.001) and ball.velocity.x < 0.0
}

test "a soft shot rolls to a stop" {
  var ball = thrown(Vector { x: 100.0, y: 100.0 }, 90.0, 100.0)
  expect first_bump(edit ball, yard()) is none
  expect ball.position.x.is_near(130.0, 1.0)
}
