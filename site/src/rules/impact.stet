// Where a ball is and how it's moving, as a mirror sees it. It's for claims alone, so that what a
// blow says of itself can be proved against it.
import ./ball { Ball }
import ./compass { stride }
import ./mirror { Mirror }
import ./vector { Vector }

pub spec fn axis_of(mirror: Mirror) -> Vector {
  Vector { x: F64(stride(mirror.notch).x) / 1000.0, y: F64(stride(mirror.notch).y) / 1000.0 }
}

pub spec fn pivot_of(mirror: Mirror) -> Vector {
  Vector { x: F64(mirror.pivot.x) / 1000.0, y: F64(mirror.pivot.y) / 1000.0 }
}

// How many paces the ball's middle is from the pivot, along the glass.
pub spec fn along(ball: Ball, mirror: Mirror) -> F64 {
  (axis, pivot) = (axis_of(mirror), pivot_of(mirror))
  (ball.position.x - pivot.x) * axis.x + (ball.position.y - pivot.y) * axis.y
}

// The same across the glass. It's 15 or -15 for a ball that lies against it.
pub spec fn across(ball: Ball, mirror: Mirror) -> F64 {
  (axis, pivot) = (axis_of(mirror), pivot_of(mirror))
  axis.x * (ball.position.y - pivot.y) - axis.y * (ball.position.x - pivot.x)
}

// How fast `across` is growing, in paces a second.
pub spec fn crossing(ball: Ball, mirror: Mirror) -> F64 {
  axis_of(mirror).x * ball.velocity.y - axis_of(mirror).y * ball.velocity.x
}

pub spec fn is_small(vector: Vector, limit: F64) -> Bool {
  vector.x.abs() <= limit and vector.y.abs() <= limit
}

// Rounding can only be bounded for numbers of a known size. A full shot leaves at 1000 paces a
// second, and the field is 720 wide.
pub spec fn is_in_play(ball: Ball, mirror: Mirror) -> Bool {
  (x, y) = (ball.velocity.x, ball.velocity.y)
  is_small(ball.position, 1000.0)
    and is_small(pivot_of(mirror), 1000.0)
    and is_small(ball.velocity, 1001.0)
    and x * x + y * y <= 1001.0 * 1001.0
}

// The lever is where the ball is, to the nearest pace, and the force never pulls the glass toward
// the ball. Between the tips, the force is the ball's speed across the glass.
pub spec fn is_true_blow(lever: Int, force: Int, ball: Ball, mirror: Mirror) -> Bool {
  opaque

  (place, side) = (along(ball, mirror), across(ball, mirror))
  (F64(lever) - place.clamp(-50.0, 50.0)).abs() <= 0.501
    and (if side >= 1.0 { force <= 0 })
    and (if side <= -1.0 { force >= 0 })
    and if place.abs() <= 50.0 and side.abs() >= 10.0 {
      (F64(force) - crossing(ball, mirror)).abs() <= 7.0
    }
}

// The ball begins the tick clear of the glass, as it does unless the mirror has just swung into it.
// The tick then takes it to between 25 and 50 paces along.
pub spec fn lands_on_outer_half(ball: Ball, mirror: Mirror) -> Bool {
  is_in_play(ball, mirror)
    and across(ball, mirror).abs() >= 14.3
    and 25.0 <= along(ball.coasted(), mirror).abs() <= 50.0
}

pub spec fn lands_firmly_on_outer_half(ball: Ball, mirror: Mirror) -> Bool {
  opaque

  lands_on_outer_half(ball, mirror) and crossing(ball.coasted(), mirror).abs() >= 300.0
}
