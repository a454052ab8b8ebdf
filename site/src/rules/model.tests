// A slow, plain account of the field, in floating point, for tests to compare the rules with. It
// knows each thing by its solid shape, and shares no geometry with the rules.
import ./ball { Ball }
import ./mirror { Mirror }
import ./plant { Plant, Prop }

// Whether a place, in paces, is inside a prop or a mirror, or beyond the fence.
pub fn is_solid(plant: Plant, x: F64, y: F64) -> Bool {
  is_outside = x < 0.0 or y < 0.0 or x > 720.0 or y > 720.0
  is_outside
    or plant.props.any(prop => is_in_prop(prop, x, y))
    or plant.mirrors.any(mirror => is_in_mirror(mirror, x, y))
}

pub fn is_in_prop(prop: Prop, x: F64, y: F64) -> Bool {
  across = F64(prop.width) / 2.0 - (x - paces(prop.center.x)).abs()
  down = F64(prop.height) / 2.0 - (y - paces(prop.center.y)).abs()
  across > 0.0 and down > 0.0 and across + down > F64(prop.bevel)
}

// How far a place is from a mirror's pivot, along the glass and out from it.
pub fn along_and_out(mirror: Mirror, x: F64, y: F64) -> (F64, F64) {
  angle = (15.0 * F64(mirror.notch)).to_radians()
  (across, down) = (x - paces(mirror.pivot.x), y - paces(mirror.pivot.y))
  (across * angle.sin() - down * angle.cos(), across * angle.cos() + down * angle.sin())
}

// The mirror is a hair smaller here, since the rules round their sines.
fn is_in_mirror(mirror: Mirror, x: F64, y: F64) -> Bool {
  (along, out) = along_and_out(mirror, x, y)
  along.abs() < 49.95 and out.abs() < 2.95
}

// Whether a ball that's drawn here meets the brass. Their drawn radii are 12.5 and 10.75.
pub fn is_against_brass(mirror: Mirror, x: F64, y: F64) -> Bool {
  (x - paces(mirror.pivot.x)).hypot(y - paces(mirror.pivot.y)) <= 12.5 + 10.75
}

// How far a ball's middle is from a mirror's middle line. It's 15 when they touch.
pub fn distance_from_glass(mirror: Mirror, ball: Ball) -> F64 {
  (along, out) = along_and_out(mirror, ball.position.x, ball.position.y)
  (along - along.clamp(-50.0, 50.0)).hypot(out)
}

// Whether the ball has gone from one face of a mirror to the other, without going round a tip.
pub fn has_passed_through(was: Mirror, ball_was: Ball, mirror: Mirror, ball: Ball) -> Bool {
  (along_was, out_was) = along_and_out(was, ball_was.position.x, ball_was.position.y)
  (along, out) = along_and_out(mirror, ball.position.x, ball.position.y)

  // The faces swap names between notches 12 and 1.
  is_renamed = (mirror.notch - was.notch).abs() > 1
  along_was.abs() < 50.0 and along.abs() < 50.0 and (out_was * out < 0.0) != is_renamed
}

// Where along a mirror the ball is, and how much of its push is across the glass. Beyond a tip,
// the push is at a slant.
pub fn lever_and_force(mirror: Mirror, ball: Ball) -> (F64, F64) {
  (x, y) = (ball.position.x, ball.position.y)
  (along, out) = along_and_out(mirror, x, y)
  (later_along, later_out) = along_and_out(mirror, x + ball.velocity.x, y + ball.velocity.y)
  lever = along.clamp(-50.0, 50.0)
  slant = out.atan2(along - lever)
  push = (later_along - along) * slant.cos() + (later_out - out) * slant.sin()
  (lever, push * slant.sin())
}

pub fn paces(thousandths: Int) -> F64 { F64(thousandths) / 1000.0 }
