// A slow, plain account of the field, in floating point, for tests to compare the rules with. It
// knows each thing by its solid shape, and shares no geometry with the rules.
import ./ball { Ball }
import ./layout { Layout, Piece }
import ./mirror { Mirror }
import ./plant { Plant, Prop }
import ./vector { Vector }

// Whether a place, in paces, is inside a prop or a mirror, or beyond the fence.
pub fn is_solid(plant: Plant, x: F64, y: F64) -> Bool {
  is_outside = x < 0.0 or y < 0.0 or x > 720.0 or y > 720.0
  is_outside
    or plant.props.any(prop => is_in_prop(prop, x, y))
    or plant.mirrors.any(mirror => is_in_mirror(mirror, x, y))
}

pub fn is_in_prop(prop: Prop, x: F64, y: F64) -> Bool {
  across = F64(prop.width) / 2.0 - (x - paces(prop.center.x)).abs()
  down = F64(prop.height) / 2.0 - (y - paces(prop.center.y)).abs()
  across > 0.0 and down > 0.0 and across + down > F64(prop.bevel)
}

// How far a place is from a mirror's pivot, along the glass and out from it.
pub fn along_and_out(mirror: Mirror, x: F64, y: F64) -> (F64, F64) {
  angle = (15.0 * F64(mirror.notch)).to_radians()
  (across, down) = (x - paces(mirror.pivot.x), y - paces(mirror.pivot.y))
  (across * angle.sin() - down * angle.cos(), across * angle.cos() + down * angle.sin())
}

// The mirror is a hair smaller here, since the rules round their sines.
fn is_in_mirror(mirror: Mirror, x: F64, y: F64) -> Bool {
  (along, out) = along_and_out(mirror, x, y)
  along.abs() < 49.95 and out.abs() < 2.95
}

// Whether a ball that's drawn here meets the brass. Their drawn radii are 12.5 and 10.75.
pub fn is_against_brass(mirror: Mirror, x: F64, y: F64) -> Bool {
  (x - paces(mirror.pivot.x)).hypot(y - paces(mirror.pivot.y)) <= 12.5 + 10.75
}

// How far a ball's middle is from a mirror's middle line. It's 15 when they touch.
pub fn distance_from_glass(mirror: Mirror, ball: Ball) -> F64 {
  (along, out) = along_and_out(mirror, ball.position.x, ball.position.y)
  (along - along.clamp(-50.0, 50.0)).hypot(out)
}

// Whether the ball has gone from one face of a mirror to the other, without going round a tip.
pub fn has_passed_through(was: Mirror, ball_was: Ball, mirror: Mirror, ball: Ball) -> Bool {
  (along_was, out_was) = along_and_out(was, ball_was.position.x, ball_was.position.y)
  (along, out) = along_and_out(mirror, ball.position.x, ball.position.y)

  // The faces swap names between notches 12 and 1.
  is_renamed = (mirror.notch - was.notch).abs() > 1
  along_was.abs() < 50.0 and along.abs() < 50.0 and (out_was * out < 0.0) != is_renamed
}

// Where along a mirror the ball is, and how much of its push is across the glass. Beyond a tip,
// the push is at a slant.
pub fn lever_and_force(mirror: Mirror, ball: Ball) -> (F64, F64) {
  (x, y) = (ball.position.x, ball.position.y)
  (along, out) = along_and_out(mirror, x, y)
  (later_along, later_out) = along_and_out(mirror, x + ball.velocity.x, y + ball.velocity.y)
  lever = along.clamp(-50.0, 50.0)
  slant = out.atan2(along - lever)
  push = (later_along - along) * slant.cos() + (later_out - out) * slant.sin()
  (lever, push * slant.sin())
}

pub fn paces(thousandths: Int) -> F64 { F64(thousandths) / 1000.0 }

// All that's within `radius` of a convex ring of corners, which may be just one.
pub data Outline { corners: List<Vector>, radius: F64 = 0.0 }

pub fn outline_of(layout: Layout, piece: Piece) -> Outline {
  middle = Vector { x: F64(layout.place_of(piece).x), y: F64(layout.place_of(piece).y) }
  prop = match piece {
    :tee => return Outline { corners: [middle], radius: 12.0 }
    :mirror(_) => return Outline { corners: [middle], radius: 73.0 }
    :tower => layout.plant().props[0]
    :prop(index) => layout.plant().props[index + 1]
  }

  Outline {
    corners: prop.corners().map(corner => Vector { x: paces(corner.x), y: paces(corner.y) }),
  }
}

pub fn gap_to_fence(outline: Outline) -> F64 {
  gaps =
    outline.corners.flat_map(corner => [corner.x, corner.y, 720.0 - corner.x, 720.0 - corner.y])
  least(gaps) - outline.radius
}

fn least(numbers: [F64]) -> F64 { numbers.min() else panic("there are no numbers") }

// It's 0 or less if they overlap.
pub fn gap_between(first: Outline, second: Outline) -> F64 {
  if not is_parted(first.corners, second.corners) and not is_parted(second.corners, first.corners) {
    return 0.0
  }

  gaps = distances(first.corners, second.corners) + distances(second.corners, first.corners)
  least(gaps) - first.radius - second.radius
}

// Whether all of `others` are outside one side of the ring.
fn is_parted(ring: [Vector], others: [Vector]) -> Bool {
  if ring.size == 1 { return others.size == 1 }
  for i, corner in ring {
    side = ring[(i + 1) % ring.size] - corner
    if others.all(other => side.cross(other - corner) < 0.0) { return true }
  }

  false
}

// From each of `others` to each side of the ring.
fn distances(ring: [Vector], others: [Vector]) -> List<F64> {
  others.flat_map(other => List.filled_by(ring.size, i => {
    if ring.size == 1 { return (other - ring[0]).length() }
    (other - other.nearest_on_line(ring[i], ring[(i + 1) % ring.size])).length()
  }))
}
