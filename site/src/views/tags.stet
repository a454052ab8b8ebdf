// The tags that pick out a notch's number on a dial, and how they keep out of each other's way.
import ../rules/ball { ball_outline, radius }
import ../rules/mirror { Mirror, Notch }
import ../rules/vector { Vector }
import ./drawing { moved_to }

pub const numbers_radius = 63.0

// A tag's radius on a phone, where it's largest, with a little to spare.
const reach = 14.6

// Both ends of a mirror point at its notch, so a tag that's crowded at one goes to the other, or
// else outside the dial. The furthest of these is still in the picture.
const ways_out = [numbers_radius, -numbers_radius, 92.5, -92.5, 122.0, -122.0]

pub fn toward(steps: Int) -> Vector { Vector.from_degrees(15.0 * F64(steps)) }

// This is on the upper half of the dial, and the chart's tag goes on the lower half.
fn usual_way(notch: Notch) -> Vector {
  toward(if notch <= 6 { notch } else { notch + 12 })
}

pub fn charted_place(notch: Notch) -> Vector { usual_way(notch) * -numbers_radius }

// These are from the mirror's pivot.
pub data TagPlaces { current: Vector, foreseen: Vector }

// `balls` has the places on the field where a forecast draws the ball.
pub fn place_tags(mirror: Mirror, foreseen: Notch, charted: Notch?, balls: [Vector]) -> TagPlaces {
  nearby = balls.map(ball => ball - Vector.from_point(mirror.pivot))
  var tags = List<Vector>()
  if charted is some(notch) { tags.push(charted_place(notch)) }
  current = clear_place(mirror.notch, tags, nearby)
  tags.push(current)
  TagPlaces { current, foreseen: clear_place(foreseen, tags, nearby) }
}

fn clear_place(notch: Notch, tags: [Vector], balls: [Vector]) -> Vector {
  places = ways_out.map(out => usual_way(notch) * out)
  places.first_where(place => is_clear(place, tags, balls)) else places[0]
}

fn is_clear(place: Vector, tags: [Vector], balls: [Vector]) -> Bool {
  tags.all(tag => (tag - place).length() >= 2.0 * reach)
    and balls.all(ball => (ball - place).length() >= reach + radius + ball_outline / 2.0)
}

pub view Tag(notch: Notch, place: Vector, ...g) {
  <g transform={moved_to(place)} ...>
    <circle class="tag" r="10"/>
    <text class="tag-number">"{notch}"</text>
  </g>
}
