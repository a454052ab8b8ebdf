// How far light goes in a straight line. It's all exact, so no beam slips through by rounding.
import ./compass { Heading, Point, stride }
import ./plant { Surface, Wall }

// A straight stretch of a beam. It stops within a pace of the surface that it lands on.
pub data Leg { from: Point, toward: Heading, paces: Int, lands_on: Surface }

pub fn Leg.end(self) -> Point { @from.moved(@toward, @paces) }

// Positive if the point is on one side of the wall's line, negative on the other, and 0 on it.
pub spec fn side(wall: Wall, x: Int, y: Int) -> Int {
  (wall.to.x - wall.from.x) * (y - wall.from.y) - (wall.to.y - wall.from.y) * (x - wall.from.x)
}

// The same for the line that the light travels along.
spec fn side_of_ray(from: Point, toward: Heading, point: Point) -> Int {
  stride(toward).x * (point.y - from.y) - stride(toward).y * (point.x - from.x)
}

// Light meets a wall if the wall's ends aren't both on one side of its line, and if going this many
// paces takes it from one side of the wall onto it or past it.
pub spec fn meets(from: Point, toward: Heading, paces: Int, wall: Wall) -> Bool {
  (one_end, other_end) = (side_of_ray(from, toward, wall.from), side_of_ray(from, toward, wall.to))
  before = side(wall, from.x, from.y)
  after = side(wall, from.x + stride(toward).x * paces, from.y + stride(toward).y * paces)
  is_in_line = min(one_end, other_end) <= 0 <= max(one_end, other_end)
  is_in_line and ((before > 0 and after <= 0) or (before < 0 and after >= 0))
}

// The leg meets no wall at all, and one more pace would meet a wall of the kind that it names.
pub spec fn is_true_leg(leg: Leg, walls: [Wall]) -> Bool {
  is_clear = every wall in walls { not meets(leg.from, leg.toward, leg.paces, wall) }
  is_landed = any wall in walls {
    wall.surface == leg.lands_on and meets(leg.from, leg.toward, leg.paces + 1, wall)
  }

  leg.paces >= 0 and is_clear and is_landed
}

pub spec fn meets_nothing(from: Point, toward: Heading, walls: [Wall]) -> Bool {
  every wall in walls {
    every paces: Int { paces < 0 or not meets(from, toward, paces, wall) }
  }
}

fn cross(a: Point, b: Point) -> Int { a.x * b.y - a.y * b.x }

fn offset(from: Point, to: Point) -> Point { Point { x: to.x - from.x, y: to.y - from.y } }

// The most whole paces that light can go without meeting the wall, or none if it never would.
fn room_before(wall: Wall, from: Point, toward: Heading) -> Int? {
  claim if result is some(room) { room >= 0 }
  claim every paces: Int {
    if paces >= 0 {
      meets(from, toward, paces, wall) == (result is some(room) and paces > room)
    }
  }

  step = stride(toward)
  (one_end, other_end) = (cross(step, offset(from, wall.from)), cross(step, offset(from, wall.to)))
  if (one_end > 0 and other_end > 0) or (one_end < 0 and other_end < 0) { return none }

  along = offset(wall.from, wall.to)
  gap = cross(along, offset(wall.from, from))
  closing = -cross(along, step)
  if gap > 0 and closing > 0 { return (gap - 1) / closing }
  if gap < 0 and closing < 0 { return (-gap - 1) / -closing }
  none
}

// Follows light to the first wall in its way. It's none if there isn't one.
pub fn cast(from: Point, toward: Heading, walls: [Wall]) -> Leg? {
  claim if result is some(leg) {
    leg.from == from and leg.toward == toward and is_true_leg(leg, walls)
  }

  claim if result is none { meets_nothing(from, toward, walls) }

  var nearest: Leg? = none
  for done, wall in walls {
    invariant every passed in walls[..done] {
      every paces: Int {
        if paces >= 0 and meets(from, toward, paces, passed) {
          nearest is some(leg) and leg.paces < paces
        }
      }
    }

    invariant if nearest is some(leg) {
      leg.from == from and leg.toward == toward and leg.paces >= 0 and any passed in walls[..done] {
        passed.surface == leg.lands_on and meets(from, toward, leg.paces + 1, passed)
      }
    }

    room = room_before(wall, from, toward) else continue
    if nearest is some(leg) and leg.paces <= room { continue }
    nearest = Leg { from, toward, paces: room, lands_on: wall.surface }
  }

  nearest
}
