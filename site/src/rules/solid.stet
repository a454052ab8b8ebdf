// The ground that each thing stands on. It's for claims alone, and knows nothing of corners or
// walls, so that the outlines which light is cast at can be proved against it.
import ./compass { Heading, Point, stride }
import ./mirror { Mirror }
import ./plant { Plant, Prop, Wall }

// A place in millionths of a pace, which is fine enough for any thousandth of a pace along a beam.
pub spec data Spot { x: Int, y: Int }

const pace = 1_000_000

pub spec fn spot_at(point: Point) -> Spot { Spot { x: 1000 * point.x, y: 1000 * point.y } }

pub spec fn spot_along(from: Point, toward: Heading, thousandths: Int) -> Spot {
  Spot {
    x: 1000 * from.x + stride(toward).x * thousandths,
    y: 1000 * from.y + stride(toward).y * thousandths,
  }
}

// In all of these, a thing's very edge is part of it.
pub spec fn is_in_fence(spot: Spot) -> Bool {
  not (0 < spot.x < 720 * pace and 0 < spot.y < 720 * pace)
}

pub spec fn is_in_prop(spot: Spot, prop: Prop) -> Bool {
  across = prop.width * (pace / 2) - (spot.x - 1000 * prop.center.x).abs()
  down = prop.height * (pace / 2) - (spot.y - 1000 * prop.center.y).abs()
  across >= 0 and down >= 0 and across + down >= prop.bevel * pace
}

// A mirror is 100 strides long and 6 thick, and lies along its notch.
pub spec fn is_in_mirror(spot: Spot, mirror: Mirror) -> Bool {
  axis = stride(mirror.notch)
  (x, y) = (spot.x - 1000 * mirror.pivot.x, spot.y - 1000 * mirror.pivot.y)
  one_stride = 1000 * (axis.x * axis.x + axis.y * axis.y)
  (axis.x * x + axis.y * y).abs() <= 50 * one_stride
    and (axis.x * y - axis.y * x).abs() <= 3 * one_stride
}

pub spec fn is_open(spot: Spot, plant: Plant) -> Bool {
  not is_in_fence(spot)
    and (every prop in plant.props { not is_in_prop(spot, prop) })
    and (every mirror in plant.mirrors { not is_in_mirror(spot, mirror) })
}

// The wall lies within the thing that it names. Glass runs the length of a mirror, along the notch
// that it's on now, and a frame runs across it.
pub spec fn is_part_of(wall: Wall, plant: Plant) -> Bool {
  (from, to) = (spot_at(wall.from), spot_at(wall.to))
  match wall.surface {
    :fence => (from.x == to.x and from.x is 0 | 720_000_000)
      or (from.y == to.y and from.y is 0 | 720_000_000)
    :prop(kind) => any prop in plant.props {
      prop.kind == kind and is_in_prop(from, prop) and is_in_prop(to, prop)
    }
    :frame(index) => index < plant.mirrors.size and spans(wall, plant.mirrors[index], 0, 6)
    :glass(index, notch) => index < plant.mirrors.size
      and plant.mirrors[index].notch == notch
      and spans(wall, plant.mirrors[index], 100, 0)
  }
}

// The wall is within the mirror, and goes this many strides along it and across it, either way.
pub spec fn spans(wall: Wall, mirror: Mirror, along: Int, across: Int) -> Bool {
  axis = stride(mirror.notch)
  (x, y) = (axis.x * along - axis.y * across, axis.y * along + axis.x * across)
  run = (wall.to.x - wall.from.x, wall.to.y - wall.from.y)
  is_in_mirror(spot_at(wall.from), mirror)
    and is_in_mirror(spot_at(wall.to), mirror)
    and (run == (x, y) or run == (-x, -y))
}
