// The layout of a solar plant, and the outlines of everything in it.
import ./compass { Heading, Point, at, heading, pace, stride }
import ./mirror { Mirror, Notch, arm_length, half_thickness }
import ./ray { meets, side }
import ./solid {
  is_in_fence, is_in_mirror, is_in_prop, is_open, is_part_of, spans, spot_along, spot_at,
}

part proofs/plant

// The field is a square, this many paces along each side.
pub const field_size = 720

pub table Kind | title: Str {
  tower        | "tower"
  tank         | "water tank"
  shed         | "shed"
  hedge        | "hedge"
}

// Something that stands still. It's a box with its corners cut off, and its sizes are in paces.
pub data Prop { kind: Kind, center: Point, width: Int, height: Int, bevel: Int }
  where 0 < 2 * bevel < min(width, height)

pub fn tower(x: Int, y: Int) -> Prop {
  Prop { kind: :tower, center: at(x, y), width: 68, height: 68, bevel: 20 }
}

pub fn tank(x: Int, y: Int) -> Prop {
  Prop { kind: :tank, center: at(x, y), width: 58, height: 58, bevel: 17 }
}

pub fn shed(x: Int, y: Int) -> Prop {
  Prop { kind: :shed, center: at(x, y), width: 96, height: 64, bevel: 2 }
}

pub fn hedge(x: Int, y: Int, width: Int, height: Int) -> Prop {
  Prop { kind: :hedge, center: at(x, y), width, height, bevel: 7 }
}

pub fn Prop.corners(self) -> List<Point> {
  (wide, tall, cut) = (@width * (pace / 2), @height * (pace / 2), @bevel * pace)
  offsets = [
    (cut - wide, -tall),
    (wide - cut, -tall),
    (wide, cut - tall),
    (wide, tall - cut),
    (wide - cut, tall),
    (cut - wide, tall),
    (-wide, tall - cut),
    (-wide, cut - tall),
  ]
  offsets.map(((x, y)) => Point { x: @center.x + x, y: @center.y + y })
}

// The sun shines along one heading, and `sunbeams` has the places where it comes through the fence.
pub data Plant { sun: Heading, sunbeams: List<Point>, mirrors: List<Mirror>, props: List<Prop> }

// A mirror is known by its place in the plant's list. Its two ends are `frame`, and don't reflect.
pub type Surface = fence | prop(Kind) | frame(mirror: Size) | glass(mirror: Size, notch: Notch)

pub data Wall { from: Point, to: Point, surface: Surface }

fn outline(corners: [Point], surface: Surface) -> List<Wall> {
  List.filled_by(corners.size, i => Wall {
    from: corners[i],
    to: corners[(i + 1) % corners.size],
    surface,
  })
}

pub fn fence() -> List<Wall> {
  outline([at(0, 0), at(field_size, 0), at(field_size, field_size), at(0, field_size)], :fence)
}

fn prop_walls(prop: Prop) -> List<Wall> {
  claim every wall in result {
    wall.surface == :prop(prop.kind)
      and is_in_prop(spot_at(wall.from), prop)
      and is_in_prop(spot_at(wall.to), prop)
  }

  outline(prop.corners(), :prop(prop.kind))
}

// Like a prop's, these run clockwise.
fn mirror_walls(mirror: Mirror, index: Size) -> List<Wall> {
  claim every wall in result {
    (wall.surface == :frame(index) and spans(wall, mirror, 0, 6))
      or (wall.surface == :glass(index, mirror.notch) and spans(wall, mirror, 100, 0))
  }

  across = heading(mirror.notch + 6)
  head = mirror.pivot.moved(mirror.notch, arm_length)
  foot = mirror.pivot.moved(mirror.notch, -arm_length)
  (head_left, head_right) =
    (head.moved(across, -half_thickness), head.moved(across, half_thickness))
  (foot_left, foot_right) =
    (foot.moved(across, -half_thickness), foot.moved(across, half_thickness))
  [
    Wall { from: head_left, to: head_right, surface: :frame(index) },
    Wall { from: foot_right, to: foot_left, surface: :frame(index) },
    Wall { from: foot_left, to: head_left, surface: :glass(index, mirror.notch) },
    Wall { from: head_right, to: foot_right, surface: :glass(index, mirror.notch) },
  ]
}

// Everything that light can land on, as the plant stands now.
pub fn Plant.walls(self) -> List<Wall> {
  // Nothing is left out, and nothing is made up.
  claim every wall in fence() { result.has(wall) }
  claim every prop in @props {
    every wall in prop_walls(prop) { result.has(wall) }
  }

  claim every index, mirror in @mirrors {
    every wall in mirror_walls(mirror, index) { result.has(wall) }
  }

  claim every wall in result { is_part_of(wall, self) }

  // A proof about the whole list can then use what's known of each thing's walls.
  claim every prop in @props { prop_walls(prop) returns _ }
  claim every index, mirror in @mirrors { mirror_walls(mirror, index) returns _ }

  var walls = fence()
  for prop in @props { walls.append(prop_walls(prop)) }
  for index, mirror in @mirrors { walls.append(mirror_walls(mirror, index)) }
  walls
}

// Light that starts on open ground, and meets none of the plant's walls, is on open ground still.
pub proof fn walls_seal_everything(
  plant: Plant,
  from: Point,
  toward: Heading,
  paces: Int,
  thousandths: Int,
) {
  require 0 <= thousandths <= 1000 * paces, is_open(spot_at(from), plant)
  require every wall in plant.walls() { not meets(from, toward, paces, wall) }
  claim is_open(spot_along(from, toward, thousandths), plant)

  spot = spot_along(from, toward, thousandths)
  if is_in_fence(spot) { fence_is_sealed(from, toward, paces, thousandths) }
  prove every prop in plant.props { not is_in_prop(spot, prop) } by {
    prop_is_sealed(prop, from, toward, paces, thousandths)
  }

  prove every index, mirror in plant.mirrors { not is_in_mirror(spot, mirror) } by {
    mirror_is_sealed(mirror, index, from, toward, paces, thousandths)
  }
}
