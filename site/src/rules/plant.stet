// The layout of a solar plant, and the outlines of everything in it.
import ./compass { Heading, Point, at, heading }
import ./mirror { Mirror, Notch, arm_length, half_thickness }

// The field is a square, this many paces along each side.
pub const field_size = 720

pub table Kind | title: Str {
  tower        | "tower"
  tank         | "water tank"
  shed         | "shed"
  hedge        | "hedge"
}

// Something that stands still. It's a box with its corners cut off, and its sizes are in paces.
pub data Prop { kind: Kind, center: Point, half_width: Int, half_height: Int, bevel: Int }

pub fn tower(x: Int, y: Int) -> Prop {
  Prop { kind: :tower, center: at(x, y), half_width: 34, half_height: 34, bevel: 20 }
}

pub fn tank(x: Int, y: Int) -> Prop {
  Prop { kind: :tank, center: at(x, y), half_width: 29, half_height: 29, bevel: 17 }
}

pub fn shed(x: Int, y: Int) -> Prop {
  Prop { kind: :shed, center: at(x, y), half_width: 48, half_height: 32, bevel: 2 }
}

pub fn hedge(x: Int, y: Int, width: Int, height: Int) -> Prop {
  Prop { kind: :hedge, center: at(x, y), half_width: width / 2, half_height: height / 2, bevel: 7 }
}

pub fn Prop.corners(self) -> List<Point> {
  (wide, tall) = (@half_width, @half_height)
  offsets = [
    at(@bevel - wide, -tall),
    at(wide - @bevel, -tall),
    at(wide, @bevel - tall),
    at(wide, tall - @bevel),
    at(wide - @bevel, tall),
    at(@bevel - wide, tall),
    at(-wide, tall - @bevel),
    at(-wide, @bevel - tall),
  ]
  offsets.map(offset => Point { x: @center.x + offset.x, y: @center.y + offset.y })
}

// The sun shines along one heading, and `sunbeams` has the places where it comes through the fence.
pub data Plant { sun: Heading, sunbeams: List<Point>, mirrors: List<Mirror>, props: List<Prop> }

// A mirror is known by its place in the plant's list. Its two ends are `frame`, and don't reflect.
pub type Surface = fence | prop(Kind) | frame(mirror: Size) | glass(mirror: Size, notch: Notch)

pub data Wall { from: Point, to: Point, surface: Surface }

fn outline(corners: [Point], surface: Surface) -> List<Wall> {
  List.filled_by(corners.size, i => Wall {
    from: corners[i],
    to: corners[(i + 1) % corners.size],
    surface,
  })
}

pub fn fence() -> List<Wall> {
  outline([at(0, 0), at(field_size, 0), at(field_size, field_size), at(0, field_size)], :fence)
}

fn mirror_walls(mirror: Mirror, index: Size) -> List<Wall> {
  across = heading(mirror.notch + 6)
  head = mirror.pivot.moved(mirror.notch, arm_length)
  foot = mirror.pivot.moved(mirror.notch, -arm_length)
  (head_left, head_right) =
    (head.moved(across, -half_thickness), head.moved(across, half_thickness))
  (foot_left, foot_right) =
    (foot.moved(across, -half_thickness), foot.moved(across, half_thickness))
  [
    Wall { from: head_left, to: head_right, surface: :frame(index) },
    Wall { from: foot_left, to: foot_right, surface: :frame(index) },
    Wall { from: head_left, to: foot_left, surface: :glass(index, mirror.notch) },
    Wall { from: head_right, to: foot_right, surface: :glass(index, mirror.notch) },
  ]
}

// Everything that light can land on, as the plant stands now.
pub fn Plant.walls(self) -> List<Wall> {
  var walls = fence()
  for prop in @props { walls.append(outline(prop.corners(), :prop(prop.kind))) }
  for index, mirror in @mirrors { walls.append(mirror_walls(mirror, index)) }
  walls
}
