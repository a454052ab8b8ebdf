// The ground that a piece of a layout takes up, and how near it comes to another. It's all exact.
import ./layout { Layout, Piece, Place }
import ./mirror { dial_radius }
import ./plant { Prop, field_size }

part proofs/footprint

const ball_radius = 12

// A box with its corners cut off, and then a `rim` all round. A circle is nothing but rim. These
// are in half paces, so `wide` and `tall` reach from the middle to a side.
pub data Footprint { x: Int, y: Int, wide: Int = 0, tall: Int = 0, bevel: Int = 0, rim: Int = 0 }
  where 0 <= bevel <= min(wide, tall) and rim >= 0

fn circle(place: Place, radius: Size) -> Footprint {
  Footprint { x: 2 * place.x, y: 2 * place.y, rim: 2 * radius }
}

fn octagon(place: Place, prop: Prop) -> Footprint {
  Footprint { ..circle(place, 0), wide: prop.width, tall: prop.height, bevel: 2 * prop.bevel }
}

pub fn Footprint.moved_to(self, place: Place) -> Footprint {
  Footprint { ..self, x: 2 * place.x, y: 2 * place.y }
}

pub fn footprint(layout: Layout, piece: Piece) -> Footprint {
  match piece {
    :tee => circle(layout.tee, ball_radius)
    :tower => octagon(layout.tower, layout.tower_prop())
    :mirror(index) => circle(layout.mirrors[index].place, dial_radius)
    :prop(index) => octagon(layout.props[index].place, layout.props[index].prop())
  }
}

pub fn Footprint.is_near_fence(self, paces: Int) -> Bool {
  (across, down) = (min(@x, 2 * field_size - @x) - @wide, min(@y, 2 * field_size - @y) - @tall)
  min(across, down) - @rim < 2 * paces
}

// Whether their edges are less than this far apart.
pub fn Footprint.is_near(self, other: Footprint, paces: Int) -> Bool {
  require paces > 0

  // Two such boxes are as far apart as one's middle is from a box with the sizes of both. That
  // middle is `out` beyond its side, and `up` beyond its top.
  (out, up) = ((@x - other.x).abs() - @wide - other.wide, (@y - other.y).abs() - @tall - other.tall)
  (bevel, reach) = (@bevel + other.bevel, 2 * paces + @rim + other.rim)
  if out - up >= bevel { return is_shorter(max(out, 0), max(up + bevel, 0), reach) }
  if up - out >= bevel { return is_shorter(max(out + bevel, 0), max(up, 0), reach) }
  slant = max(out + up + bevel, 0)
  slant * slant < 2 * reach * reach
}

pub fn Footprint.is_near_place(self, place: Place, paces: Int) -> Bool {
  @is_near(circle(place, 0), paces)
}

fn is_shorter(across: Int, down: Int, length: Int) -> Bool {
  across * across + down * down < length * length
}

// The piece that a press takes hold of. It's the smallest that's under the pointer, so that none is
// hidden by another, or else the smallest that's within a finger's reach.
pub fn piece_at(layout: Layout, place: Place) -> Piece? {
  smallest_near(layout, place, 1) else try smallest_near(layout, place, 30)
}

fn smallest_near(layout: Layout, place: Place, paces: Int) -> Piece? {
  layout.pieces()
    .filter(piece => footprint(layout, piece).is_near_place(place, paces))
    .min_by(piece => footprint(layout, piece).bulk())
}

fn Footprint.bulk(self) -> Int { (@wide + @rim) * (@tall + @rim) }
