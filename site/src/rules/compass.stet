// Places and directions, in whole numbers, so that what's proved about them is exact.

// The field is measured in paces, and a Point in thousandths of one.
pub const pace = 1000

// x grows to the right, and y grows downward.
pub data Point { x: Int, y: Int }

pub fn at(x_paces: Int, y_paces: Int) -> Point { Point { x: x_paces * pace, y: y_paces * pace } }

// A direction in steps of 15°, clockwise from straight up.
pub type Heading = Int where 0 <= it < 24

// The heading that's this many steps clockwise from straight up, however often that goes round.
pub fn heading(steps: Int) -> Heading { steps.floor_mod(24) }

const sines: [Int; 24] = [
  0, 259, 500, 707, 866, 966, 1000, 966, 866, 707, 500, 259,
  0, -259, -500, -707, -866, -966, -1000, -966, -866, -707, -500, -259,
]

// How far one pace in this direction goes, across and down.
pub fn stride(toward: Heading) -> Point {
  Point { x: sines[toward], y: -sines[heading(toward + 6)] }
}

pub fn Point.moved(self, toward: Heading, paces: Int) -> Point {
  step = stride(toward)
  Point { x: @x + step.x * paces, y: @y + step.y * paces }
}
