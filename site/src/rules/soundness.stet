// Whether a layout can be played, and what's wrong with it if not.
import ./compass { stride }
import ./footprint { footprint }
import ./layout { Layout, Piece, Place, Stand, Sun }
import ./light { Light }

pub const least_gap = 30

// Two sunbeams are known by the mirrors that they're aimed at.
pub type Flaw =
  | near_fence(Piece)
  | too_near(Piece, Piece)
  | no_sunbeam
  | sunbeams_too_near(Size, Size)
  | starts_won

// These two say what the workshop marks for a flaw.
pub fn Flaw.blames(self, piece: Piece) -> Bool {
  match self {
    :near_fence(near) => near == piece
    :too_near(first, second) => first == piece or second == piece
    :no_sunbeam => piece is :mirror(_)
    :sunbeams_too_near(_, _) => false
    :starts_won => piece == :tower
  }
}

// Beams are counted over just the mirrors that have one.
pub fn Flaw.blames_beam(self, layout: Layout, beam: Int) -> Bool {
  self is :sunbeams_too_near(first, second)
    and [first, second].any(mirror => layout.mirrors[..mirror].count(stand => stand.sunlit) == beam)
}

pub fn flaws(layout: Layout) -> List<Flaw> {
  var found = List<Flaw>()
  pieces = layout.pieces()
  for index, piece in pieces {
    ground = footprint(layout, piece)
    if ground.is_near_fence(least_gap) { found.push(:near_fence(piece)) }
    for other in pieces[..index] {
      if ground.is_near(footprint(layout, other), least_gap) { found.push(:too_near(piece, other)) }
    }
  }

  for later, stand in layout.mirrors {
    for earlier, other in layout.mirrors[..later] {
      if crowds(stand, other, layout.sun) { found.push(:sunbeams_too_near(earlier, later)) }
    }
  }

  if not layout.mirrors.any(stand => stand.sunlit) {
    found.push(:no_sunbeam)
  } else if Light(layout.plant()).is_complete() {
    found.push(:starts_won)
  }

  found
}

// Whether both have a sunbeam, and the lines that those come in along are too near each other.
fn crowds(stand: Stand, other: Stand, sun: Sun) -> Bool {
  step = stride(sun)
  across = step.x * (stand.place.y - other.place.y) - step.y * (stand.place.x - other.place.x)
  stand.sunlit
    and other.sunlit
    and across * across < least_gap * least_gap * (step.x * step.x + step.y * step.y)
}

// The place nearest the middle, on a grid, where a piece is near nothing. It's none if there's
// none.
pub fn free_place(layout: Layout, piece: Piece) -> Place? {
  others = layout.pieces().filter(other => other != piece).map(other => footprint(layout, other))
  shape = footprint(layout, piece)
  List
    .filled_by(37 * 37, cell => Place { x: 20 * (cell % 37), y: 20 * (cell / 37) })
    .filter(place => {
      ground = shape.moved_to(place)
      not ground.is_near_fence(least_gap)
        and not others.any(other => ground.is_near(other, least_gap))
    })
    .min_by(place => (place.x - 360).pow(2) + (place.y - 360).pow(2))
}

// A layout that has no flaw. Only such a one can be played.
pub type SoundLayout { pub readonly layout: Layout }

pub fn SoundLayout.of(layout: Layout) -> SoundLayout? {
  if flaws(layout).is_empty() { SoundLayout { layout } } else { none }
}
