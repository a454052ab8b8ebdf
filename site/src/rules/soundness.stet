// Whether a layout can be played, and what's wrong with it if not.
import ./compass { stride }
import ./footprint { footprint, keeps_every_spot_apart }
import ./layout { Layout, Piece, Place, Stand, Sun }
import ./level { entry_toward, is_always_open }
import ./light { Light }
import ./trail { trail_margin }

part proofs/soundness

pub const least_gap = 30

// Two sunbeams are known by the mirrors that they're aimed at.
pub type Flaw =
  | near_fence(Piece)
  | too_near(Piece, Piece)
  | no_sunbeam
  | sunbeams_too_near(Size, Size)
  | starts_won

// These two say what the workshop marks for a flaw.
pub fn Flaw.blames(self, piece: Piece) -> Bool {
  match self {
    :near_fence(near) => near == piece
    :too_near(first, second) => first == piece or second == piece
    :no_sunbeam => piece is :mirror(_)
    :sunbeams_too_near(_, _) => false
    :starts_won => piece == :tower
  }
}

// Beams are counted over just the mirrors that have one.
pub fn Flaw.blames_beam(self, layout: Layout, beam: Int) -> Bool {
  self is :sunbeams_too_near(first, second)
    and [first, second].any(mirror => layout.mirrors[..mirror].count(stand => stand.sunlit) == beam)
}

pub fn flaws(layout: Layout) -> List<Flaw> {
  claim result.is_empty() == is_sound(layout)

  var found = crowding(layout) + crowded_sunbeams(layout)
  if not layout.mirrors.any(stand => stand.sunlit) {
    found.push(:no_sunbeam)
  } else if Light(layout.plant()).is_complete() {
    found.push(:starts_won)
  }

  found
}

fn crowding(layout: Layout) -> List<Flaw> {
  claim result.is_empty() == has_room(layout)

  var found = List<Flaw>()
  pieces = layout.pieces()
  for index, piece in pieces {
    invariant found.is_empty() == every done in 0..index { has_room_at(layout, done, done) }

    ground = footprint(layout, piece)
    if ground.is_near_fence(least_gap) { found.push(:near_fence(piece)) }
    for passed, other in pieces[..index] {
      invariant found.is_empty()
        == ((every done in 0..index { has_room_at(layout, done, done) })
          and has_room_at(layout, index, passed))

      if ground.is_near(footprint(layout, other), least_gap) { found.push(:too_near(piece, other)) }
    }
  }

  found
}

fn crowded_sunbeams(layout: Layout) -> List<Flaw> {
  claim result.is_empty() == has_parted_sunbeams(layout)

  var found = List<Flaw>()
  for later, stand in layout.mirrors {
    invariant found.is_empty() == every done in 0..later { is_parted_at(layout, done, done) }

    for earlier, other in layout.mirrors[..later] {
      invariant found.is_empty()
        == ((every done in 0..later { is_parted_at(layout, done, done) })
          and is_parted_at(layout, later, earlier))

      if crowds(stand, other, layout.sun) { found.push(:sunbeams_too_near(earlier, later)) }
    }
  }

  found
}

// Whether both have a sunbeam, and the lines that those come in along are too near each other.
fn crowds(stand: Stand, other: Stand, sun: Sun) -> Bool {
  step = stride(sun)
  across = step.x * (stand.place.y - other.place.y) - step.y * (stand.place.x - other.place.x)
  stand.sunlit
    and other.sunlit
    and across * across < least_gap * least_gap * (step.x * step.x + step.y * step.y)
}

// The place nearest the middle, on a grid, where a piece is near nothing, and if it can be, clear
// of the trail too. It's none if there's none.
pub fn free_place(layout: Layout, piece: Piece, trail: [Place] = []) -> Place? {
  others = layout.pieces().filter(other => other != piece).map(other => footprint(layout, other))
  shape = footprint(layout, piece)
  free = List
    .filled_by(37 * 37, cell => Place { x: 20 * (cell % 37), y: 20 * (cell / 37) })
    .filter(place => {
      ground = shape.moved_to(place)
      not ground.is_near_fence(least_gap)
        and not others.any(other => ground.is_near(other, least_gap))
    })
    .sorted_by(place => (place.x - 360).pow(2) + (place.y - 360).pow(2))

  clear = free.first_where(place => {
    ground = shape.moved_to(place)
    not trail.any(spot => ground.is_near_place(spot, trail_margin))
  })

  clear else try free.first()
}

// A layout that has no flaw. Only such a one can be played.
pub type SoundLayout { pub readonly layout: Layout }
  claim is_sound(@layout)

// Its pieces have room, it has sunbeams that keep apart, and it doesn't start won.
pub spec fn is_sound(layout: Layout) -> Bool {
  has_room(layout)
    and has_parted_sunbeams(layout)
    and (any stand in layout.mirrors { stand.sunlit })
    and not Light(layout.plant()).is_complete()
}

spec fn has_room(layout: Layout) -> Bool {
  every index in 0..layout.pieces().size { has_room_at(layout, index, index) }
}

// This piece keeps clear of the fence, and of the first few.
spec fn has_room_at(layout: Layout, index: Int, few: Int) -> Bool {
  ground = footprint(layout, layout.pieces()[index])
  not ground.is_near_fence(30)
    and every other in layout.pieces()[..few] { not ground.is_near(footprint(layout, other), 30) }
}

spec fn has_parted_sunbeams(layout: Layout) -> Bool {
  every index in 0..layout.mirrors.size { is_parted_at(layout, index, index) }
}

// The sunbeam at this mirror keeps clear of those at the first few.
spec fn is_parted_at(layout: Layout, index: Int, few: Int) -> Bool {
  every other in layout.mirrors[..few] { not crowds(layout.mirrors[index], other, layout.sun) }
}

pub fn SoundLayout.of(layout: Layout) -> SoundLayout? {
  claim (result is not none) == is_sound(layout)
  claim if result is some(sound) { sound.layout == layout }

  if flaws(layout).is_empty() { SoundLayout { layout } } else { none }
}
