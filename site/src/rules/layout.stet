// A field as its maker sets it out. The workshop's limits are in these types.
import ./compass { Heading, Point, at, pace }
import ./level { Level, entry_toward }
import ./mirror { Mirror, Notch }
import ./plant { Plant, Prop, field_size, hedge, shed, tank, tower }
import ./round { Round }
import ./vector { Vector }

pub const most_mirrors = 6
pub const most_props = 8
pub const shortest_hedge = 60
pub const longest_hedge = 420
const hedge_thickness = 26

pub type Paces = Int where 0 <= it <= field_size

// From the top left corner to the middle of a thing.
pub data Place { x: Paces, y: Paces }

pub fn Place.point(self) -> Point { at(@x, @y) }

pub fn nearest_place(spot: Vector) -> Place {
  Place {
    x: spot.x.round().to_int_clamped(0, field_size),
    y: spot.y.round().to_int_clamped(0, field_size),
  }
}

// The heading of its light: 18 when it's on the right, 12 at the top, and 6 on the left.
pub type Sun = Int where 6 <= it <= 18

// A mirror. One that's `sunlit` has a sunbeam aimed at its pivot.
pub data Stand { place: Place, start: Notch, sunlit: Bool }

pub type Lie = across | down
pub type Length = Int where shortest_hedge <= it <= longest_hedge
pub type Shape = tank | shed | hedge(lie: Lie, length: Length)

// A prop other than the tower.
pub data Fixture { place: Place, shape: Shape }

pub fn Fixture.prop(self) -> Prop {
  Place { x, y } = @place
  match @shape {
    :tank => tank(x, y)
    :shed => shed(x, y)
    :hedge(:across, length) => hedge(x, y, length, hedge_thickness)
    :hedge(:down, length) => hedge(x, y, hedge_thickness, length)
  }
}

pub type Stands = List<Stand> where 1 <= it.size <= most_mirrors
pub type Fixtures = List<Fixture> where it.size <= most_props

pub data Layout { sun: Sun, tee: Place, tower: Place, mirrors: Stands, props: Fixtures }

pub fn Layout.of_level(level: Level) -> Layout {
  top = level.props.first_where(prop => prop.kind == :tower) else panic("a level has no tower")
  Layout {
    sun: level.sun,
    tee: place_at(level.tee),
    tower: place_at(top.center),
    mirrors: level.stands(),
    props: level.props.filter_map(fixture_of),
  }
}

fn place_at(point: Point) -> Place { Place { x: point.x / pace, y: point.y / pace } }

fn fixture_of(prop: Prop) -> Fixture? {
  shape: Shape = match prop.kind {
    :tower => return none
    :tank => :tank
    :shed => :shed
    :hedge if prop.width > prop.height => :hedge(:across, prop.width)
    :hedge => :hedge(:down, prop.height)
  }

  Fixture { place: place_at(prop.center), shape }
}

// What a change does to a field. Tanks, sheds and hedges are scenery.
pub type Change = name_only | scenery | more_than_scenery

// If a field's layout stays the same, only its name can have changed.
pub fn Layout.change_to(self, other: Layout) -> Change {
  claim (result == :name_only) == (self == other)
  claim (result != :more_than_scenery) == @is_same_but_for_scenery(other)

  if self == other { return :name_only }
  if (Layout { ..self, props: other.props }) == other { :scenery } else { :more_than_scenery }
}

pub spec fn Layout.is_same_but_for_scenery(self, other: Layout) -> Bool {
  @sun == other.sun and @tee == other.tee and @tower == other.tower and @mirrors == other.mirrors
}

pub fn Layout.tower_prop(self) -> Prop { tower(@tower.x, @tower.y) }

pub fn Layout.plant(self) -> Plant {
  starting_plant(@sun, @mirrors, [@tower_prop()] + @props.map(fixture => fixture.prop()))
}

// A level's or a field's plant, before the first shot.
pub fn starting_plant(sun: Heading, stands: [Stand], take props: List<Prop>) -> Plant {
  Plant {
    sun,
    sunbeams: stands
      .filter(stand => stand.sunlit)
      .map(stand => entry_toward(stand.place.point(), sun)),
    mirrors: stands.map(stand => Mirror(stand.place.point(), stand.start)),
    props,
  }
}

pub fn Layout.start(self) -> Round { Round(@plant(), Vector.from_point(@tee.point())) }

// Something that can be moved. A mirror or a prop is known by its place in the layout's list.
pub type Piece = tee | tower | mirror(Size) | prop(Size)

pub fn Layout.pieces(self) -> List<Piece> {
  List.filled_by(@mirrors.size, index => Piece.mirror(index))
    + [Piece.tee, Piece.tower]
    + List.filled_by(@props.size, index => Piece.prop(index))
}

pub fn Layout.place_of(self, piece: Piece) -> Place {
  match piece {
    :tee => @tee
    :tower => @tower
    :mirror(index) => @mirrors[index].place
    :prop(index) => @props[index].place
  }
}

pub fn Layout.move(edit self, piece: Piece, place: Place) {
  match piece {
    :tee => @tee = place
    :tower => @tower = place
    :mirror(index) => @mirrors[index].place = place
    :prop(index) => @props[index].place = place
  }
}

pub fn Layout.has_room_for_mirror(self) -> Bool { @mirrors.size < most_mirrors }
pub fn Layout.has_room_for_prop(self) -> Bool { @props.size < most_props }

pub fn Layout.can_remove(self, piece: Piece) -> Bool {
  piece is :prop(_) or (piece is :mirror(_) and @mirrors.size > 1)
}

pub fn Layout.remove(edit self, piece: Piece) {
  require @can_remove(piece)

  if piece is :mirror(index) { _ = @mirrors.remove(index) }
  if piece is :prop(index) { _ = @props.remove(index) }
}
