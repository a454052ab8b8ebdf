import ./day { levels }
import ./light { Light }

pub fn place(x: Paces, y: Paces) -> Place { Place { x, y } }

pub fn first_light() -> Layout { Layout.of_level(levels[0]) }

// First Light with a second mirror, which can be won in two shots or in three.
pub fn dogleg() -> Layout {
  var layout = first_light()
  layout.mirrors.push(Stand { place: place(110, 504), start: 12, sunlit: true })
  layout
}

test "a copy of a level starts just as the level does" {
  level = levels[each(0..9)]
  expect Layout.of_level(level).start() == level.start()
}

test "a piece that's moved is in its new place, and no other piece moves" (
  layout: Layout,
  to: Place,
) {
  for piece in layout.pieces() {
    var moved = copy layout
    moved.move(piece, to)
    for other in layout.pieces() {
      expect moved.place_of(other) == if other == piece { to } else { layout.place_of(other) }
    }
  }
}

test "the tee, the tower and the last mirror can't be removed" {
  var layout = dogleg()
  expect layout.pieces().filter(piece => not layout.can_remove(piece)) == [:tee, :tower]
  layout.remove(:mirror(0))
  layout.remove(:prop(1))
  expect layout.mirrors.map(stand => stand.place) == [place(110, 504)]
  expect layout.props.map(fixture => fixture.shape) == [:shed, :hedge(:across, 130)]
  expect not layout.can_remove(:mirror(0))
}

test "the beams of any layout can be traced, however it's heaped up" (layout: Layout) {
  expect Light(layout.plant()).beams.size == layout.mirrors.count(stand => stand.sunlit)
}

test "a sunbeam can be aimed at a mirror that stands on the fence" {
  var layout = first_light()
  layout.move(:mirror(0), place(each(0, 360, 720), each(0, 360, 720)))
  for sun in 6..=18 {
    layout.sun = sun
    expect Light(layout.plant()).beams.size == 1
  }
}

test "a change is of the name only, of scenery, or of more, whatever else goes with it" {
  var layout = dogleg()
  expect dogleg().change_to(layout) == :name_only
  layout.move(:prop(0), place(571, 140))
  expect dogleg().change_to(layout) == :scenery
  layout.move(each(Piece.tee, Piece.tower, Piece.mirror(1)), place(1, 1))
  expect dogleg().change_to(layout) == :more_than_scenery
}
