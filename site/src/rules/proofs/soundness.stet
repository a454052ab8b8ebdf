// What the claims about light take for granted holds on every sound field.
part of soundness

// Each beam comes in on open ground, however the mirrors are turned.
pub proof fn sunbeams_come_in_on_open_ground(layout: Layout) {
  require is_sound(layout)
  claim every entry in layout.plant().sunbeams { is_always_open(entry, layout.plant()) }

  prove every index, stand in layout.mirrors {
    103 <= stand.place.x <= 617 and 103 <= stand.place.y <= 617
  } by {
    prove layout.pieces()[index] == :mirror(index) and has_room_at(layout, index, index)
  }

  tower = layout.mirrors.size + 1
  prove has_room_at(layout, tower, tower)
  prove every index in 0..layout.props.size {
    not footprint(layout, :prop(index)).is_near_fence(30)
  } by {
    prove has_room_at(layout, tower + 1 + index, tower + 1 + index)
  }
}

// No two come in at one place, so none can be credited twice under two numbers.
pub proof fn sunbeams_come_in_apart(layout: Layout, earlier: Int, later: Int) {
  require is_sound(layout), 0 <= earlier < later < layout.mirrors.size
  require layout.mirrors[earlier].sunlit, layout.mirrors[later].sunlit
  claim entry_toward(layout.mirrors[earlier].place.point(), layout.sun)
    != entry_toward(layout.mirrors[later].place.point(), layout.sun)

  prove not crowds(layout.mirrors[later], layout.mirrors[earlier], layout.sun)
}

// In plain numbers: two dials of 73 paces have 30 between them.
pub proof fn dials_have_room(layout: Layout, earlier: Int, later: Int) {
  spec first = layout.mirrors[earlier].place
  spec second = layout.mirrors[later].place

  require is_sound(layout), 0 <= earlier < later < layout.mirrors.size

  claim (first.x - second.x) * (first.x - second.x) + (first.y - second.y) * (first.y - second.y)
    >= 176 * 176

  prove layout.pieces()[earlier] == :mirror(earlier) and layout.pieces()[later] == :mirror(later)
  prove has_room_at(layout, later, later)
  prove not footprint(layout, :mirror(later)).is_near(footprint(layout, :mirror(earlier)), 30)
  keeps_every_spot_apart(
    footprint(layout, :mirror(later)),
    footprint(layout, :mirror(earlier)),
    30,
    (2 * second.x, 2 * second.y),
    (2 * first.x, 2 * first.y),
  )
}
