import ./aim { Aim }
import ./course { course_of, long_win, short_win }
import ./field { Field }
import ./footprint { footprint }
import ./kept { KeptRound }
import ./layout { Fixture, Layout, Shape, dogleg, place }
import ./replay { replay }
import ./soundness { SoundLayout, free_place }

fn with_prop(shape: Shape, at: Place) -> Layout {
  var layout = dogleg()
  layout.props.push(Fixture { place: at, shape })
  layout
}

fn played(aims: [Aim]) -> Game {
  replay(course_of(dogleg()), aims) else panic("it's won too soon")
}

test "new scenery goes where the maker's round still wins, though the middle is in a beam's way" {
  // These are the three that the workshop adds. A very long hedge would have nowhere clear to go.
  shape = each(Shape.tank, Shape.shed, Shape.hedge(:across, 130))
  for aims in [short_win, long_win] {
    at = free_place(with_prop(shape, place(360, 360)), :prop(3), trail: trail(played(aims)))
    layout = with_prop(shape, at else panic("there's no room"))
    expect Field.with_round(:own("1"), "Dogleg", layout, aims).par() == aims.size
  }
}

test "scenery that's just clear of a round's trail leaves that round as it was" (aims: [Aim; 2]) {
  game = replay(course_of(dogleg()), aims) else return
  kept = KeptRound.of(game) else return
  spots = trail(game)
  for row in 60..=660 by 100 {
    var was_on_trail = false
    for column in 60..=660 {
      layout = with_prop(:tank, place(column, row))
      ground = footprint(layout, :prop(3))
      is_on_trail = spots.any(spot => ground.is_near_place(spot, trail_margin))
      if was_on_trail and not is_on_trail and SoundLayout.of(layout) is not none {
        expect kept.resume(course_of(layout)) is not none
      }

      was_on_trail = is_on_trail
    }
  }
}

test "where a trail leaves no room, new scenery goes where it would with none" {
  layout = with_prop(:tank, place(360, 360))
  everywhere = List.filled_by(37 * 37, cell => place(20 * (cell % 37), 20 * (cell / 37)))
  at = free_place(layout, :prop(3)) else panic("there's no room")
  expect free_place(layout, :prop(3), trail: everywhere) == at
}
