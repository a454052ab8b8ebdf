import ./rules/compass { at }
import ./rules/mirror { Lever }
import ./rules/ray { Leg }
import ./rules/vector { Vector }

fn hit(mirror: Size, lever: Lever, force: i16) -> Bump {
  Bump { target: :mirror(mirror, :on_glass(lever, force)), place: Vector {}, speed: 1.0 }
}

const pivot_hit = Bump { target: :mirror(0, :on_pivot), place: Vector {}, speed: 1.0 }

expect outcome([Bump { target: :fence, place: Vector {}, speed: 1.0 }]) == "No mirror is struck."
expect outcome([pivot_hit]) == "A is hit on its pivot, and holds."
expect outcome([pivot_hit, hit(0, 40, 20)]) == "A is hit too lightly to turn."
expect outcome([hit(0, 50, 150), hit(0, -50, 150)]) == "A turns, and is knocked back."

test "a mirror's blows are added up, and mirrors are named in the order that they were struck" {
  expect outcome([hit(2, 50, 400), hit(1, -50, 150), hit(2, -50, 150)])
    == "C turns 2 clicks clockwise. B turns 1 click counterclockwise."
}

expect against_par(3, 3) == "That took 3 shots, which is par."
expect against_par(7, 3) == "That took 7 shots, 4 over par."

test "a route tells a mirror's glass from its edge" {
  surfaces: List<Surface> = [:glass(2, 5), :glass(0, 9), :frame(1)]
  legs = surfaces.map(lands_on => Leg { from: at(0, 0), toward: 0, paces: 1, lands_on })
  expect route(Beam { legs }) == "C → A → edge of B"
}
