import ./rules/aim { Aim }
import ./rules/ball { Ball }
import ./rules/compass { at }
import ./rules/mirror { Lever, Mirror, Notch }
import ./rules/model { along_and_out }
import ./rules/plant { Plant }
import ./rules/ray { Leg }
import ./rules/vector { Vector }

fn hit(mirror: Size, lever: Lever, force: i16) -> Bump {
  Bump { target: :mirror(mirror, :on_glass(lever, force)), place: Vector {}, speed: 1.0 }
}

const pivot_hit = Bump { target: :mirror(0, :on_pivot), place: Vector {}, speed: 1.0 }

expect outcome([Bump { target: :fence, place: Vector {}, speed: 1.0 }]) == "No mirror is struck."
expect outcome([pivot_hit]) == "A is hit on its pivot, and holds."
expect outcome([pivot_hit, hit(0, 40, 20)]) == "A is hit too lightly to turn."
expect outcome([hit(0, 50, 150), hit(0, -50, 150)]) == "A turns, and is knocked back."

test "a mirror's blows are added up, and mirrors are named in the order that they were struck" {
  expect outcome([hit(2, 50, 400), hit(1, -50, 150), hit(2, -50, 150)])
    == "C turns 2 clicks clockwise. B turns 1 click counterclockwise."
}

// Right beside the brass, it takes a little over 360 paces a second to give a click.
test "the reason that's given for a mirror's holding is true of the ball that struck it" (
  notch: Notch,
  aim: Aim,
) {
  mirror = Mirror(at(360, 360), notch)
  plant = Plant { sun: 12, sunbeams: [], mirrors: [mirror], props: [] }
  (pivot, sideways) = (Vector { x: 360.0, y: 360.0 }, Vector.from_degrees(aim.degrees() + 90.0))
  for offset in -66..=66 {
    position = pivot - aim.direction() * 66.0 + sideways * F64(offset)
    var ball = Ball { position, velocity: aim.velocity() }
    while ball.is_rolling() and (ball.position - pivot).length() < 100.0 {
      bump = ball.roll(plant) else continue
      (along, out) = along_and_out(mirror, ball.position.x, ball.position.y)
      words = outcome([bump])
      if words.contains("too lightly") { expect bump.speed < 365.0 }
      if words.contains("end on") { expect along.abs() - 50.0 > out.abs() }
      if words.contains("pivot") { expect along.abs() < 23.25 }
    }
  }
}

expect against_par(3, 3) == "That took 3 shots, which is par."
expect against_par(7, 3) == "That took 7 shots, 4 over par."

test "a route tells a mirror's glass from its edge" {
  surfaces: List<Surface> = [:glass(2, 5), :glass(0, 9), :frame(1)]
  legs = surfaces.map(lands_on => Leg { from: at(0, 0), toward: 0, paces: 1, lands_on })
  expect route(Beam { legs }) == "C → A → edge of B"
}

test "a refusal says what's allowed" {
  expect Refusal.all.map(what_is_allowed) == [
    "A place is a whole number of paces, from 0 to 720.",
    "A hedge's length is a whole number of paces, from 60 to 420.",
    "A name has 1 to 24 characters.",
  ]
}
