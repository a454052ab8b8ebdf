import ./compass { at }

const near = Wall { from: at(100, 0), to: at(100, 50), surface: :prop(:shed) }
const far = Wall { from: at(200, 200), to: at(200, 0), surface: :fence }

fn landing(from: Point, toward: Heading) -> (Point, Surface)? {
  cast(from, toward, [far, near]).map(leg => (leg.end(), leg.lands_on))
}

test "light stops just short of the nearest wall, from either side" {
  expect landing(at(0, 20), 6) == some((at(99, 20), Surface.prop(:shed)))
  expect landing(at(150, 20), 18) == some((at(101, 20), Surface.prop(:shed)))
}

test "the very end of a wall stops light, and a pace further along it doesn't" {
  expect landing(at(0, 50), 6) == some((at(99, 50), Surface.prop(:shed)))
  expect landing(at(0, 51), 6) == some((at(199, 51), Surface.fence))
}

test "a wall that's behind the light, or runs beside it, doesn't stop it" {
  expect landing(at(0, 20), 18) is none
  expect landing(at(50, 20), 12) is none
}
