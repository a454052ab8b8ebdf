expect Aim.from_pull(Vector { y: 111.0 }) == Aim { bearing: 0, power: 53 }
expect Aim.from_pull(Vector { x: -500.0, y: -500.0 }) == Aim { bearing: 270, power: 100 }
expect Aim.from_pull(Vector { x: 16.0 }) == Aim { bearing: 540, power: 5 }
expect Aim.from_pull(Vector { x: 10.0, y: 10.0 }) is none

test "a nudge wraps the bearing round, and stops at the ends of the power" {
  aim = Aim { bearing: 1, power: 98 }
  expect aim.nudged(half_degrees: -3, power: 5) == Aim { bearing: 718, power: 100 }
  expect aim.nudged(power: -200).power == 5
}
