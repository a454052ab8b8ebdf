import ./plant { shed }

fn lets_in(sunbeams: [Point]) -> Bool {
  mirrors = [Mirror(at(100, 40), 6)]
  lets_each_beam_in(Plant { sun: 12, sunbeams, mirrors, props: [shed(400, 20)] })
}

test "a sunbeam can't come in with another, in the fence, in a prop or within a mirror's swing" {
  expect lets_in([at(200, 1), at(300, 1)])
  expect not lets_in([at(200, 1), at(300, 1), at(200, 1)])
  expect not lets_in([at(200, 0)])
  expect not lets_in([at(400, 1)])
  expect not lets_in([at(100, 1)])
}
