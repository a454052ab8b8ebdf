import ./compass { at }
import ./mirror { Mirror }
import ./plant { Prop, Surface, shed, tower }

// The sun comes straight down at x = 100.
fn noon(mirrors: [Mirror], props: [Prop]) -> Light {
  Light(Plant { sun: 12, sunbeams: [at(100, 1)], mirrors, props })
}

fn landings(light: Light) -> List<Surface> { light.beams[0].legs.map(leg => leg.lands_on) }

test "a mirror at 45° sends the beam sideways to the tower" {
  light = noon([Mirror(at(100, 300), 9)], [tower(500, 300)])
  expect landings(light) == [:glass(0, 9), :prop(:tower)]
  expect light.beams[0].legs.map(leg => leg.end()) == [at(100, 295), at(465, 295)]
  expect light.credited == [0] and light.is_complete()
}

test "only one notch of the twelve finds the tower" (notch: Notch) {
  expect noon([Mirror(at(100, 300), notch)], [tower(500, 300)]).is_complete() == (notch == 9)
}

test "a shed in the way blocks the beam, before the mirror or after it" {
  mirrors = [Mirror(at(100, 300), 9)]
  expect landings(noon(mirrors, [tower(500, 300), shed(100, 100)])) == [:prop(:shed)]
  after = noon(mirrors, [tower(500, 300), shed(300, 300)])
  expect landings(after) == [:glass(0, 9), :prop(:shed)] and after.credited.is_empty()
}

test "a mirror that's edge on to a beam blocks it" {
  light = noon([Mirror(at(100, 300), 12)], [tower(100, 600)])
  expect landings(light) == [:frame(0)] and light.credited.is_empty()
}

test "a beam that passes from one mirror to another is credited once" {
  light = noon([Mirror(at(100, 300), 9), Mirror(at(400, 300), 9)], [tower(400, 600)])
  expect landings(light) == [:glass(0, 9), :glass(1, 9), :prop(:tower)]
  expect light.credited == [0]
}

test "two beams that share a mirror are each credited, and a third that misses isn't" {
  light = Light(Plant {
    sun: 12,
    sunbeams: [at(90, 1), at(250, 1), at(110, 1)],
    mirrors: [Mirror(at(100, 300), 9)],
    props: [tower(500, 300)],
  })

  expect light.credited == [0, 2] and not light.is_complete()
}

test "a beam that keeps bouncing fades, and isn't credited" {
  corridor = [Mirror(at(100, 300), 12), Mirror(at(110, 300), 12)]
  light = Light(Plant { sun: 6, sunbeams: [at(105, 300)], mirrors: corridor, props: [] })
  expect light.beams[0].legs.size == 24 and light.credited.is_empty()
}
