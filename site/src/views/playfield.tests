import test_tabs { BrowserTab, css, wait }
import ../helpers { aim_at, line_up, notches, open_game }
import ../rules/aim { Aim }
import ../rules/compass { Point }
import ../rules/day { levels }
import ../rules/forecast { Forecast }
import ../rules/light { Beam, Light }
import ../rules/round { Round, play_out }

with test_tabs

// These tests spell places out for themselves, and share no code with the drawings.
fn spelled(place: Vector) -> Text { "{place.x.round_to(1)},{place.y.round_to(1)}" }

fn in_paces(point: Point) -> Vector {
  Vector { x: F64(point.x) / 1000.0, y: F64(point.y) / 1000.0 }
}

fn placed_at(place: Vector) -> Text { "[transform='translate({spelled(place)})']" }

fn through(places: [Vector]) -> Text { "[points='{places.map(spelled).join(" ")}']" }

fn path_of(beam: Beam) -> List<Vector> {
  [in_paces(beam.legs[0].from)] + beam.legs.map(leg => in_paces(leg.end()))
}

// The page draws one of each of these, and nothing else of their kind.
fn expect_just(tab: BrowserTab, kind: Str, selectors: [Text]) {
  expect tab.count(css(kind)) == selectors.size
  expect selectors.filter(selector => tab.count(css(selector)) != 1) == []
}

fn open_level(index: Int) -> BrowserTab {
  tab = open_game()
  tab.click("{index + 1}. {levels[index].name}")
  tab
}

fn expect_round_drawn(tab: BrowserTab, round: Round) {
  (mirrors, light) = (round.plant.mirrors, Light(round.plant))
  expect_just(tab, ".dial", mirrors.map(mirror => ".dial{placed_at(in_paces(mirror.pivot))}"))
  for index, mirror in mirrors {
    group = ".mirror{placed_at(in_paces(mirror.pivot))}"
    expect tab.attribute(css("{group} .arms"), "transform") == "rotate({15 * mirror.notch})"
    expect tab.texts(css("{group} text")) == [["A", "B", "C", "D", "E"][index], "{mirror.notch}"]
  }

  expect tab.count(css(".mirror")) == mirrors.size
  expect_just(
    tab,
    ".outline",
    round.plant.props.map(
      prop => ".prop-{prop.kind.name} .outline{through(prop.corners().map(in_paces))}"
    ),
  )

  expect tab.count(css(".beam")) == light.beams.size
  for index, beam in light.beams {
    group = if beam.reaches_tower() { ".beam.credited" } else { ".beam:not(.credited)" }
    expect tab.texts(css("{group}:has(.core{through(path_of(beam))}) .lens-number"))
      == ["{index + 1}"]
  }

  home = light.beams.count(beam => beam.reaches_tower())
  tower = ".receiver{placed_at(in_paces(round.plant.props[0].center))}"
  expect tab.texts(css("{tower} .tally")) == ["{home}/{light.beams.size}"]
  expect tab.count(css(".receiver")) == 1 and tab.count(css(".receiver.hot")) == min(home, 1)
  expect tab.count(css(".sunburst")) == if round.is_won() { 1 } else { 0 }
  expect_just(tab, ".ball", [".ball{placed_at(round.ball.position)}"])
}

fn expect_forecast_drawn(tab: BrowserTab, round: Round, aim: Aim) {
  forecast = Forecast(round, aim)
  expect_just(tab, ".trail", [".trail{through(forecast.trail)}"])
  stops = forecast.trail[1..=forecast.bumps.size + if forecast.comes_to_rest { 1 } else { 0 }]
  expect_just(tab, ".stop", stops.map(place => ".stop{placed_at(place)}"))

  turned = forecast.plant.mirrors.filter(mirror => not round.plant.mirrors.has(mirror))
  expect tab.texts(css(".foreseen")) == turned.map(mirror => "{mirror.notch}")
  expect_just(
    tab,
    ".ghost-glass",
    turned.map(
      mirror => ".ghost-mirror{placed_at(in_paces(mirror.pivot))} [transform='rotate({15 * mirror.notch})']"
    ),
  )

  beams = Light(round.plant).beams
  expect_just(
    tab,
    ".ghost-beam",
    Light(forecast.plant).beams.filter(beam => not beams.has(beam)).map(beam => {
      kind = if beam.reaches_tower() { ".on-target" } else { ":not(.on-target)" }
      ".ghost-beam{kind}{through(path_of(beam))}"
    }),
  )
}

test "on every level, the field and the forecast are drawn as the rules have them, shot after shot" {
  set_time_limit(120s)
  index = each(0..9)
  tab = open_level(index)
  var round = levels[index].start()
  expect_round_drawn(tab, round)
  for aim in levels[index].record {
    aim_at(tab, aim)
    expect_forecast_drawn(tab, round, aim)
    tab.click("Shoot")
    wait(4s)
    play_out(edit round, aim)
    expect_round_drawn(tab, round)
  }
}

test "a forecast marks where a soft shot will come to rest" {
  tab = open_game()
  line_up(tab, "90", "10")
  expect_forecast_drawn(tab, levels[0].start(), Aim { bearing: 180, power: 10 })
  expect tab.count(css(".stop")) == 1
}

test "a turning mirror is drawn on each notch that it passes, and a passing beam sets off no burst" {
  tab = open_game()
  tab.set_frame_rate(60)
  line_up(tab, "10", "100")
  tab.click("Shoot")
  var seen = List<Text>()
  for _ in 0..50 {
    now = "{notches(tab)[0]} {tab.attribute(css(".arms"), "transform") else ""}"
    if seen.last() != now { seen.push(now) }
    expect tab.count(css(".sunburst")) == 0
    wait(16ms)
  }

  expect seen
    == ["7 rotate(105)", "8 rotate(120)", "9 rotate(135)", "10 rotate(150)", "11 rotate(165)"]
}

test "the keeper faces the shot and waits at the lie, and the ball beckons only when it's ready" {
  aim = Aim { bearing: 20, power: 45 }
  var round = levels[0].start()
  bump = Forecast(round, aim).bumps[0]
  play_out(edit round, aim)

  tab = open_game()
  aim_at(tab, aim)
  expect tab.attribute(css(".keeper > g"), "transform") == "rotate(10) translate(0 33)"
  expect tab.count(css(".beacon")) == 1

  tab.click("Shoot")
  wait(900ms)
  expect tab.attribute(css(".keeper"), "style") == "translate: 240px 570px;"
  expect tab.count(css(".beacon")) == 0
  expect_just(tab, ".ripple", ["{placed_at(bump.place)} > .ripple"])

  wait(4s)
  lie = round.ball.position
  expect tab.attribute(css(".keeper"), "style") == "translate: {lie.x.round()}px {lie.y.round()}px;"
  expect tab.count(css(".beacon")) == 1
}

test "a prop's shadow falls away from the sun" {
  tab = open_level(4)

  // At noon the sun shines straight down the field, and this is the bottom of the tower.
  expect tab.count(css(".shadows[d*='M346,394 374,394 374,417.8 346,417.8z']")) == 1
}

// A box as the browser lays it out, style sheets and all, but in paces. Outlines aren't included.
data Extent { center: Vector, size: Vector }

fn extents(tab: BrowserTab, selector: Str) -> List<Extent> {
  picture = tab.bounding_box(css(".field"))
  tab.bounding_boxes(css(selector)).map(box => {
    size = Vector { x: box.width, y: box.height }
    center = Vector { x: box.x - picture.x, y: box.y - picture.y } + size / 2.0
    Extent { center: center * (788.0 / picture.width) - 34.0, size: size * (788.0 / picture.width) }
  })
}

fn expect_laid_out(tab: BrowserTab, selector: Str, expected: [Extent]) {
  found = extents(tab, selector)
  expect found.size == expected.size
  for i, extent in found {
    expect (extent.center - expected[i].center).length() < 0.2
    expect (extent.size - expected[i].size).length() < 0.2
  }
}

fn square(center: Vector, side: F64) -> Extent {
  Extent { center, size: Vector { x: side, y: side } }
}

// The box round a bar that's 100 paces long.
fn bar(center: Vector, notch: Int, thickness: F64) -> Extent {
  angle = (15.0 * F64(notch)).to_radians()
  (across, down) = (angle.sin().abs(), angle.cos().abs())
  Extent {
    center,
    size: Vector { x: 100.0 * across + thickness * down, y: 100.0 * down + thickness * across },
  }
}

test "in a real browser, each thing has the place and the size that the rules go by" {
  (width, height) = each((1366, 650), (390, 800))
  level = levels[6]
  tab = open_level(6)
  tab.resize(width, height)
  tab.click("Chart")
  pivots = level.posts.map(post => (Vector { x: F64(post.x), y: F64(post.y) }, post))

  expect_laid_out(tab, ".felt", [square(Vector { x: 360.0, y: 360.0 }, 720.0)])
  expect_laid_out(tab, ".rubber", [square(in_paces(level.tee), 24.0)])
  expect_laid_out(tab, ".hub", pivots.map(((pivot, _)) => square(pivot, 20.0)))
  expect_laid_out(tab, ".glass", pivots.map(((pivot, post)) => bar(pivot, post.start, 6.0)))
  expect_laid_out(tab, ".chart-line", pivots.map(((pivot, post)) => bar(pivot, post.charted, 0.0)))
  expect_laid_out(tab, ".outline", level.props.map(prop => Extent {
    center: in_paces(prop.center),
    size: Vector { x: F64(prop.width), y: F64(prop.height) },
  }))

  // The one beam comes in at 45°, and its lens is in the frame behind it.
  expect_laid_out(tab, ".lens", [square(in_paces(level.plant().sunbeams[0]) - 16.0, 21.0)])
}

// A box leaves out an outline, but the browser counts it when it finds what's under the pointer.
fn is_drawn_at(tab: BrowserTab, selector: Str, place: Vector) -> Bool {
  tab.point_at(css(".field"), place.x, place.y)
  tab.count(css("{selector}:hover")) == 1
}

test "in a real browser, the brass and the ball reach as far as the rules go by, outlines and all" {
  set_time_limit(120s)
  (width, height) = each((1500, 1020), (390, 800))
  tab = open_game()
  tab.resize(width, height)

  // The ring that spreads from the ball would sometimes be under the pointer.
  tab.set_reduced_motion(true)

  // These are mirror A, the tee, and where the forecast has this shot stop.
  line_up(tab, "90", "10")
  stop = Forecast(levels[0].start(), Aim { bearing: 180, power: 10 }).trail[1]
  for (selector, center, radius) in [
    (".hub", Vector { x: 320.0, y: 380.0 }, 10.75),
    (".rubber", Vector { x: 240.0, y: 570.0 }, 12.5),
    (".stop", stop, 12.5),
  ] {
    for degrees in [0.0, 90.0, 180.0, 270.0] {
      way = Vector.from_degrees(degrees)
      expect is_drawn_at(tab, selector, center + way * (radius - 0.1))
      expect not is_drawn_at(tab, selector, center + way * (radius + 0.1))
    }
  }
}

test "on every level, each sun's rays are inside the picture, and clear of its round corners" {
  set_time_limit(120s)
  (width, height) = each((1500, 1020), (375, 667))
  tab = open_game()
  tab.resize(width, height)
  for index, level in levels {
    tab.click("{index + 1}. {level.name}")
    suns = extents(tab, ".rays")
    expect suns.size == level.beam_count()
    for sun in suns {
      // A ray goes 2 paces beyond the box, and has a pace to spare. The picture reaches 394 from
      // the field's middle, and its corners take 26 of that.
      (away, reach) = (sun.center - 360.0, sun.size.x / 2.0 + 3.0)
      expect max(away.x.abs(), away.y.abs()) + reach < 394.0
      expect min(away.x.abs(), away.y.abs()) + reach < 394.0 - 26.0
    }
  }
}

test "a pull is drawn under the pointer, with its power, and the forecast follows it" {
  tab = open_game()
  tab.resize(1400, 828)
  tab.point_at(css(".field"), 400.0, 500.0)
  tab.pointer_down()
  tab.point_at(css(".field"), 380.0, 614.0)
  expect tab.attribute(css(".band"), "d") == "M400,500 380,614"
  expect tab.texts(css(".strength")) == ["55%"]
  expect_forecast_drawn(tab, levels[0].start(), Aim { bearing: 20, power: 55 })
}
