import test_tabs { BrowserTab, css }
import ../helpers { open_game }
import ../rules/aim { Aim }
import ../rules/day { levels }
import ../rules/forecast { Forecast }
import ../rules/round { play_out }
import ./foresight { stops }

// Whether the pointer finds this, and nothing over it, all round a circle.
fn is_whole(tab: BrowserTab, selector: Str, center: Vector, reach: F64) -> Bool {
  for steps in 0..24 {
    place = center + Vector.from_degrees(15.0 * F64(steps)) * reach
    tab.point_at(css(".field"), place.x, place.y)
    if tab.count(css("{selector}:hover")) != 1 { return false }
  }

  true
}

test "the opening forecast's 7, 8 and ball are each shown whole, at any size" with test_tabs {
  set_time_limit(120s)
  (width, height, tag_radius) = each((375, 667, 14.5), (599, 900, 14.5), (1366, 650, 10.0))
  tab = open_game()
  tab.resize(width, height)
  expect tab.texts(css(".current")) == ["7"] and tab.texts(css(".foreseen")) == ["8"]
  expect is_whole(tab, ".current", Vector { x: 380.9, y: 396.3 }, tag_radius - 0.3)
  expect is_whole(tab, ".foreseen", Vector { x: 265.4, y: 348.5 }, tag_radius - 0.3)
  expect is_whole(tab, ".stop", Vector { x: 272.9, y: 382.9 }, 12.2)
}

fn expect_tags_clear(mirror: Mirror, foreseen: Notch, charted: Notch?, balls: [Vector]) {
  placed = place_tags(mirror, foreseen, charted, balls)
  var tags: List<(Notch, Vector)> = [(mirror.notch, placed.current)]
  if foreseen != mirror.notch { tags.push((foreseen, placed.foreseen)) }
  for (_, place) in tags {
    expect balls.all(ball => (ball - Vector.from_point(mirror.pivot) - place).length() > 27.0)
  }

  if charted is some(notch) { tags.push((notch, charted_place(notch))) }
  for index, (notch, place) in tags {
    expect (place.degrees() / 15.0).round().to_int_clamped() % 12 == notch % 12
    expect tags[..index].all(((_, other)) => (other - place).length() > 29.0)
  }
}

test "whatever the aim, each tag is in line with its notch, and clear of the others and the ball" {
  set_time_limit(120s)
  level = levels[each(0..9)]
  var round = level.start()
  for aim in level.record {
    for bearing in 0..720 {
      forecast = Forecast(round, Aim { bearing, power: aim.power })
      for index, mirror in round.plant.mirrors {
        foreseen = forecast.plant.mirrors[index].notch
        expect_tags_clear(mirror, foreseen, none, stops(forecast))
        expect_tags_clear(mirror, foreseen, level.posts[index].charted, stops(forecast))
      }
    }

    play_out(edit round, aim)
  }
}
