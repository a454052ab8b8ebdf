// The levels' rules, tried on fields that anyone might build.
import ./aim { Aim, Power }
import ./game { Game, settle }
import ./layout { Fixture, Layout, Stand, dogleg, place }
import ./light { Light }
import ./mirror { Mirror, Notch }
import ./model { is_in_prop, is_solid, paces }
import ./round { tick_beside_model }
import ./soundness { scattered }

// A shot as the page's sliders give it.
pub fn shot(degrees: Int, power: Power) -> Aim {
  Aim { bearing: (2 * degrees).floor_mod(720), power }
}

// Two ways to win Dogleg.
pub const long_win: List<Aim> = [shot(10, 55), shot(-75, 40), shot(-104, 40)]
pub const short_win: List<Aim> = [shot(10, 55), shot(-68, 50)]

pub fn course_of(layout: Layout, id: FieldId = :own("1")) -> Course {
  :field(id, SoundLayout.of(layout) else panic("it isn't sound"))
}

// It has all the pieces that a field can, most of them as close together as they may be.
pub fn crowded() -> Layout {
  Layout {
    sun: 13,
    tee: place(650, 50),
    tower: place(656, 656),
    mirrors: List.filled_by(6, i => Stand {
      place: place(103 + 176 * (i % 3), 103 + 176 * (i / 3)),
      start: 2 * i + 1,
      sunlit: true,
    }),
    props: [
      Fixture { place: place(571, 240), shape: :hedge(:down, 419) },
      Fixture { place: place(240, 395), shape: :hedge(:across, 420) },
      Fixture { place: place(78, 470), shape: :shed },
      Fixture { place: place(204, 470), shape: :shed },
      Fixture { place: place(311, 467), shape: :tank },
      Fixture { place: place(399, 467), shape: :tank },
      Fixture { place: place(643, 200), shape: :tank },
      Fixture { place: place(300, 560), shape: :hedge(:across, 60) },
    ],
  }
}

test "Dogleg's long win turns A to 9, and then B a notch at a time to 10" {
  var game = Game(course_of(dogleg())), seen = List<List<Notch>>()
  for aim in long_win {
    expect game.shoot(:player, aim)
    settle(edit game)
    seen.push(game.round.plant.mirrors.map(mirror => mirror.notch))
  }

  expect seen == [[9, 12], [9, 11], [9, 10]] and game.is_players_win()
}

fn expect_true_shots(layout: Layout, aims: [Aim]) {
  var round = course_of(layout).start()
  for aim in aims {
    if not round.shoot(aim) { break }
    while round.is_moving() {
      tick_beside_model(edit round)
      expect round.ticks <= 4 * 240
      expect not is_solid(round.plant, round.ball.position.x, round.ball.position.y)
    }
  }
}

test "on any sound field, a shot stops on open ground, with each blow as the model measures it" (
  seed: u64,
  aims: [Aim; 4],
) {
  expect_true_shots(scattered(seed), aims)
}

test "that holds on a crowded field too, from among its mirrors or its props" (aims: [Aim; 4]) {
  for tee in [place(191, 191), place(367, 191), place(650, 50), place(500, 520)] {
    expect_true_shots(Layout { ..crowded(), tee }, aims)
  }
}

test "on any sound field and notches, a beam crosses open ground, and counts just at the tower" (
  seed: u64,
  notches: [Notch; 6],
) {
  var plant = scattered(seed).plant()
  for index in 0..plant.mirrors.size {
    plant.mirrors[index] = Mirror(plant.mirrors[index].pivot, notches[index])
  }

  light = Light(plant)
  for number, beam in light.beams {
    for leg in beam.legs {
      for step in 0..=leg.paces {
        spot = leg.from.moved(leg.toward, step)
        expect not is_solid(plant, paces(spot.x), paces(spot.y))
      }
    }

    last = beam.legs.last() else panic("a beam has no legs")
    beyond = last.end().moved(last.toward, 2)
    is_at_tower = is_in_prop(plant.props[0], paces(beyond.x), paces(beyond.y))
    expect light.credited.has(number) == is_at_tower
  }
}
