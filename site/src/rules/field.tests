import ./course { course_of, long_win, short_win }
import ./game { Shooter }
import ./layout { dogleg, first_light, place }

pub fn won(field: Field, aims: [Aim]) -> Game {
  game = replay(field.course() else panic("it's unsound"), aims) else panic("it was won too soon")
  expect game.round.is_won()
  game
}

// Each pair of taps leaves the ball where it was.
pub fn after_taps(pairs: Int, aims: [Aim]) -> List<Aim> {
  List.filled_by(2 * pairs, count => Aim { bearing: 180 + 360 * (count % 2), power: 5 }) + aims
}

fn own_dogleg() -> Field { Field(:own("1"), "Dogleg", dogleg()) }

test "the shortest win is the maker's round, and gives the par and the chart" {
  var field = own_dogleg()
  expect field.par() is none and field.chart() is none and field.makers_round() == []
  for (aims, par) in [(long_win, 3), (short_win, 2), (long_win, 2)] {
    field.record_win(won(field, aims))
    expect field.par() == par and field.best == par and field.chart() == some([9, 10])
  }

  expect field.makers_round() == short_win
}

test "a win that's only as short leaves the maker's round as it is" {
  var field = Field(:own("1"), "Copy", first_light())
  for power in [55, 56] { field.record_win(won(field, [Aim { bearing: 20, power }])) }
  expect field.makers_round() == [Aim { bearing: 20, power: 55 }]
}

test "a win of 21 shots is a score but no par, and one of 20 is both" {
  var field = own_dogleg()
  field.record_win(won(field, after_taps(9, long_win)))
  expect field.par() is none and field.best == 21
  field.record_win(won(field, after_taps(9, short_win)))
  expect field.par() == 20 and field.best == 20
}

fn par_of(aims: [Aim]) -> Int? { Field(:sent("a"), "Dogleg", dogleg(), aims: aims).par() }

test "shots give a par only if they win on the last, and are 20 at most" {
  expect par_of(short_win) == 2 and par_of(after_taps(9, short_win)) == 20
  expect par_of(after_taps(9, long_win)) is none
  expect par_of(short_win[..1]) is none and par_of(short_win + short_win[..1]) is none
}

test "beating a sent field's par doesn't change it" {
  var field = Field(:sent("a"), "Dogleg", dogleg(), aims: long_win)
  field.record_win(won(field, short_win))
  expect field.par() == 3 and field.best == 2
}

test "only the player's finished win counts, and only on that very field" {
  var field = own_dogleg(), moved = own_dogleg(), layout = dogleg()
  layout.move(:prop(0), place(571, 140))
  moved.lay_out(layout)
  var keepers = Game(course_of(dogleg()), shooter: :keeper)
  for aim in short_win {
    expect keepers.shoot(:keeper, aim)
    while keepers.round.is_moving() { _ = keepers.tick() }
  }

  field.record_win(keepers)
  field.record_win(Game(course_of(dogleg())))
  field.record_win(won(moved, short_win))
  field.record_win(won(Field(:own("2"), "Dogleg", dogleg()), short_win))
  expect field == own_dogleg()
}

test "only a real change to the layout drops the par, and taking it back restores that" {
  var field = own_dogleg(), layout = dogleg()
  field.record_win(won(field, short_win))
  field.rename("Elbow")
  field.lay_out(layout)
  expect field.par() == 2

  before = copy field
  layout.move(:prop(0), place(571, 140))
  field.lay_out(layout)
  expect field.par() is none and field.best is none and field.name == "Elbow"
  field.take_back(before)
  expect field == before
}

test "taking back a new name keeps a par that was earned since" {
  var field = own_dogleg()
  field.rename("Elbow")
  field.record_win(won(field, short_win))
  field.take_back(own_dogleg())
  expect field.name == "Dogleg" and field.par() == 2
}

expect Name.of("") is none and Name.of("a".repeat(25)) is none
expect Name.of("é".repeat(24)) is not none
