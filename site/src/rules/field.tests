import ./course { course_of, long_win, short_win }
import ./game { Shooter, settle }
import ./layout { Fixture, Paces, Stand, dogleg, first_light, place }

pub fn won(field: Field, aims: [Aim]) -> Game {
  game = replay(field.course() else panic("it's unsound"), aims) else panic("it was won too soon")
  expect game.round.is_won()
  game
}

// Each pair of taps leaves the ball where it was.
pub fn after_taps(pairs: Int, aims: [Aim]) -> List<Aim> {
  List.filled_by(2 * pairs, count => Aim { bearing: 180 + 360 * (count % 2), power: 5 }) + aims
}

fn wins_of(aims: [Aim]) -> List<Win> { [Win { shots: aims.size, aims }] }

fn own_dogleg() -> Field { Field(:own("1"), "Dogleg", dogleg()) }

test "the shortest win is the maker's round, and gives the par and the chart" {
  var field = own_dogleg()
  expect field.par() is none and field.chart() is none and field.makers_round() == []
  for (aims, par) in [(long_win, 3), (short_win, 2), (long_win, 2)] {
    field.record_win(won(field, aims))
    expect field.par() == par and field.best == par and field.chart() == some([9, 10])
  }

  expect field.makers_round() == short_win
}

test "a win that's only as short leaves the maker's round as it is" {
  var field = Field(:own("1"), "Copy", first_light())
  for power in [55, 56] { field.record_win(won(field, [Aim { bearing: 20, power }])) }
  expect field.makers_round() == [Aim { bearing: 20, power: 55 }]
}

test "a win of 21 shots is a score but no par, and one of 20 is both" {
  var field = own_dogleg()
  field.record_win(won(field, after_taps(9, long_win)))
  expect field.par() is none and field.best == 21
  field.record_win(won(field, after_taps(9, short_win)))
  expect field.par() == 20 and field.best == 20
}

fn par_of(aims: [Aim]) -> Int? { Field.with_round(:sent("a"), "Dogleg", dogleg(), aims).par() }

test "shots give a par only if they win on the last, and are 20 at most" {
  expect par_of(short_win) == 2 and par_of(after_taps(9, short_win)) == 20
  expect par_of(after_taps(9, long_win)) is none
  expect par_of(short_win[..1]) is none and par_of(short_win + short_win[..1]) is none
}

test "beating a sent field's par doesn't change it" {
  var field = Field.with_round(:sent("a"), "Dogleg", dogleg(), long_win)
  field.record_win(won(field, short_win))
  expect field.par() == 3 and field.best == 2
}

test "only the player's finished win counts, and only on that very field" {
  var field = own_dogleg(), moved = own_dogleg(), layout = dogleg()
  layout.move(:prop(0), place(571, 140))
  moved.lay_out(layout)
  var keepers = Game(course_of(dogleg()), shooter: :keeper)
  for aim in short_win {
    expect keepers.shoot(:keeper, aim)
    settle(edit keepers)
  }

  field.record_win(keepers)
  field.record_win(Game(course_of(dogleg())))
  field.record_win(won(moved, short_win))
  field.record_win(won(Field(:own("2"), "Dogleg", dogleg()), short_win))
  expect field == own_dogleg()
}

test "only a real change to more than scenery drops the par, and taking it back restores that" {
  var field = own_dogleg(), layout = dogleg()
  field.record_win(won(field, short_win))
  field.rename("Elbow")
  field.lay_out(layout)
  expect field.par() == 2

  before = copy field
  match each(0..8) {
    0 => layout.move(:mirror(1), place(111, 504))
    1 => layout.move(:tee, place(241, 570))
    2 => layout.move(:tower, place(321, 140))
    3 => layout.sun = 17
    4 => layout.mirrors[1].start = 11
    5 => layout.mirrors[1].sunlit = false
    6 => layout.remove(:mirror(1))
    else => layout.mirrors.push(Stand { place: place(600, 270), start: 12, sunlit: false })
  }

  field.lay_out(layout)
  expect field == Field(:own("1"), "Elbow", layout)
  field.take_back(before, [])
  expect field == before
}

test "taking back a new name keeps a par that was earned since" {
  var field = own_dogleg()
  field.rename("Elbow")
  field.record_win(won(field, short_win))
  field.take_back(own_dogleg(), wins_of(short_win))
  expect field.name == "Dogleg" and field.par() == 2
}

fn with_shed_at(x: Paces, y: Paces) -> Layout {
  var layout = dogleg()
  layout.move(:prop(0), place(x, y))
  layout
}

fn dogleg_won_by(aims: [Aim]) -> Field {
  var field = own_dogleg()
  field.record_win(won(field, aims))
  field
}

test "scenery that's out of the way keeps the par, the chart and the best score" {
  var field = dogleg_won_by(short_win), layout = dogleg()
  match each(0..4) {
    0 => layout.move(:prop(0), place(571, 140))
    1 => layout.props.clear()
    2 => layout.props[2].shape = :hedge(:down, 60)
    else => layout.props.push(Fixture { place: place(600, 270), shape: :tank })
  }

  field.lay_out(layout)
  expect field.layout == layout and field.makers_round() == short_win
  expect field.par() == 2 and field.best == 2 and field.chart() == some([9, 10])
}

test "scenery in a beam's way, or too near the fence, sets the par aside until it's moved on" {
  var field = dogleg_won_by(short_win)
  field.lay_out(each(with_shed_at(570, 380), with_shed_at(643, 140)))
  expect field.par() is none and field.best is none and field.chart() is none
  expect field.has_round_set_aside()
  field.lay_out(with_shed_at(570, 300))
  expect field.par() == 2 and field.best == 2 and field.chart() == some([9, 10])
  expect not field.has_round_set_aside() and not own_dogleg().has_round_set_aside()
}

test "a round that's set aside goes with a change to a mirror, even one that's put back" {
  var field = dogleg_won_by(short_win), layout = with_shed_at(570, 380)
  field.lay_out(layout)
  layout.mirrors[1].start = 11
  field.lay_out(layout)
  field.lay_out(dogleg())
  expect field == own_dogleg()
}

test "a best score of 21 shots outlasts any scenery, and its Undo" {
  var field = dogleg_won_by(after_taps(9, long_win))
  before = copy field
  field.lay_out(each(with_shed_at(571, 140), with_shed_at(570, 380)))
  expect field.best == 21 and field.par() is none
  field.take_back(before, [])
  expect field == before
}

test "taking back a change of scenery keeps the shorter of the wins from before and since" {
  (first, second) = each((long_win, short_win), (short_win, long_win))
  var field = dogleg_won_by(first)
  before = copy field
  field.lay_out(with_shed_at(600, 140))
  field.record_win(won(field, second))
  field.take_back(before, wins_of(second))
  expect field == dogleg_won_by(short_win)
}

// On First Light, the first wins only off a shed at 340, 570, and the second only without one.
pub const off_the_shed: List<Aim> = [
  Aim { bearing: 180, power: 30 },
  Aim { bearing: 60, power: 55 },
]

pub const there_and_back: List<Aim> = [
  Aim { bearing: 180, power: 30 },
  Aim { bearing: 540, power: 30 },
  Aim { bearing: 20, power: 55 },
]

fn with_shed_by_the_tee() -> Layout {
  var layout = first_light()
  layout.move(:prop(0), place(340, 570))
  layout
}

test "scenery in the ball's way sets the par aside, and Undo prefers it to a win that needs that" {
  var field = Field(:own("1"), "Copy", first_light())
  field.record_win(won(field, there_and_back))
  before = copy field
  field.lay_out(with_shed_by_the_tee())
  expect field.course() is not none and field.par() is none
  field.record_win(won(field, off_the_shed))
  expect field.par() == 2
  field.take_back(before, wins_of(off_the_shed))
  expect field == before
}

test "Undo sets aside a win that needs the scenery that it takes away" {
  before = Field(:own("1"), "Copy", first_light())
  var field = copy before
  field.lay_out(with_shed_by_the_tee())
  field.record_win(won(field, off_the_shed))
  field.take_back(before, wins_of(off_the_shed))
  expect field.par() is none and field.best is none
  field.lay_out(with_shed_by_the_tee())
  expect field.par() == 2 and field.best == 2
}

test "of two wins that are as short, taking back a change of scenery keeps the earlier" {
  var field = Field(:own("1"), "Copy", first_light())
  field.record_win(won(field, [Aim { bearing: 60, power: 5 }, Aim { bearing: 20, power: 55 }]))
  before = copy field
  var since = Field(:own("1"), "Copy", with_shed_by_the_tee())
  since.record_win(won(since, [Aim { bearing: 40, power: 5 }, Aim { bearing: 20, power: 55 }]))
  since.take_back(before, wins_of(since.aims))
  expect since == before
}

expect Name.of("") is none and Name.of("a".repeat(25)) is none
expect Name.of("é".repeat(24)) is not none
