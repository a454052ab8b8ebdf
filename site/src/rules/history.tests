import ./aim { Aim }
import ./course { short_win }
import ./field { Field, after_taps, off_the_shed, there_and_back, won }
import ./game { Game, settle }
import ./layout { Paces, first_light, place }
import ./link { code_of, field_in }

// Does to a copy of First Light what the workshop does.
data Bench { draft: Draft, history: History }

fn Bench.new() -> Bench {
  Bench { draft: Draft { field: Field(:own("1"), "Copy", first_light()) }, history: History() }
}

fn Bench.revise(edit self, revision: Revision) {
  if @history.is_change(@draft, revision) { _ = @history.revise(edit @draft, revision) }
}

fn Bench.change(edit self, make_change: fn(edit Layout)) {
  var layout = copy @draft.field.layout
  make_change(edit layout)
  @revise(:lay_out(layout))
}

fn Bench.rename(edit self) {
  @revise(:rename(if @draft.field.name == "Copy" { "Elbow" } else { "Copy" }))
}

fn Bench.undo(edit self) { @revise(:undo) }

type ShedPlace = at_home | nudged | in_a_beam | by_the_tower | by_the_tee | on_the_fence

table spot_for(shed: ShedPlace) -> (Paces, Paces) {
  :at_home      => (570, 140)
  :nudged       => (571, 140)
  :in_a_beam    => (570, 380)
  :by_the_tower => (320, 240)
  :by_the_tee   => (340, 570)
  :on_the_fence => (720, 140)
}

fn Bench.move_shed(edit self, to: ShedPlace) {
  @change(it => it.move(:prop(0), place(spot_for(to).0, spot_for(to).1)))
}

type Attempt = straight | banked | roundabout | overlong | overshot | tap | push | pull | restart

fn shots_for(attempt: Attempt) -> List<Aim> {
  match attempt {
    :straight => after_taps(2, short_win[..1])
    :banked => off_the_shed
    :roundabout => there_and_back
    :overlong => after_taps(10, short_win[..1])
    :overshot => short_win[..1] + after_taps(1, [])
    :tap => after_taps(1, [])
    :push => there_and_back[..1]
    :pull => [Aim { bearing: 540, power: 30 }]
    :restart => []
  }
}

// Plays from the tee, if the field is sound, until it's won or the shots run out.
fn Bench.play(edit self, attempt: Attempt) {
  var game = Game(@draft.field.course() else return)
  for aim in shots_for(attempt) {
    _ = game.shoot(:player, aim)
    settle(edit game)
  }

  game.forget_shot()
  @draft.round = KeptRound.of(game)
  if game.round.is_won() {
    @draft.field.record_win(game)
    @history.note_win(Win.of(game))
  }
}

test "undoing several changes of scenery keeps just what undoing them as one would" (
  first: [Attempt; 2],
  ends: (ShedPlace, ShedPlace),
  between: [ShedPlace; 3],
  since: [Attempt; 2],
) {
  if ends.0 == ends.1 { return }
  var direct = Bench()
  direct.play(first[0])
  direct.move_shed(ends.0)
  direct.play(first[1])
  layout = copy direct.draft.field.layout
  direct.history = History()

  var roundabout = copy direct
  for at in between { roundabout.move_shed(at) }
  roundabout.rename()
  var ends_as = List<Draft>()
  for bench in [direct, roundabout] {
    var undone = copy bench
    undone.move_shed(ends.1)
    for attempt in since { undone.play(attempt) }
    while undone.history.can_undo() { undone.undo() }
    ends_as.push(undone.draft)
  }

  expect ends_as[0].field.layout == layout and ends_as[0].field == ends_as[1].field

  // A round that a place in between let win was ended by that change, so Undo has to give it back.
  was_ended = roundabout.draft.round != direct.draft.round
  expect ends_as[1].round == if was_ended { direct.draft.round } else { ends_as[0].round }
}

test "a win that's made between two changes outlasts both Undos, though another replaced it" {
  var bench = Bench()
  bench.move_shed(:nudged)
  bench.play(:roundabout)
  bench.move_shed(:by_the_tee)
  bench.play(:banked)
  for _ in 0..2 {
    bench.undo()
    expect bench.draft.field.makers_round() == there_and_back
  }
}

test "a shot between two Undos doesn't lose a win that the first of them couldn't keep" {
  var bench = Bench()
  bench.play(:straight)
  for at in [ShedPlace.by_the_tee, ShedPlace.nudged] { bench.move_shed(at) }
  bench.play(:roundabout)
  bench.undo()
  expect bench.draft.field.par() == 5
  bench.play(:tap)
  bench.undo()
  expect bench.draft.field.par() == 3 and bench.draft.resumed()?.aims == shots_for(:tap)
}

type Move = shed(ShedPlace) | nudge_tower | rename | play(Attempt) | undo

test "however a field is tidied, won and undone, it reloads as it was, and its link can be won" (
  moves: [Move; 16],
) {
  var bench = Bench(), earlier_fields = List<Field>()
  for move in moves {
    before = copy bench.draft.field
    match move {
      :shed(at) => bench.move_shed(at)
      :nudge_tower => bench.change(it => it.tower.x += 1)
      :rename => bench.rename()
      :play(attempt) => bench.play(attempt)
      :undo => bench.undo()
    }

    field = copy bench.draft.field
    if move is :undo {
      earlier = earlier_fields.pop() else before
      expect field.layout == earlier.layout and field.par_lost_since(earlier) is none
    } else if (field.name, field.layout) != (before.name, before.layout) {
      earlier_fields.push(before)
    }

    expect Field.with_round_and_best(field.id, field.name, field.layout, field.aims, field.best)
      == field
    if code_of(field) is some(code) {
      sent = field_in(code) else panic("its link is refused")
      expect sent.layout == field.layout and won(sent, field.aims).round.shots == field.par()
    }
  }
}

// The shed is in the winning beam's way, so these shots are left half played.
fn blocked(attempt: Attempt) -> Bench {
  var bench = Bench()
  bench.move_shed(:by_the_tower)
  bench.play(attempt)
  expect bench.draft.resumed() is not none
  bench
}

test "scenery lets a half-played round win on its first winning shot, and Undo takes that back" {
  (attempt, par, best) = each<(Attempt, Int?, Int)>(
    (Attempt.roundabout, some(3), 3),
    (Attempt.overshot, some(1), 1),
    (Attempt.overlong, none, 21),
  )
  var bench = blocked(attempt)
  before = copy bench.draft
  if each(false, true) { bench.move_shed(:on_the_fence) }
  bench.move_shed(:nudged)
  expect bench.draft.field.par() == par and bench.draft.field.best == best
  expect bench.draft.round is none
  while bench.draft.field.layout != before.field.layout { bench.undo() }
  expect bench.draft == before
}

test "a round that scenery lets win is over, even if it's longer than the par, which stays" {
  var bench = Bench()
  bench.play(:roundabout)
  bench.move_shed(:by_the_tower)
  bench.play(:straight)
  var draft = copy bench.draft
  expect draft.lay_out(first_light()) == SceneryWin { shots: 5, is_new_par: false }
  expect draft.field.makers_round() == there_and_back and draft.round is none
}

test "Undo gives back a round that scenery finished, in place of one begun since" {
  var bench = blocked(:roundabout)
  before = copy bench.draft
  bench.move_shed(:nudged)
  bench.move_shed(:by_the_tower)
  bench.play(:tap)
  for _ in 0..2 { bench.undo() }
  expect bench.draft == before
}

test "an Undo that takes the shed out of the beam's way lets the round win too" {
  var bench = blocked(:roundabout)
  expect bench.history.revise(edit bench.draft, :undo) == SceneryWin { shots: 3, is_new_par: true }
  expect bench.draft.field.makers_round() == there_and_back and bench.draft.round is none
}

test "a round's win counts at an Undo that also brings back the round from before it" {
  var bench = Bench()
  bench.play(:pull)
  before = copy bench.draft
  bench.move_shed(:by_the_tower)
  bench.change(it => it.props[1].place = place(120, 570))
  bench.play(:overshot)
  for _ in 0..2 { bench.undo() }
  expect bench.draft.field.par() == 1 and bench.draft.round == before.round
}

test "Undo takes back a par that scenery gave, but keeps a longer win that was played since" {
  var bench = Bench()
  bench.play(:banked)
  before = copy bench.draft
  bench.move_shed(:by_the_tee)
  bench.play(:straight)
  expect bench.draft.field.makers_round() == off_the_shed
  bench.undo()
  expect bench.draft.field.par() == 5 and bench.draft.round == before.round
}
