import ./course { LevelIndex, course_of, long_win }
import ./day { levels }
import ./game { Shooter, settle }
import ./layout { dogleg }

fn after_shots(index: LevelIndex, aims: [Aim], shooter: Shooter = :player) -> Game {
  var game = Game(:level(index), shooter: shooter)
  for aim in aims {
    expect game.shoot(shooter, aim)
    settle(edit game)
  }

  game
}

fn read_back(text: Str, index: LevelIndex) -> Game? {
  (try json.try_decode<KeptRound>(text)).resume(:level(index))
}

fn written(game: Game) -> Text { json.encode(KeptRound.of(game) else panic("it isn't kept")) }

type Step = shoot(Aim) | shoot_and_cancel(Aim, ticks: u8) | take_back
type Steps = List<Step> where it.size <= 8

test "after any shots and Undos, the very round comes back, and on no other level" (
  index: LevelIndex,
  steps: Steps,
) {
  var game = Game(:level(index))
  for step in steps {
    match step {
      :shoot(aim) => if game.shoot(:player, aim) { settle(edit game) }
      :shoot_and_cancel(aim, ticks) => if game.shoot(:player, aim) {
        expect KeptRound.of(game) is none
        for _ in 0..ticks { _ = game.tick() }
        game.take_back()
      }
      :take_back => game.take_back()
    }
  }

  if game.round.shots == 0 or game.round.is_won() {
    expect KeptRound.of(game) is none
    return
  }

  back = read_back(written(game), index) else panic("it didn't come back")
  expect back.round == game.round and back.earlier == game.earlier and back.aims == game.aims
  expect back.course == :level(index) and back.shooter == :player
  expect read_back(written(game), (index + 1) % 9) is none
}

test "only the player's round is kept, from its first shot until it's won" {
  (index, shooter) = (each(0..9), each(Shooter.player, Shooter.keeper))
  record = levels[index].record
  for shots in 0..=record.size {
    is_kept = KeptRound.of(after_shots(index, record[..shots], shooter: shooter)) is not none
    expect is_kept == (shooter == :player and 0 < shots < record.size)
  }
}

test "shots that win, or go on after a win, don't come back, even with their true ending" {
  won = after_shots(0, levels[0].record)
  ball = won.round.ball.position * 1000.0
  kept = KeptRound {
    level: "First Light",
    aims: List.filled(each(1, 2), levels[0].record[0]),
    notches: [9],
    ball: (ball.x.round().to_int_clamped(), ball.y.round().to_int_clamped()),
  }

  expect kept.resume(:level(0)) is none
}

test "a round is dropped if any digit of it is changed, or if it's cut short" {
  text = written(after_shots(8, levels[8].record[..2]))
  expect read_back(text, 8) is not none
  for at, byte in text.bytes {
    expect read_back(text[..at], 8) is none
    if not byte.is_digit() { continue }
    for digit in 0..10 {
      damaged = "{text[..at]}{digit}{text[at + 1..]}"
      expect damaged == text or read_back(damaged, 8) is none
    }
  }
}

test "a round of more than a thousand shots comes back whole" {
  aims = List.filled_by(1002, count => Aim { bearing: 180 + 360 * (count % 2), power: 5 })
  game = after_shots(0, aims)
  expect read_back(written(game), 0)?.earlier == game.earlier
}

test "a field's round comes back on that field, and on no other that's laid out alike" {
  var game = Game(course_of(dogleg()))
  expect game.shoot(:player, long_win[0])
  settle(edit game)
  kept = KeptRound.of(game) else panic("it isn't kept")
  expect kept.resume(game.course)?.round == game.round
  expect kept.resume(course_of(dogleg(), id: each(:own("2"), :sent("1")))) is none
}
