// The same shots, from the same start, always make the same round.
part of replay

proof fn rest_lasts(start: Round, aim: Aim, ticks: Int, more: Int) {
  require 0 <= ticks <= more, not rolled(start, aim, ticks).is_moving()
  claim identical(rolled(start, aim, more), rolled(start, aim, ticks))
  decreases more

  if more > ticks { rest_lasts(start, aim, ticks, more - 1) }
}

proof fn a_shot_ends_one_way(first: Round, second: Round, before: Round, aim: Aim) {
  require is_made_by(first, before, aim), is_made_by(second, before, aim)
  require not first.is_moving(), not second.is_moving()
  claim identical(first, second)

  rest_lasts(before, aim, min(first.ticks, second.ticks), max(first.ticks, second.ticks))
}

proof fn same_shots_agree(first: Game, second: Game, shots: Int) {
  require starts_alike(first, second.course)
  require 0 <= shots <= first.aims.size, shots <= second.aims.size
  require every count in 0..shots { first.aims[count] == second.aims[count] }
  require not round_after(first.earlier, first.round, shots).is_moving()
  require not round_after(second.earlier, second.round, shots).is_moving()
  claim identical(
    round_after(first.earlier, first.round, shots),
    round_after(second.earlier, second.round, shots),
  )
  decreases shots

  if shots > 0 {
    same_shots_agree(first, second, shots - 1)
    a_shot_ends_one_way(
      round_after(first.earlier, first.round, shots),
      round_after(second.earlier, second.round, shots),
      first.earlier[shots - 1],
      first.aims[shots - 1],
    )
  }
}

proof fn same_shots_make_one_game(first: Game, second: Game) {
  require starts_alike(first, second.course), first.aims == second.aims
  require not first.round.is_moving(), not second.round.is_moving()
  claim identical(first.round, second.round) and identical(first.earlier, second.earlier)

  same_shots_agree(first, second, first.aims.size)
  prove every shots in 0..first.earlier.size {
    identical(first.earlier[shots], second.earlier[shots])
  } by {
    same_shots_agree(first, second, shots)
  }
}

// A game that's on its way along a winner's shots is won just when it has played them all.
pub proof fn wins_on_the_same_shot(game: Game, winner: Game) {
  require starts_alike(winner, game.course), winner.aims.starts_with(game.aims)
  require winner.round.is_won(), not game.round.is_moving()
  claim if game.aims.size == winner.aims.size {
    identical(game.round, winner.round)
  } else {
    game.round.can_shoot()
  }

  same_shots_agree(winner, game, game.aims.size)
}
