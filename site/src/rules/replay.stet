// Makes a round again from its shots.
import ./aim { Aim }
import ./course { Course }
import ./game { Game, is_made_by, rolled, round_after }
import ./round { Round }

part proofs/replay

pub spec fn starts_alike(game: Game, course: Course) -> Bool {
  identical(game.course.start(), course.start())
}

// Takes these shots from the tee, and stops early only if one of them wins.
fn play_until_won(course: Course, aims: [Aim]) -> Game {
  claim result.course == course and result.shooter == :player and not result.round.is_moving()
  claim aims.starts_with(result.aims) and (result.aims == aims or result.round.is_won())

  var game = Game(course)
  for count, aim in aims {
    invariant game.aims == aims[..count] and not game.round.is_moving()

    if not game.shoot(:player, aim) { break }
    while game.round.is_moving() { _ = game.tick() }
  }

  game.forget_shot()
  game
}

// The round as all of these shots leave it. It's none if it's won before the last of them.
pub fn replay(course: Course, aims: [Aim]) -> Game? {
  claim if result is some(back) {
    back.course == course
      and back.shooter == :player
      and back.aims == aims
      and not back.round.is_moving()
  }

  // Shots that were once played lead to that very round, with each one that Undo goes back to.
  claim every left: Game {
    if starts_alike(left, course) and left.aims == aims and not left.round.is_moving() {
      result is some(back)
        and identical(back.round, left.round)
        and identical(back.earlier, left.earlier)
    }
  }

  game = play_until_won(course, aims)
  prove every left: Game {
    if starts_alike(left, course) and left.aims == aims and not left.round.is_moving() {
      game.aims == aims
        and identical(game.round, left.round)
        and identical(game.earlier, left.earlier)
    }
  } by {
    if starts_alike(left, course) and left.aims == aims and not left.round.is_moving() {
      same_shots_agree(left, game, game.aims.size)
      same_shots_make_one_game(left, game)
    }
  }

  if game.aims.size == aims.size { game } else { none }
}

pub spec fn is_won_along(left: Game, course: Course, aims: [Aim]) -> Bool {
  starts_alike(left, course) and aims.starts_with(left.aims) and left.round.is_won()
}

// The round as the first of these shots to win leaves it. It's none if none of them does.
pub fn first_win(course: Course, aims: [Aim]) -> Game? {
  claim if result is some(win) {
    win.course == course
      and win.shooter == :player
      and win.round.is_won()
      and aims.starts_with(win.aims)
  }

  claim every left: Game {
    if is_won_along(left, course, aims) { result is some(win) and win.aims == left.aims }
  }

  game = play_until_won(course, aims)
  prove every left: Game {
    if is_won_along(left, course, aims) {
      identical(game.round, left.round) and game.aims == left.aims
    }
  } by {
    if is_won_along(left, course, aims) {
      same_shots_agree(left, game, min(left.aims.size, game.aims.size))
    }
  }

  if game.round.is_won() { game } else { none }
}
