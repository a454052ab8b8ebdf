// Makes a round again from its shots.
import ./aim { Aim }
import ./course { Course }
import ./game { Game, is_made_by, rolled, round_after }
import ./round { Round }

part proofs/replay

pub spec fn starts_alike(game: Game, course: Course) -> Bool {
  identical(game.course.start(), course.start())
}

// It's none if the round is won before its last shot.
pub fn replay(course: Course, aims: [Aim]) -> Game? {
  claim if result is some(back) {
    back.course == course
      and back.shooter == :player
      and back.aims == aims
      and not back.round.is_moving()
  }

  // Shots that were once played lead to that very round, with each one that Undo goes back to.
  claim every left: Game {
    if starts_alike(left, course) and left.aims == aims and not left.round.is_moving() {
      result is some(back)
        and identical(back.round, left.round)
        and identical(back.earlier, left.earlier)
    }
  }

  var game = Game(course)
  for count, aim in aims {
    invariant game.aims == aims[..count] and not game.round.is_moving()

    prove every left: Game {
      if starts_alike(left, course) and left.aims == aims { game.round.can_shoot() }
    } by {
      if starts_alike(left, course) and left.aims == aims { same_shots_agree(game, left, count) }
    }

    if not game.shoot(:player, aim) { return none }
    while game.round.is_moving() { _ = game.tick() }
  }

  game.forget_shot()
  prove every left: Game {
    if starts_alike(left, course) and left.aims == aims and not left.round.is_moving() {
      identical(game.round, left.round) and identical(game.earlier, left.earlier)
    }
  } by {
    if starts_alike(left, course) and left.aims == aims and not left.round.is_moving() {
      same_shots_make_one_game(game, left)
    }
  }

  game
}

pub spec fn is_won_along(left: Game, course: Course, aims: [Aim]) -> Bool {
  starts_alike(left, course) and aims.starts_with(left.aims) and left.round.is_won()
}

// The round as the first of these shots to win leaves it. It's none if none of them does.
pub fn first_win(course: Course, aims: [Aim]) -> Game? {
  claim if result is some(win) {
    win.course == course
      and win.shooter == :player
      and win.round.is_won()
      and aims.starts_with(win.aims)
  }

  claim every left: Game {
    if is_won_along(left, course, aims) { result is some(win) and win.aims == left.aims }
  }

  var game = Game(course)
  for count, aim in aims {
    invariant game.aims == aims[..count] and not game.round.is_moving()
    invariant every left: Game {
      if is_won_along(left, course, aims) { count <= left.aims.size }
    }

    prove every left: Game {
      if is_won_along(left, course, aims) {
        identical(game.round, round_after(left.earlier, left.round, count))
      }
    } by {
      if is_won_along(left, course, aims) { same_shots_agree(left, game, count) }
    }

    if not game.shoot(:player, aim) { break }
    while game.round.is_moving() { _ = game.tick() }
  }

  prove every left: Game {
    if is_won_along(left, course, aims) {
      identical(game.round, left.round) and game.aims == left.aims
    }
  } by {
    if is_won_along(left, course, aims) { wins_on_the_same_shot(game, left) }
  }

  game.forget_shot()
  if game.round.is_won() { game } else { none }
}
