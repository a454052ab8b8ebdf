// A player's unfinished round, in the form that's kept until they come back to it.
import json { Json }
import ./aim { Aim }
import ./compass { pace }
import ./course { Course }
import ./game { Game }
import ./mirror { Notch }
import ./replay { first_win, replay }

// The round is made again by playing its `aims` from the tee. The other fields say what that has to
// lead to, so that damage is noticed even if it leaves shots that could be played. `ball` is in
// thousandths of a pace.
pub type KeptRound {
  level: Text,
  pub readonly aims: List<Aim>,
  notches: List<Notch>,
  ball: (Int, Int),
}

pub KeptRound is Json { is_saved = true }

// It's none unless the round is the player's, and is begun, still and not won.
pub fn KeptRound.of(game: Game) -> KeptRound? {
  claim (result is not none)
    == (game.shooter == :player
      and game.round.shots > 0
      and not game.round.is_moving()
      and not game.round.is_won())
  claim if result is some(kept) { kept.level == game.course.label() and kept.aims == game.aims }

  if game.shooter == :keeper or game.round.shots == 0 or not game.round.can_shoot() { return none }
  ball = game.round.ball.position * F64(pace)
  KeptRound {
    level: game.course.label(),
    aims: game.aims,
    notches: game.round.plant.mirrors.map(mirror => mirror.notch),
    ball: (ball.x.round().to_int_clamped(), ball.y.round().to_int_clamped()),
  }
}

// It's none if this isn't what its own shots would have left to keep on that course.
pub fn KeptRound.resume(self, course: Course) -> Game? {
  // Whatever was stored, what comes back is an unfinished round of the player's, on that course.
  claim if result is some(back) {
    back.course == course
      and @level == course.label()
      and back.shooter == :player
      and back.aims == @aims
      and not back.round.is_moving()
      and not back.round.is_won()
  }

  // A round that was kept does come back, just as it was, with each round that Undo goes back to.
  claim every left: Game {
    if left.course == course and KeptRound.of(left) == self {
      result is some(back)
        and identical(back.round, left.round)
        and identical(back.earlier, left.earlier)
    }
  }

  game = try replay(course, @aims)
  if KeptRound.of(game) == self { game } else { none }
}

// Its shots end there as they did. No round stands on an unsound field, which has no course.
pub fn KeptRound.stands_on(self, course: Course?) -> Bool {
  course is some(sound) and @resume(sound) is not none
}

// Its shots neither end there as they did, nor win.
pub fn KeptRound.is_spoiled_on(self, course: Course?) -> Bool {
  sound = course else return true
  @resume(sound) is none and first_win(sound, @aims) is none
}

pub proof fn reads_back(kept: KeptRound) {
  claim json.try_decode<KeptRound>(json.encode(kept)) == kept
}
