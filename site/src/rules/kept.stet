// A player's unfinished round, in the form that's kept until they come back to it.
import json { Json }
import ./aim { Aim }
import ./compass { pace }
import ./game { Game, LevelIndex }
import ./mirror { Notch }

// The round is made again by playing its `aims` from the tee. The other fields say what that has to
// lead to, so that damage is noticed even if it leaves shots that could be played. `ball` is in
// thousandths of a pace.
pub type KeptRound { level: Text, aims: List<Aim>, notches: List<Notch>, ball: (Int, Int) }
pub KeptRound is Json { is_saved = true }

// It's none unless the round is the player's, and is begun, still and not won.
pub fn KeptRound.of(game: Game) -> KeptRound? {
  if game.shooter == :keeper or game.round.shots == 0 or not game.round.can_shoot() { return none }
  ball = game.round.ball.position * F64(pace)
  KeptRound {
    level: game.level().name,
    aims: game.aims,
    notches: game.round.plant.mirrors.map(mirror => mirror.notch),
    ball: (ball.x.round().to_int_clamped(), ball.y.round().to_int_clamped()),
  }
}

// It's none if this isn't what its own shots would have left to keep on that level.
pub fn KeptRound.resume(self, index: LevelIndex) -> Game? {
  var game = Game(index)
  for aim in @aims {
    if not game.shoot(:player, aim) { return none }
    while game.round.is_moving() { _ = game.tick() }
  }

  game.forget_shot()
  if KeptRound.of(game) == self { game } else { none }
}
