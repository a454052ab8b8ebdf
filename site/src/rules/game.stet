// A visit to one course: whose round it is, how it stands, and the rounds that Undo goes back to.
import ./aim { Aim }
import ./ball { Bump }
import ./course { Course }
import ./round { Round, has_same_layout }
import ./vector { Vector }

// While the keeper shows their record, or a field's maker's, the player only watches, and nothing
// is saved.
pub type Shooter = player | keeper

pub data Shot { from: Vector, bumps: List<Bump> = [] }

// `shot` is the latest, unless it was taken back. `earlier` has the round from before each shot,
// and `aims` how each was aimed.
pub type Game {
  pub readonly course: Course,
  pub readonly shooter: Shooter,
  pub readonly round: Round,
  pub readonly shot: Shot? = none,
  pub readonly earlier: List<Round> = [],
  pub readonly aims: List<Aim> = [],
}
  // Every shot that's counted can be taken back, and no others.
  claim @earlier.size == @round.shots and @aims.size == @round.shots
  claim every count, round in @earlier { round.shots == count }
  // No round is ever carried over to another level or field.
  claim has_same_layout(@round.plant, @course.start().plant)
  claim every round in @earlier { has_same_layout(round.plant, @course.start().plant) }
  // Each round is just what the shots that stand have made of the tee.
  claim identical(round_after(@earlier, @round, 0), @course.start())
  claim @round.shots > 0 or not @round.is_moving()
  claim every count, round in @earlier {
    round.can_shoot() and is_made_by(round_after(@earlier, @round, count + 1), round, @aims[count])
  }
  // The keeper's round never becomes the player's.
  claim every method { @shooter == old @shooter and @course == old @course }

pub spec fn round_after(earlier: [Round], latest: Round, shots: Int) -> Round {
  if 0 <= shots < earlier.size { earlier[shots] } else { latest }
}

// A round this many ticks into a shot, or as it was when it came to rest.
pub spec fn rolled(start: Round, aim: Aim, ticks: Int) -> Round {
  if ticks <= 0 { return start.after_shot(aim) }
  before = rolled(start, aim, ticks - 1)
  if before.is_moving() { before.after_tick().0 } else { before }
}

pub spec fn is_made_by(round: Round, before: Round, aim: Aim) -> Bool {
  round.ticks >= 0 and identical(round, rolled(before, aim, round.ticks))
}

pub fn Game.new(course: Course, shooter: Shooter = :player) -> Game {
  claim result.course == course and result.shooter == shooter
  claim identical(result.round, course.start()) and result.round.shots == 0

  Game { course, shooter, round: course.start() }
}

pub fn Game.is_players_win(self) -> Bool { @shooter == :player and @round.is_won() }

// Returns false, and does nothing, if it isn't their round, or it can't take a shot.
pub fn Game.shoot(edit self, shooter: Shooter, aim: Aim) -> Bool {
  claim result == (shooter == @shooter and old @round.can_shoot())
  claim if result {
    identical(@earlier, old @earlier + [old @round])
  } else {
    identical(self, old self)
  }

  claim if result {
    identical(@round, (old @round).after_shot(aim)) and @aims == old @aims + [aim]
  }

  before = copy @round
  if shooter != @shooter or not @round.shoot(aim) { return false }
  @earlier.push(before)
  @aims.push(aim)
  @shot = Shot { from: @round.ball.position }
  true
}

// Time only passes while something moves, so a round depends on nothing but its shots.
pub fn Game.tick(edit self) -> Bump? {
  claim identical(@earlier, old @earlier) and @aims == old @aims
  claim if old @round.is_moving() {
    identical((@round, result), (old @round).after_tick())
  } else {
    identical(self, old self) and result is none
  }

  if not @round.is_moving() { return none }
  bump = try @round.tick()
  if edit @shot is some(shot) { shot.bumps.push(bump) }
  bump
}

pub fn Game.take_back(edit self) {
  claim if @shooter == :player and old @round.shots > 0 {
    identical(@earlier + [@round], old @earlier)
  } else {
    identical(self, old self)
  }

  if @shooter == :keeper { return }
  @round = @earlier.pop() else return
  _ = @aims.pop()
  @shot = none
}

// A round that's come back has no shot to report, or to draw ripples for.
pub fn Game.forget_shot(edit self) { @shot = none }

// However far a shot has got, Undo gives back the very round from before it, and all the earlier
// ones.
pub fn undo_gives_back_the_round(before: Game, aim: Aim, ticks: Size) -> ProofOnly<Bool> {
  claim result

  var game = copy before
  if not game.shoot(:player, aim) { return proof_only(true) }
  for _ in 0..ticks { _ = game.tick() }
  game.take_back()
  proof_only(identical(game.round, before.round) and identical(game.earlier, before.earlier))
}
