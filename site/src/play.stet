// The round that's being played, and the clock that moves it.
import ./fields
import ./rounds
import ./rules/aim { Aim }
import ./rules/ball { ticks_a_second }
import ./rules/course { Course, LevelIndex }
import ./rules/day { levels }
import ./rules/field { Field, Win }
import ./rules/game { Game, Shooter }
import ./rules/light { Light }
import ./rules/mirror { Notch }
import ./scores
import ./sound
import ./workshop

// A hidden tab gets no frames, so a long gap between two counts as a short one.
const longest_frame_ms = 100.0

// In the workshop, the game waits unseen on its tee, and takes no shot, Undo or restart.
pub var is_building = rounds.was_building() and fields.open?.is_own() == true

var game = first_game()

pub live course = @game.course

pub live level_index: LevelIndex? = if @course is :level(index) and not @is_building {
  index
} else {
  none
}

pub live level = @level_index.map(index => levels[index])
live label = fields.open?.id.text() else @course.label()
pub live par: Int? = if @level is some(level) { level.par } else { fields.open?.par() }
pub live best = if @level is some(level) { scores.best_at(level) } else { fields.open?.best }
pub live record = @level?.record else fields.open?.makers_round() else []

pub live chart: List<Notch>? = if @level is some(level) {
  level.posts.map(post => post.charted)
} else {
  fields.open?.chart()
}

pub live is_keepers_round = @game.shooter == :keeper
pub live round = @game.round
pub live shot = @game.shot
pub live plant = @round.plant
live notches = @plant.mirrors.map(mirror => mirror.notch)
pub live light = Light(@plant)
pub live is_moving = @round.is_moving()
pub live is_won = @round.is_won()
pub live can_shoot = @round.can_shoot()
pub live bumps = @shot?.bumps else []

// Where the ball last lay still, which is where the keeper stands.
pub live last_lie = if @is_moving and @shot is some(shot) {
  shot.from
} else {
  @round.ball.position
}

fn game_at(course: Course) -> Game { rounds.resume(course) else Game(course) }

fn first_game() -> Game {
  if @is_building { return Game(:level(0)) }
  if fields.open?.course() is some(course) { return game_at(course) }
  rounds.resume_last_level() else game_at(:level(scores.first_unfinished else 0))
}

// A round is kept as it changes, so leaving it writes nothing over another tab's.
pub fn open_level(index: LevelIndex) {
  claim never uses Storage.set
  claim @game.course == :level(index) and @game.shooter == :player
  claim @game.round.shots == 0 or not @game.round.is_won()
  claim if old @game.course == :level(index)
      and not old @is_building
      and old @game.shooter == :player
      and not old @game.round.is_won() {
    identical(@game, old @game)
  }

  if index == @level_index and not @is_keepers_round and not @is_won { return }
  @game = game_at(:level(index))
  @is_building = false
  fields.show(none)
}

// An unsound field doesn't open.
pub fn open_field(take field: Field) {
  claim never uses Storage.set

  @game = game_at(field.course() else return)
  @is_building = false
  fields.show(field)
}

// As when a level is left, a shot that's still rolling is dropped.
pub fn build(take field: Field) {
  claim never uses Storage.set
  claim @is_building and @game.round.shots == 0 and @game.shooter == :player

  @game = Game(@course)
  @is_building = true
  fields.show(field)
}

pub fn start_again(shooter: Shooter) {
  claim @game.course == old @game.course and (old @is_building or @game.round.shots == 0)
  claim if old @is_building { Storage.set never called }

  if @is_building { return }
  @game = Game(@course, shooter: shooter)
  rounds.keep(@game)
}

pub fn shoot(shooter: Shooter, aim: Aim) {
  claim if shooter != old @game.shooter or old @is_building { identical(@game, old @game) }

  if @is_building { return }
  if @game.shoot(shooter, aim) { sound.kick(aim.power) }
}

pub fn take_back() {
  claim if old @is_building { Storage.set never called }
  claim if old @game.shooter == :player and old @game.round.shots > 0 and not old @is_building {
    identical(@game.earlier + [@game.round], old @game.earlier)
  } else {
    identical(@game, old @game)
  }

  // On the tee there's no change to write over another tab's round.
  if @round.shots == 0 or @is_building { return }
  @game.take_back()
  rounds.keep(@game)
}

// Of several tabs, the last one that was played in counts as the last open.
task note_open_level {
  restart on @label, @is_building, @round.shots

  rounds.note_open(@label, @is_building)
}

task roll {
  run while @is_moving

  var last_frame = await Window.next_frame()
  var ticks_due = 0.0
  loop {
    now = await Window.next_frame()
    ticks_due += min(now - last_frame, longest_frame_ms) / 1000.0 * F64(ticks_a_second)
    last_frame = now
    advance(ticks_due.floor().to_int_clamped())
    ticks_due -= ticks_due.floor()
  }
}

fn advance(ticks: Int) {
  // Play never ends in a win that isn't handed over to be saved.
  claim if @game.is_players_win() { record_win called }

  (notches_before, beams_before) = (@notches, @light.credited.size)
  for _ in 0..ticks {
    if not @game.round.is_moving() { break }
    if @game.tick() is some(bump) { sound.bounce(bump) }
  }

  if @notches != notches_before { sound.click() }
  if @light.credited.size > beams_before { sound.chime(@light.credited.size) }
  if @is_won { sound.fanfare() }
  rounds.keep(@game)
  if @game.is_players_win() { record_win(@game) }
}

fn record_win(game: Game) {
  claim if game.course is :level(_) { scores.record_win called } else { fields.record_win called }

  if game.course is :level(_) { return scores.record_win(game) }
  fields.record_win(game)
  workshop.note_win(Win.of(game))
}
