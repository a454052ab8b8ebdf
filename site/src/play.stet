// The round that's being played, and the clock that moves it.
import extra/undo
import ./rules/aim { Aim }
import ./rules/ball { Bump, ticks_a_second }
import ./rules/day { levels }
import ./rules/light { Light }
import ./rules/round { Round }
import ./rules/vector { Vector }
import ./saved
import ./sound

// A hidden tab gets no frames, so a long gap between two counts as a short one.
const longest_frame_ms = 100.0

pub var level_index = saved.first_unfinished else 0
pub var round = levels[@level_index].start()

var history = undo.History<Round>.new()

// While the keeper shows their record, the player only watches, and nothing is saved.
pub var is_keepers_round = false

// The latest shot, unless it was taken back.
pub data Shot { from: Vector, bumps: List<Bump> = [] }
pub var shot: Shot? = none

pub live level = levels[@level_index]
pub live plant = @round.plant
live notches = @plant.mirrors.map(mirror => mirror.notch)
pub live light = Light(@plant)
pub live is_moving = @round.is_moving()
pub live is_won = @round.is_won()
pub live can_shoot = @round.can_shoot()
pub live bumps = @shot?.bumps else []

// Where the ball last lay still, which is where the keeper stands.
pub live last_lie = if @is_moving and @shot is some(shot) {
  shot.from
} else {
  @round.ball.position
}

pub fn open_level(index: Int, for_keeper: Bool = false) {
  @is_keepers_round = for_keeper
  @level_index = index
  @round = levels[index].start()
  @history.clear()
  @shot = none
}

pub fn shoot(aim: Aim) {
  before = @round
  if not @round.shoot(aim) { return }
  @history.record(before)
  @shot = Shot { from: @round.ball.position }
  sound.kick(aim.power)
}

pub fn take_back() {
  if @is_keepers_round { return }
  @history.undo(edit @round)
  @shot = none
}

task roll {
  run while @is_moving

  var last_frame = await Window.next_frame()
  var ticks_due = 0.0
  loop {
    now = await Window.next_frame()
    ticks_due += min(now - last_frame, longest_frame_ms) / 1000.0 * F64(ticks_a_second)
    last_frame = now
    advance(ticks_due.floor().to_int_clamped())
    ticks_due -= ticks_due.floor()
  }
}

fn advance(ticks: Int) {
  (notches_before, beams_before) = (@notches, @light.credited.size)
  for _ in 0..ticks {
    if not @round.is_moving() { break }
    bump = @round.tick() else continue
    if edit @shot is some(shot) { shot.bumps.push(bump) }
    sound.bounce(bump)
  }

  if @notches != notches_before { sound.click() }
  if @light.credited.size > beams_before { sound.chime(@light.credited.size) }
  if @is_won {
    if not @is_keepers_round { saved.record_win(@level, @round.shots) }
    sound.fanfare()
  }
}
