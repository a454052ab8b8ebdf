// The round that's being played, and the clock that moves it.
import ./rules/aim { Aim }
import ./rules/ball { Bump, ticks_a_second }
import ./rules/day { levels }
import ./rules/light { Light }
import ./rules/round { Round }

// A hidden tab gets no frames, so a long gap between two counts as a short one.
const longest_frame_ms = 100.0

pub var level_index = 0
pub var round = levels[0].start()

// The round as it stood before each shot so far.
var history: List<Round> = []

// What the ball has bounced off since it was last shot.
pub var bumps: List<Bump> = []

pub live level = levels[@level_index]
pub live plant = @round.plant
pub live light = Light(@plant)
pub live is_moving = @round.is_moving()
pub live is_won = @round.is_won()
pub live can_shoot = @round.can_shoot()

// Where the ball last lay still, which is where the keeper stands.
pub live last_lie = if @is_moving and @history.last() is some(before) {
  before.ball.position
} else {
  @round.ball.position
}

pub fn open_level(index: Int) {
  @level_index = index
  @round = levels[index].start()
  @history = []
  @bumps = []
}

pub fn shoot(aim: Aim) {
  before = @round
  if not @round.shoot(aim) { return }
  @history.push(before)
  @bumps = []
}

task roll {
  run while @is_moving

  var last_frame = await Window.next_frame()
  var ticks_due = 0.0
  loop {
    now = await Window.next_frame()
    ticks_due += min(now - last_frame, longest_frame_ms) / 1000.0 * F64(ticks_a_second)
    last_frame = now
    while ticks_due >= 1.0 and @round.is_moving() {
      ticks_due -= 1.0
      tick()
    }
  }
}

fn tick() {
  if @round.tick() is some(bump) { @bumps.push(bump) }
}
