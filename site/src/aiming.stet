// The shot that's being lined up, by a pull on the field or with the sliders and keys.
import ./play
import ./rules/aim { Aim }
import ./rules/forecast { Forecast }
import ./rules/vector { Vector }

pub data Pull { pointer: Int, from: Vector, to: Vector }

pub var pull: Pull? = none

// The page opens on a shot that's nearly right, to show what a forecast looks like.
var settled_aim = Aim { bearing: 20, power: 45 }

pub live pulled_aim = if @pull is some(pull) { Aim.from_pull(pull.to - pull.from) } else { none }
pub live aim = @pulled_aim else @settled_aim

// A pull that's too short to shoot shows no aim, so that it's plain that letting go is safe.
live is_aiming = play.can_shoot and (@pull is none or @pulled_aim is not none)
pub live forecast: Forecast? = if @is_aiming { Forecast(play.round, @aim) } else { none }

pub fn set_aim(aim: Aim) {
  if play.is_keepers_round { return }
  @pull = none
  @settled_aim = aim
}

pub fn shoot() {
  claim before play.shoot(shooter, _) { shooter == :player }

  set_aim(@aim)
  play.shoot(:player, @aim)
}

// A second finger is ignored. The same pointer starts afresh, in case its release was never heard.
pub fn begin_pull(pointer: Int, place: Vector) {
  if play.is_keepers_round or play.is_won { return }
  if @pull is some(pull) and pull.pointer != pointer { return }
  @pull = Pull { pointer, from: place, to: place }
}

pub fn move_pull(pointer: Int, place: Vector) {
  if edit @pull is some(pull) and pull.pointer == pointer { pull.to = place }
}

pub fn release_pull(pointer: Int) {
  if @pull?.pointer != pointer { return }
  if @pulled_aim is none { cancel_pull() } else { shoot() }
}

// The browser takes a pointer away for a call, or when it finds that a touch was only a palm.
pub fn lose_pointer(pointer: Int) {
  if @pull?.pointer == pointer { cancel_pull() }
}

pub fn cancel_pull() { @pull = none }

// The keeper holds each aim for a moment, so that its forecast can be seen.
task play_keepers_shot {
  run while play.is_keepers_round and play.can_shoot

  @pull = none
  @settled_aim = play.record.get(play.round.shots) else return
  await sleep(1500ms)
  play.shoot(:keeper, @settled_aim)
}

// A button that's let go in another window is never reported.
task cancel_on_blur {
  loop {
    await Window.wait_for(["blur"])
    cancel_pull()
  }
}
