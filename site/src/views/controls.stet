// The sliders and buttons for a shot, which do all that a pull on the field does.
import icons { Icon }
import ../aiming
import ../commands { run }
import ../hints
import ../play
import ../rules/aim { Aim, Power, least_power, nearest_bearing }

// Straight up is in the middle of the slider, so that left is left and right is right.
live degrees = 180.0 - (180.0 - aiming.aim.degrees()).floor_mod(360.0)

fn set_degrees(chosen: F64) {
  aiming.set_aim(Aim { ..aiming.aim, bearing: nearest_bearing(chosen) })
}

fn set_power(power: Power) { aiming.set_aim(Aim { ..aiming.aim, power }) }

// A slider keeps the arrow keys for itself.
fn press_on_slider(key: KeyEvent) {
  if key.key.starts_with("Arrow") { key.stop_propagation() }
  if key.key == " " and not key.repeat {
    key.prevent_default()
    run(:shoot)
  }
}

pub view Controls() {
  <section class="controls" aria-label="Your shot">
    <div class="sliders" on.keydown={press_on_slider(event)}>
      <label for="bearing">"Aim"</label>
      <input
        id="bearing"
        type="range"
        min="-179.5"
        max="180"
        step="0.5"
        value={@degrees}
        on.input={set_degrees(value)}
      />
      <span class="reading">"{@degrees.to_fixed(1)}°"</span>
      <label for="power">"Power"</label>
      <input
        id="power"
        type="range"
        min={least_power}
        max="100"
        value={aiming.aim.power}
        on.input={set_power(value)}
      />
      <span class="reading">"{aiming.aim.power}%"</span>
    </div>
    // It isn't `disabled`, since it would then lose the focus at every shot.
    <button id="shoot" class="primary" aria-disabled={not play.can_shoot} on.click={run(:shoot)}>
      "Shoot"
    </button>
    <div class="extras">
      <button disabled={play.round.shots == 0} on.click={run(:take_back)}>
        <Icon name={icons.undo_2}/>"Undo"
      </button>
      <button disabled={play.round.shots == 0} on.click={run(:restart)}>
        <Icon name={icons.rotate_ccw}/>"Restart"
      </button>
      <button
        disabled={play.chart is none}
        aria-pressed={hints.shows_chart}
        on.click={run(:toggle_chart)}
      >
        <Icon name={icons.map}/>"Chart"
      </button>
    </div>
  </section>
}
